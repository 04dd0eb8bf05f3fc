# The format of an image, versions 1 and 2
Every number is unsigned and little-endian, and nothing is padded. An image of either version has to open in every later release, so a change to anything here needs a new version. tests/kept_image.tests holds one of each.

The two have the same layout. In version 1, a file that's given up on has a row of failures: `give_up_after` of its clusters side by side are full and raw. A squeeze can pack that row and leave the file given up on, which only version 2 can say. It's used for nothing else, so that earlier releases can open every other image.

## An image
| Bytes | Field | Rule |
|-:|-|-|
| 6 | The letters `packfs` | |
| 2 | The version | 2 if any file is given up on without a row of failures, or else 1 |
| 8 | The size of the whole image | Exact |
| 4 | The size of a block, in bytes | At least 1 |
| 4 | The size of a cluster, in blocks | At least 1, and a cluster has at most 65,536 bytes |
| 8 | The blocks that the volume had | At least as many as its clusters take, and at most 2^56 |
| 8 | `give_up_after` | From 1 to 2^63 - 1 |
| 8 | The number of files | |
| | The files | In rising order of their names' bytes, with no name twice |
| 4 | The CRC-32 of all the bytes before it, as in gzip | |

## A file
| Bytes | Field | Rule |
|-:|-|-|
| 8 | The size of its name | |
| | Its name | UTF-8 |
| 8 | Its length in bytes | |
| 1 | 1 if it's given up on, or else 0 | 1 only if at least `give_up_after` of its clusters are full |
| 8 | The number of its clusters | Just enough for its length |
| | Its clusters, in order | |

## A cluster
| Bytes | Field | Rule |
|-:|-|-|
| 4 | How many of the file's bytes it holds | A whole cluster's worth, or for the last one what's left |
| 4 | How many bytes are stored | They fit in its blocks. A raw cluster stores just what it holds |
| 4 | How many blocks it takes | A raw cluster takes just enough, and a packed one fewer than that |
| 1 | 1 if it's packed, or else 0 | |
| | The stored bytes | |

So beyond names and stored bytes, an image has 52 bytes, 25 for each file and 13 for each cluster. A packed cluster may take more blocks than its stored bytes need, as earlier releases left some that a truncate had cut.

## Packed bytes
These are a series of steps. Each gives some literal bytes, and then a match, which repeats earlier bytes of the cluster.

| Bytes | Field |
|-:|-|
| 1 | The count of literals in the high four bits, and the match's size less 4 in the low four |
| 0, 1 or 3 | What to add to the count of literals, if its four bits were 15 |
| | The literals |
| 2 | How far back the match starts: at least 1, and not before the cluster's start. It may overlap its own output |
| 0, 1 or 3 | What to add to the match's size, if its four bits were 15 |

What's added is one byte below 255, or else 255 and then the number in two bytes.

The steps give exactly the cluster's bytes, and nothing follows the last one. It ends in one of three ways:
- Its literals reach the cluster's end. Its low four bits are then 0, and it has no match.
- Its match reaches the cluster's end.
- Its low four bits are 0, and its match is just the 1 to 3 bytes that are left.

An image that breaks any rule on this page is refused as damaged.
