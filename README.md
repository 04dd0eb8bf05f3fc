# packfs
packfs is a Stet package that keeps files on a simulated volume in memory, and compresses them without their users noticing. It's for devices with little storage that hold a mix of text, databases and photographs.

Each file is divided into clusters of a fixed size. A cluster is stored packed if that saves at least one whole block, and is otherwise stored raw. You can read or overwrite any part of a file, and only the clusters that you touch are involved.

## Storing and reading a file
Add the package to your program with `stet add PATH/TO/THIS/FOLDER shop/packfs`.

```stet
import shop/packfs { Volume }

fn main() {
  var volume = Volume.new(256)  // 256 blocks of 4 KiB
  volume.create("notes")
  volume.append("notes", "Ready on Monday. ".repeat(10_000))
  volume.write("notes", 9, "Friday")
  Console.print(volume.read("notes", 0, 16).utf8_lossy())  // Ready on Friday.
  Console.print("{volume.size("notes")} bytes in {volume.used_blocks("notes")} blocks")  // 170000 bytes in 3 blocks
}
```

| Call | What it does |
|-|-|
| `create(name)`, `remove(name)`, `names()` | These make, delete and list files. The list is sorted. |
| `write(name, offset, bytes)`, `append(name, bytes)` | These write all of the bytes, or none if they don't fit. A gap past the end is stored as zeros. |
| `read(name, offset, count)`, `read_into(name, offset, edit buffer)`, `read_all(name)` | These read, and stop at the end of the file. |
| `truncate(name, size)` | This shortens a file, even on a full volume. |
| `squeeze(name)` | This tries to pack a file's raw clusters, even on a full volume, and returns how many blocks it frees. |
| `size(name)`, `used_blocks(name)`, `clusters(name)`, `has_given_up_on(name)` | These show how a file is stored. |
| `block_count`, `free_blocks()`, `pack_count()`, `unpack_count()` | These show the volume's space, and the work that it has done. |

A call can fail with `:missing`, `:exists` or `:no_space`. A cluster has 16 blocks of 4 KiB by default, and can have at most 64 KiB. To choose other settings, write `Volume.new(256, packfs.Geometry { block_size: 512, cluster_blocks: 8 }, give_up_after: 3)`.

## Files that don't pack
A photograph is compressed already, so trying to pack it is a waste. Once `give_up_after` of a file's clusters in a row have failed to pack (8 by default), the file is given up on, and its later clusters are stored raw without a try. Every eighth cluster is a sample that's still tried, and the giving up ends if one packs. [NOTES.md](NOTES.md) has the exact rules.

Text that follows a photograph may therefore be skipped. It stays raw until it next changes, or until you squeeze its file.

```stet
import random
import shop/packfs { Volume }

fn main() {
  var volume = Volume.new(176), rng = random.new(1)
  volume.create("archive")
  volume.append("archive", rng.bytes(8 * 65_536))  // A photograph, so the file is given up on.
  volume.append("archive", "a".repeat(3 * 65_536))  // This is skipped, and fills the volume.
  Console.print("{volume.squeeze("archive")} blocks freed")  // 45 blocks freed
}
```

## Saving and opening
`save` returns an image, which is a string of bytes that holds the volume's files. `Volume.open` makes a volume from one, on any number of blocks that holds those files. [FORMAT.md](FORMAT.md) gives the format.

This example keeps its image on disk, so it builds only once you add the line `may edit handset.img` to the `limits` block of your package.stet.

```stet
import io
import shop/packfs { Volume }

fn main() {
  var volume = Volume.new(256)
  volume.create("notes")
  volume.append("notes", "Ready on Monday. ".repeat(10_000))
  io.save("handset.img", volume.save())

  // After a restart, or on another handset.
  image = io.read("handset.img")
  Console.print("{packfs.inspect(image).needed_blocks} blocks needed")  // 3 blocks needed
  var opened = Volume.open(image, 64)
  Console.print(opened.read("notes", 0, 16).utf8_lossy())  // Ready on Monday.
}
```

`inspect` checks an image, and gives its `geometry`, the `block_count` that its volume had and its files' `needed_blocks`. Both `inspect` and `Volume.open` fail with `:damaged` on a bad image, and opening can also fail with `:too_few_blocks(needed)`.

An image chooses the size of its blocks, and a small one can unpack to gigabytes. So if you don't trust one, inspect it, and choose a block count that you can hold. Then ask a file's `size` before you read all of it.

## What the coder can miss
The package has a simple LZ77 coder of its own, which passes quickly over noise. It finds a stretch of 5,000 bytes or more that's twice in a cluster of noise, such as a thumbnail, at least 99 times in 100. It can still miss these:
- It misses a stretch of 1,000 bytes about 2 times in 100, and one of 500 about 15 times.
- It may miss a stretch among bytes that neither repeat nor are random, or one with so much else between its copies that the search has forgotten the first.
- It never finds a repeat whose copies are in different clusters.

The same bytes always pack the same way, so a squeeze doesn't find what a try has missed.

## Speed
These figures are from bench/main.stet, with 512 MiB of each kind of made-up file, on one Xeon core.

| | Stored in | Large appends | Large reads | Read 4 KiB anywhere | Overwrite 4 KiB |
|-|-:|-:|-:|-:|-:|
| Text | 50% | 0.5 GB/s | 2.4 GB/s | 23 µs | 180 µs |
| Database | 25% | 1.3 GB/s | 5.8 GB/s | 7 µs | 60 µs |
| Photographs | 100% | 1.4 GB/s | 9.8 GB/s | 1 µs | 1 µs |

Each write packs its clusters at once, so gather tiny writes into larger ones. The volume keeps one unpacked cluster, so small reads are quickest in order. A write may look back through `give_up_after` clusters, and a truncate of a given-up file may look through all of it.

## What is proved
These hold on a volume of any size and geometry, after any series of calls. The blocks that a packed cluster needs go by the size that this package's coder gives it.

**Your bytes**
- A read returns exactly the file's bytes, and `size` is its true length.
- A write changes just the bytes that it's given, and fills any gap with zeros. A truncate keeps just the start of the file, and a squeeze changes no bytes. No call changes another file.
- A write that fails leaves every file and every block as it was.

**Space**
- Every packed cluster takes at least one block fewer than it would raw.
- No block is in two clusters, none is lost, and removing a file frees all of its own.
- A write is refused for space just when the clusters that it changes would need more than their own blocks and the free ones. A skipped cluster needs its raw size.
- A truncate and a squeeze need no free block. A truncate leaves no spare block in the cluster that it cuts, and a squeeze frees just as many as it says.

**Effort**
- A read unpacks only clusters that have some of the bytes asked for. A write unpacks at most two, and a truncate at most one.
- A file is given up on, and resumes, just when NOTES.md says. A write tries just the clusters that those rules allow, and packs each of them that saves a block.
- A squeeze tries each raw cluster that's longer than a block once, and packs each that saves a block.
- `pack_count` and `unpack_count` count every packing and unpacking that a read or a change makes.

**Images**
- Every volume's image opens on any number of blocks that holds its files, with the settings and each file's bytes, packing and giving up as they were.
- An image is made of just the settings and the present files. A removed file, a read and a refused write leave no trace, and a stored cluster gives exactly its present bytes.
- Beyond names and stored bytes, an image has at most 16 bytes a cluster, 32 a file and 100 more.
- Any bytes at all are either refused, or give a volume of which all this holds. An image is refused if it's cut short, is added to, or has any one byte changed.

**No panics**
- Reading, changing, saving, inspecting and opening always finish. They don't panic unless a count of calls or a file's length passes 2^56. Running out of memory isn't covered, and nor are a caller's own mistakes, such as a negative offset or a volume that's too large to hold.

## What is only tested
- Only tests show that anything gets smaller, since a coder that found no repeats would pass the proofs.
- The same bytes can be packed in several ways. Only tests show that the choice gives away nothing that was cut off, beyond the fact that a cut fell in or just after a repeat, and that a cut cluster's last step takes the fewest blocks.
- Only tests check where on the volume a cluster goes, and that making a volume's empty blocks doesn't panic.
- Only tests check that the format in the proofs is the one in FORMAT.md, and that kept images of each version still open.
- Time and memory are only tested. That includes the cache saving work, a long gap not being built in memory, and a forged size costing nothing.
- Only tests check that `names` is sorted, and that a failure names the right file.

Random histories of calls also compare a volume with a plain model that shares only its coder.

## Working on the package
- packfs.stet has the calls and their claims, and proved.stet has claims about several calls in a row.
- src/file.stet reads and changes a file, and src/giving_up.stet decides when it's given up on.
- src/terms/ and src/plan.stet state the rules for the proofs, and tests/plain.tests and tests/forge.tests state them for the tests. Keep all four apart from the code that they check, however alike they look.
- To check a change, run `stet prove --thorough` and `stet test --thorough --scripts`.
- To see the demo, run `stet build demo/main.stet -o tmp/demo` and then `tmp/demo`. The benchmark builds the same way.
