# Notes

## Open questions about the spec
None.

## Rules that must always hold
1. My file reads back exactly as I wrote it, at its true length.
2. A cluster is only stored packed if that saves at least one whole block.
3. If my write doesn't fit, it fails, and every file is as it was, given up on or not. If the blocks that it would take are free, it's never refused.
4. A small read unpacks only the clusters that it touches.
5. My file is given up on once a write makes a cluster fail, or sets every byte of one that had, and leaves it as the last of several failures in a row. So a row that's written backwards needn't do it. Failures with packed clusters between them never add up to that.
6. No block belongs to two clusters, and no block is lost: removing my files gives all their space back.
7. While my file is given up on, effort goes only to its packed clusters, to a sample whose last byte I write, and to a squeeze that I ask for.
8. Once such a sample packs, what I write after it is tried again, until the file is given up on anew.
9. What I save opens again with every file exactly as it was, in as many blocks.
10. An image holds nothing that I have removed, overwritten or cut off.
11. Whatever bytes I open, I get a refusal or a sound volume.
12. Squeezing never changes a byte of any file, or its length.
13. Squeezing never needs a free block, and frees just as many as it says.
14. A truncate leaves no spare block in the cluster that it cuts.
15. Changing part of a cluster that had already failed never gives my file up.
16. Every image that I've saved still opens as it did, and the format doesn't change.

## Other rules
- A failure is a cluster that's full and raw, whether it was tried or skipped. A file is given up on when a write leaves a cluster that it touches as the last of `give_up_after` failures side by side, however long ago the others were written. A refused write counts for nothing.
- No giving up starts at a cluster that was a failure before the write, if the write sets only some of its bytes. That cluster is tried like any other, and still counts in a row that ends at a later one.
- Counting from 1, every eighth cluster is a sample, whatever the geometry and `give_up_after` are. In a given-up file, a raw or new one is tried just when a write sets the last byte of the whole cluster. A gap's zeros count as set, and so does a byte that's written again with the same value.
- Such a sample ends the giving up if it packs, even if it was packed before. A write goes through its clusters in order, and may give up and resume several times.
- A cluster that was skipped stays raw until it next changes, or its file is squeezed.
- A squeeze tries each of its file's raw clusters that's longer than a block, once, even one that has been tried before. It packs those that save a block, and leaves every other cluster as it is, where it is.
- A squeeze neither starts nor ends a giving up, even if a sample packs or no row of failures is left. A cluster that it packs is no longer a failure for later writes and truncates.
- Any other packed cluster of a given-up file is still packed again when it changes, and that doesn't end the giving up. That includes a sample whose last byte isn't written.
- If a cluster is a single block then nothing is ever tried or packed, and every full cluster is a failure.
- A truncate that shortens a given-up file ends the giving up, unless `give_up_after` failures are still side by side somewhere in it. The cluster that it cuts is stored by how the file stood before the call. A truncate never starts a giving up, and one that shortens nothing changes nothing.
- A refused write's work still shows in `pack_count` and `unpack_count`.
- Writing no bytes changes nothing, even past the end of the file.
- Every cluster takes at least one block, even if it's all zeros. An empty file takes none.
- A name is any text, compared exactly. There are no folders.
- Only a file's giving up, and the way that its present bytes are packed, may show its past in an image. Where blocks lie, the order in which files were made, reads and the counts of work make no difference to it.
- If a packed cluster would need more blocks once a truncate has cut it, it keeps its earlier steps, and its last step is written again from the bytes that are left, in as few blocks as it can be. That isn't counted as packing.
- A cluster that has spare blocks in an image keeps them until it's next written or cut. A squeeze doesn't free them.
- Asking an image checks it just as opening does, so one that can be asked opens on the blocks that it needs.
- An image is damaged if its files need more blocks than its volume had, if its names are out of order, if a file is given up on with fewer than `give_up_after` full clusters, or if its version isn't the one that its files call for. That's 2 if a file is given up on without `give_up_after` failures side by side, and otherwise 1.

The owner has decided these:
- A file with fewer than `give_up_after` full clusters is never given up on.
- Freed blocks needn't be wiped in memory, so long as no call returns what they held.
- Names and cluster maps take no blocks.
- Opening an image on a volume too large to hold is the caller's mistake.
- A cluster that's cut 1 to 3 bytes into a repeat may end in a short match. That counts as the way that its present bytes are packed.
- An earlier release needn't open an image of version 2.
- A write to a given-up file may be refused though it would fit packed.
- On a full volume, writing the same bytes into a cut cluster may be refused.
- A row of failures that's written backwards needn't start a giving up.
- Keeping one unpacked cluster is enough.
