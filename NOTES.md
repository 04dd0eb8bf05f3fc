# Notes

## Open questions about the spec
None.

## Rules that must always hold
A failure is a cluster that's full and raw, whether it was tried or skipped. A row is `give_up_after` failures side by side, however long ago they were written.

1. My file reads back exactly as I wrote it, at its true length.
2. A cluster is only stored packed if that saves at least one whole block.
3. If my write doesn't fit, it fails, and every file is as it was, given up on or not. If the blocks that it would take are free, it's never refused. A skipped cluster takes its raw size, so a write may be refused though it would fit packed. On a full volume, so may writing the same bytes into a cluster that a truncate has cut.
4. A small read unpacks only the clusters that it touches.
5. My file is given up on just when a write leaves a cluster as the last of a row, and either makes that cluster a failure or sets every byte of it. So changing part of a failure never does it, and a row that's written backwards needn't. A file with fewer than `give_up_after` full clusters is never given up on.
6. While my file is given up on, effort goes only to its packed clusters, to a sample whose last byte I write, and to a squeeze that I ask for. Once such a sample packs, what I write after it is tried again, until the file is given up on anew.
7. No block belongs to two clusters, and no block is lost. Removing my files gives all their space back, and a truncate leaves no spare block in the cluster that it cuts.
8. Squeezing never changes a file's bytes or length, never needs a free block, and frees just as many as it says.
9. What I save opens again with every file exactly as it was, in as many blocks, in this release and every later one. The format doesn't change, though an earlier release needn't open version 2.
10. Nothing that I have removed, overwritten or cut off is in an image, or is returned by any call. Freed blocks needn't be wiped in memory.
11. Whatever bytes I open, I get a refusal or a sound volume. Asking for a volume that's too large to hold is my own mistake.

## Other rules
**Giving up**
- A write goes through its clusters in order, and may give up and resume several times.
- A failure that a write only partly changes is tried like any other cluster, and still counts in a row that ends at a later one.
- The samples are clusters 8, 16, 24 and so on, counting from 1, whatever the geometry and `give_up_after` are. A sample's last byte is that of the whole cluster. A gap's zeros count as written, and so does a byte that's written again with the same value.
- A given-up file's packed clusters are packed again when they change. That ends the giving up only if the cluster is a sample whose last byte is written.
- A truncate that shortens a given-up file ends the giving up, unless a row is left somewhere in it. It never starts one, and one that shortens nothing changes nothing.
- A squeeze neither starts nor ends a giving up, even if a sample packs or no row is left. A cluster that it packs is no longer a failure.

**Clusters and blocks**
- A cluster that fits in one block is never tried. If the geometry has one block to a cluster, every full cluster is therefore a failure.
- Every cluster takes at least one block, even if it's all zeros. Empty files, names and cluster maps take none.
- A cluster grows in place if it can. Otherwise it moves to the shortest gap that holds it, where those of a whole cluster or more count as equal, and it's split only if no gap does.
- A squeeze tries each raw cluster once, even one that has been tried before. Those that it doesn't pack stay where they are.
- The cluster that a truncate cuts is stored as a write would store it, by how the file stood before the call, and doesn't count as a sample.
- If a packed cluster would need more blocks once it's cut, it keeps its earlier steps, and its last step is written again from the bytes that are left, in as few blocks as it can be. That isn't counted as packing.

**Calls**
- A name is any text, compared exactly. There are no folders.
- Writing no bytes changes nothing, even past the end of the file.
- A refused write's work still shows in `pack_count` and `unpack_count`. Both start at zero on a volume that's opened.

**Images** (FORMAT.md says which version one has, and when it's damaged)
- Only a file's giving up, and the way that its present bytes are packed, may show its past in an image. That includes the short match that can end a cluster that's cut 1 to 3 bytes into a repeat. Where blocks lie, the order in which files were made, reads and the counts of work make no difference.
- An opened volume's files lie in the order of their names from block 0, with no gaps and none split.
- A cluster that has spare blocks in an image keeps them until it's next written or cut. A squeeze doesn't free them.
- `inspect` checks an image just as opening does, so one that it accepts opens on the blocks that it needs.
