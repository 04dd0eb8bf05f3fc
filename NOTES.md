# Notes

## Open questions about the spec
- Should a file that has been given up on get a second chance? The spec says "never worth the effort", so it gets none until it's emptied. By default one photograph of about 512 KiB is enough, and a database that holds one is then stored raw from there on, even after the photograph is overwritten or cut off. The alternative is to try a cluster now and then, and resume if it packs.
- Should a file with fewer than `give_up_after` full clusters ever be given up on? The spec speaks of skipping its "later clusters", so it isn't, and every overwrite of a small encrypted file tries to pack it again.
- Should freed blocks be wiped, as the handsets go from one customer to the next? The spec doesn't say, so they aren't. No call returns what they held, but it stays in the program's memory.
- Should names and cluster maps take up blocks, and should a volume outlive its program? The spec only says "simulated", so they're kept in memory beside the blocks, and nothing is saved.

## Rules that must always hold
1. My file reads back exactly as I wrote it, at its true length.
2. A cluster is only stored packed if that saves at least one whole block.
3. If my write doesn't fit, it fails, and every file is as it was. If the blocks that it would take are free, it's never refused.
4. A small read unpacks only the clusters that it touches.
5. Once several of a file's clusters in a row have failed to pack, no more effort is spent on its later ones. Failures with packed clusters between them never add up to that.
6. No block belongs to two clusters, and no block is lost: removing my files gives all their space back.

## Other rules
- A failure is a cluster that's full and raw. A file is given up on when a write leaves a cluster that it touches as the last of `give_up_after` failures side by side, however long ago the others were written. A refused write counts for nothing.
- If a cluster is a single block then nothing is ever tried or packed, and every full cluster is a failure.
- A file that has been given up on stays so when it's truncated, unless that empties it.
- A cluster that's already packed is still packed again when it changes, even after its file has been given up on.
- A refused write's work still shows in `pack_count` and `unpack_count`.
- Writing no bytes changes nothing, even past the end of the file.
- Every cluster takes at least one block, even if it's all zeros. An empty file takes none.
- A name is any text, compared exactly. There are no folders.
