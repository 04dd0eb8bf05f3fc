# Notes

## Open questions about the spec
- Should a file that has been given up on get a second chance? The spec says "never worth the effort", so it gets none until it's emptied. A database that holds one large photograph is then stored raw from there on.
- Should names and cluster maps take up blocks, and should a volume outlive its program? The spec only says "simulated", so they're kept in memory beside the blocks, and nothing is saved.

## Rules that must always hold
1. My file reads back exactly as I wrote it, at its true length.
2. A cluster is only stored packed if that saves at least one whole block.
3. If my write doesn't fit, it fails, and every file is as it was. If it does fit, it's never refused.
4. A small read unpacks only the clusters that it touches.
5. Once a file has failed to pack several times in a row, no more effort is spent on its later clusters.
6. No block belongs to two clusters, and no block is lost: removing my files gives all their space back.
