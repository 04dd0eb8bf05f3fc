# packfs
A file system on a simulated volume, which compresses its files in independent clusters. SPEC.md describes it.
