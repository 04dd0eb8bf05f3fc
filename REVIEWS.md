# Reviews

## 2027-01-08, at 7209412
No bug was found.

### What was tried
All of it went through a program that imports the package, as README.md says to.
- 6,600 random histories of every kind of change, read, save and open, against a model written apart from the project's. It shares only the coder's packed sizes. Blocks were of 1 byte to 64 KiB, `give_up_after` of 1 to 2^63 - 1, and volumes often full. Bytes, blocks, refusals, givings up and packings all agreed.
- 50,000 saved images, and 980,000 forged ones with a right checksum, against a reader written from FORMAT.md. It refused just the same ones, and got the same bytes from the rest.
- 18,000 writes and truncates beside the release before `squeeze`, which gave the same images byte for byte. That release refuses version 2, as README.md says.
- Offsets and counts of 2^56, odd names, real files, an image kept inside a volume, and README.md's three examples.
- For time: 1.6 million files, scattered free space, a gap of 60 GiB, and `give_up_after` up to 2^40. None took over 6 s.

### For the owner to decide
None of these breaks a rule, and most are named in README.md or NOTES.md. The geometry is the default unless it's given. "Noise" is random bytes, and "letters" is the letter a repeated.

1. **The coder usually misses a thumbnail that's stored twice in one cluster, if other noise comes just before it.** Append 1,000 bytes of noise, and then the same 20,000 bytes of noise twice, all in one call: 6 blocks. With 20,001 it stays raw in 11, and a squeeze frees none. Of the 64 sizes from 20,000 on, 60 were missed. A file of 200 records, each with 2,000 bytes of noise and a thumbnail of 6 to 16 KB twice, takes 1,122 blocks of its raw 1,174. With sizes that are multiples of 16, such a file takes 773. Is passing quickly over noise worth that, even in a squeeze?
2. **A write to a given-up file is refused though it would fit packed.** Squeeze the full volume of README.md's example, which frees 45 blocks, and append 3 more clusters of letters. That fails with `:no_space`, since they're skipped and need 48 blocks, where packed they'd need 3. Should skipped clusters be tried before a write is refused?
3. **After a truncate, a full volume can refuse a write that changes nothing.** On 1 block of 16 bytes, in clusters of 4, append "0123456789ab" repeated five times, and truncate to 17. Writing "0" at offset 0 then fails with `:no_space`, and the bytes are intact. It happens with the default geometry too, when the cut falls just past a block.
4. **Failures that are written backwards never add up.** Overwrite 64 clusters of zeros with noise, a cluster at a time from the last to the first. All 64 fail, and the file isn't given up on, though it is if they're written forwards. That follows the detailed rule in NOTES.md, but rule 5 there reads as if the order didn't matter. It costs only effort.
5. **Shortening a given-up file in many steps takes quadratic time, if its row of failures is at its start.** With clusters of 8 blocks of 512 bytes, cutting off one cluster at a time took 0.25 s for 25,000 packed clusters, and 4 s for 100,000.

## 2027-01-08, at 58b4429
No bug was found. This review looked where the one above didn't.

### What was tried
All of it went through programs that import the package.
- 90,000 random calls from Python, checked against plain bytes, with copies of a volume that then went their own ways. WebAssembly and JavaScript builds gave the same answers and the same images, even for names that UTF-16 sorts differently.
- An image of 4.3 GiB, saved to a file and opened again, with its checksum checked by zlib. Its largest file was then squeezed, read whole, and written back in one call.
- Three real SQLite databases, written a changed page at a time over 400 transactions each, with photographs, deletions and a vacuum. They read back exactly.
- The same bytes appended in pieces of 10 bytes up to all at once. The images were the same.
- 360,000 truncates of files that differed only in what was cut off, to see what their images give away. See point 6.
- 66,000 placings of a cluster on crowded volumes, against README.md's rule for where one goes. Memory didn't grow over a million calls on one volume.
- A file written into itself, and eight tasks that fill one shared volume, under `stet run` and in a release. `stet prove deps` passes for a program that has added the package.

### For the owner to decide
None of these breaks a rule. The numbers carry on from the review above, and the words mean the same.

6. **A cut cluster can keep the blocks of what was cut off, so its image shows roughly how much that was.** Take pieces of noise: A and B of 1,000 bytes, T of 20,004, and D of 100. Let C be A's first 8 bytes and then D. Append A, T, C, B, T, C and n more bytes of noise in one call, and truncate to 42,116, which is the end of the second T. For n of 0, 4,096, 8,192 and 12,288, the file is left with 6, 7, 8 and 9 blocks, and `inspect` says the same. Its stored bytes are the same each time and fit in 6, and a squeeze frees none. NOTES.md says that such a cluster keeps its blocks, but README.md says only that this shows where the cut fell. No cut-off byte is stored, and it took a made-up input to show it. Should the spare blocks be freed?
7. **Rewriting one byte of an old photograph gives its file up again.** Append 8 clusters of noise and then 8 of letters, so that the file has resumed. Write the 8th cluster's first byte again, with the value that it has. The file is now given up on, and 7 more clusters of letters take 112 blocks, where without that write they take 7. A squeeze can win them back. Should a row that a later sample has already forgiven count again?
8. **`inspect` doesn't say how long an image's files are.** With clusters of 65,536 blocks of 1 byte, an image of 655 KB needs 229 KB of blocks, and `read_all` then returns 2 GiB of zeros. One of 21 MB opens on 7 MiB of blocks, and has a file of 64 GiB. README.md's advice for an image that you don't trust covers only the block count. Should it also say to ask a file's `size` before reading all of it?
9. **A very large `give_up_after` is slow if rows just fall short of it.** With clusters of 2 blocks of 64 bytes, append 49,999 clusters of noise and one of zeros, eight times over, in one call of 51 MB. That takes 24 s if `give_up_after` is 50,000, and 0.2 s or less if it's 8 or 2^40.
10. **Reading two packed files in turn gets nothing from the cache.** Reading 887 KB of text, 16 bytes at a time, makes 28 unpackings in 0.03 s. Reading two such files in turn, as a comparison would, makes 110,893 in 1.4 s.

Point 1 can cost more than it says. A cluster of 1,000 bytes of noise, and then the same 5,001 bytes of noise over and over, stayed raw in 16 blocks in all of 50 tries. With 5,008 it takes 2.
