# Reviews

## 2027-01-08, at 7209412
No bug was found.

### What was tried
All of it went through a program that imports the package, as README.md says to.
- 6,600 random histories of every kind of change, read, save and open, against a model written apart from the project's. It shares only the coder's packed sizes. Blocks were of 1 byte to 64 KiB, `give_up_after` of 1 to 2^63 - 1, and volumes often full. Bytes, blocks, refusals, givings up and packings all agreed.
- 50,000 saved images, and 980,000 forged ones with a right checksum, against a reader written from FORMAT.md. It refused just the same ones, and got the same bytes from the rest.
- 18,000 writes and truncates beside the release before `squeeze`, which gave the same images byte for byte. That release refuses version 2, as README.md says.
- Offsets and counts of 2^56, odd names, real files, an image kept inside a volume, and README.md's three examples.
- For time: 1.6 million files, scattered free space, a gap of 60 GiB, and `give_up_after` up to 2^40. None took over 6 s.

### For the owner to decide
None of these breaks a rule, and most are named in README.md or NOTES.md. The geometry is the default unless it's given. "Noise" is random bytes, and "letters" is the letter a repeated.

1. **The coder usually misses a thumbnail that's stored twice in one cluster, if other noise comes just before it.** Append 1,000 bytes of noise, and then the same 20,000 bytes of noise twice, all in one call: 6 blocks. With 20,001 it stays raw in 11, and a squeeze frees none. Of the 64 sizes from 20,000 on, 60 were missed. A file of 200 records, each with 2,000 bytes of noise and a thumbnail of 6 to 16 KB twice, takes 1,122 blocks of its raw 1,174. With sizes that are multiples of 16, such a file takes 773. Is passing quickly over noise worth that, even in a squeeze?
2. **A write to a given-up file is refused though it would fit packed.** Squeeze the full volume of README.md's example, which frees 45 blocks, and append 3 more clusters of letters. That fails with `:no_space`, since they're skipped and need 48 blocks, where packed they'd need 3. Should skipped clusters be tried before a write is refused?
3. **After a truncate, a full volume can refuse a write that changes nothing.** On 1 block of 16 bytes, in clusters of 4, append "0123456789ab" repeated five times, and truncate to 17. Writing "0" at offset 0 then fails with `:no_space`, and the bytes are intact. It happens with the default geometry too, when the cut falls just past a block.
4. **Failures that are written backwards never add up.** Overwrite 64 clusters of zeros with noise, a cluster at a time from the last to the first. All 64 fail, and the file isn't given up on, though it is if they're written forwards. That follows the detailed rule in NOTES.md, but rule 5 there reads as if the order didn't matter. It costs only effort.
5. **Shortening a given-up file in many steps takes quadratic time, if its row of failures is at its start.** With clusters of 8 blocks of 512 bytes, cutting off one cluster at a time took 0.25 s for 25,000 packed clusters, and 4 s for 100,000.
