# packfs
A Stet package that keeps files on a simulated volume in memory, and compresses them without their users noticing.

Each file is divided into clusters of a fixed size. A cluster is packed by the package's own LZ77 coder if that saves at least one whole block, and is otherwise stored raw. A cluster that outgrows its place moves, and is split if no gap is long enough, so every free block can be used. Once several of a file's clusters in a row have failed to pack, as a photograph's do, the file is given up on, and its later ones are stored raw without trying.

Such a file gets a second chance. Every eighth cluster (8, 16, 24 and so on) is a sample, which is still tried whenever a write sets its last byte. If it packs, the file is no longer given up on. Truncating the file ends that too, unless a row of failures is left in it. A small edit to an old photograph doesn't give the file up again.

Sampling is a guess: up to seven clusters after a photograph stay raw, and a stretch of text that falls between two samples is missed. Clusters that were skipped stay raw until they next change, or you squeeze their file.

## Using it
Add it to your program with `stet add PATH/TO/THIS/FOLDER shop/packfs`.

```stet
import shop/packfs { Volume }

fn main() {
  var volume = Volume.new(256)  // 256 blocks of 4 KiB
  volume.create("notes")
  volume.append("notes", "Ready on Monday. ".repeat(10_000))
  volume.write("notes", 9, "Friday")
  Console.print(volume.read("notes", 0, 16).utf8_lossy())  // Ready on Friday.
  Console.print("{volume.size("notes")} bytes in {volume.used_blocks("notes")} blocks")  // 170000 bytes in 3 blocks
}
```

| Call | What it does |
|-|-|
| `create(name)`, `remove(name)`, `names()` | Make, delete and list files. |
| `write(name, offset, bytes)`, `append(name, bytes)` | Write all of the bytes, or none if they don't fit. A gap past the end reads as zeros. |
| `read(name, offset, count)`, `read_into(name, offset, edit buffer)`, `read_all(name)` | Read, stopping at the end of the file. |
| `truncate(name, size)` | Shorten a file, even on a full volume. |
| `squeeze(name)` | Try to pack each of a file's raw clusters, even on a full volume, and return how many blocks that frees. |
| `size(name)`, `used_blocks(name)`, `clusters(name)`, `has_given_up_on(name)` | Show how a file is stored. |
| `block_count`, `free_blocks()`, `pack_count()`, `unpack_count()` | Show the volume's space, and the work that it has done. |

Calls fail with `:missing`, `:exists` or `:no_space`. By default a cluster is 16 blocks of 4 KiB, and a file is given up on after 8 failures. To change that, write `Volume.new(256, packfs.Geometry { block_size: 512, cluster_blocks: 8 }, give_up_after: 3)`. A cluster can have up to 64 KiB.

demo/main.stet follows one customer's files. Build it with `stet build demo/main.stet -o tmp/demo`, and run `tmp/demo`.

## What can be missed
The coder passes quickly over noise, and looks at about one place in 16. That finds a stretch of 5,000 bytes or more that's twice in a cluster of noise, such as a thumbnail, at least 99 times in 100, whatever its length and place. It can still miss:
- A shorter stretch. One of 1,000 bytes is missed about 2 times in 100, and one of 500 about 15 times.
- A stretch among bytes that neither repeat nor are random, or with so much else between its copies that the search has forgotten the first.
- Any repeat whose copies are in different clusters, since each is packed by itself.

The same bytes always pack the same way, so a squeeze doesn't find what a try has missed. It does find what an earlier release missed, if that left the cluster raw.

## Squeezing a file
When a handset is full or idle, you can spend the effort that was skipped.

```stet
import random
import shop/packfs { Volume }

fn main() {
  var volume = Volume.new(176), rng = random.new(1)
  volume.create("archive")
  volume.append("archive", rng.bytes(8 * 65_536))  // A photograph, so the file is given up on.
  volume.append("archive", "a".repeat(3 * 65_536))  // This is skipped, and fills the volume.
  Console.print("{volume.squeeze("archive")} blocks freed")  // 45 blocks freed
}
```

Each raw cluster that's longer than a block is tried once, and packed if that saves a block. Nothing remembers the ones that failed, so another squeeze tries them again. A file that's given up on stays so, and its later writes are still skipped.

## Saving and opening
An image is a string of bytes that holds a volume's files, with their packed clusters still packed.

```stet
import io
import shop/packfs { Volume }

fn main() {
  var volume = Volume.new(256)
  volume.create("notes")
  volume.append("notes", "Ready on Monday. ".repeat(10_000))
  io.save("handset.img", volume.save())

  // After a restart, or on another handset.
  image = io.read("handset.img")
  Console.print("{packfs.inspect(image).needed_blocks} blocks needed")  // 3 blocks needed
  var opened = Volume.open(image, 64)
  Console.print(opened.read("notes", 0, 16).utf8_lossy())  // Ready on Monday.
}
```

| Call | What it does |
|-|-|
| `save()` | Return the volume's image, even if the volume is full. |
| `Volume.open(image, block_count)` | Make a volume of any size that holds the files, laid out from block 0 in the order of their names. |
| `packfs.inspect(image)` | Check an image, and give its `geometry`, the `block_count` that its volume had and its files' `needed_blocks`. |

Both of the last two fail with `:damaged`, and opening an intact image may fail with `:too_few_blocks(needed)`. An image sets the size of its blocks, up to 64 KiB, and can say that its volume had any number of them. So if you don't trust one, inspect it and then choose a block count that you can hold. [FORMAT.md](FORMAT.md) gives the format.

If a squeeze has left a file given up on with no row of failures, its volume is saved as version 2 of the format, which releases from before `squeeze` refuse as damaged. Every other volume is saved as version 1.

An image holds nothing that was removed, overwritten, cut off or refused. Only a file's giving up, and the way that its present bytes are packed, can show its past. In particular, a cluster that would need more blocks once it's cut keeps its earlier packing, in just the blocks that this needs. That shows that the cut fell in or just after a repeat of earlier bytes, or that an earlier release packed it. A cluster that an earlier release cut may have spare blocks, and keeps them until it next changes.

## Speed
bench/main.stet, which builds the same way, puts 512 MiB of each kind of made-up file on a 1 GiB volume. On one Xeon core:

| | Stored in | Large appends | Large reads | Read 4 KiB anywhere | Overwrite 4 KiB |
|-|-:|-:|-:|-:|-:|
| Text | 50% | 0.5 GB/s | 2.4 GB/s | 23 µs | 180 µs |
| Database | 25% | 1.3 GB/s | 5.8 GB/s | 7 µs | 60 µs |
| Photographs | 100% | 1.4 GB/s | 9.8 GB/s | 1 µs | 1 µs |

An image of all three has 848 MiB, and takes 1 s to save, 0.4 s to inspect and 1 s to open. A squeeze goes through skipped text at 0.4 GB/s, and holds one cluster at a time.

Each write packs the clusters that it touches at once, so that it can say whether they fit. Gather tiny writes into larger ones, or choose smaller clusters. A gap is stored like any other zeros, so a write far past the end takes time and blocks for all of it. In a file that has resumed, each small edit to an old photograph tries its cluster, which takes about 25 µs.

A file remembers the last failures that it looked at. So writing it in order, forwards or backwards, takes about as long whatever `give_up_after` is, and shortening it in many steps takes about as long whether or not it's given up on. Two things still look through a file:
- A truncate of a given-up file that doesn't know of a row of failures, as when it has just been cut off. That looks back from the end, and takes about 20 µs for each GiB that it passes, with the default clusters.
- A write that could start a giving up, away from the failures that are remembered. That looks back through at most `give_up_after` clusters, which takes up to about 150 µs if that's 50,000.

## What's proved
These hold on a volume of any size and geometry, after any series of calls. Wherever they say that a cluster saves or needs blocks, that goes by the size that this package's coder gives it. How well the coder packs is only tested.

A failure is a cluster that's full and raw, whether it was tried or skipped. A row of failures is `give_up_after` of them side by side.

**Your bytes**
- `read`, `read_into` and `read_all` return exactly the file's bytes, through the coder, split clusters and the cache. They change no file, and `read_into` leaves the rest of its buffer alone. `size` is the true length.
- A `write` or an `append` that succeeds changes just the bytes that it was given, and fills any gap with zeros. `truncate` keeps just the start of the file, and needs no free block. None of them changes another file, and nor do `create` and `remove`.
- `squeeze` changes no file's bytes or length, and leaves every other file just as it was.
- A write that fails leaves every file and every block as it was, including whether the file is given up on.

**Space**
- Every packed cluster takes at least one block fewer than it would raw.
- No block is in two clusters, or is both free and in a cluster. The free blocks and the files' blocks add up to the volume's, and removing a file frees all of its own.
- A write to a file that exists is refused just when the clusters that it touches, with those of any gap, would need more than their own blocks and the free ones. It's never refused while there's a whole cluster's worth of free blocks for each of them.
- A skipped cluster needs its raw size, so a write to a given-up file can be refused though it would fit packed. On a full volume, even writing the same bytes again can be refused, if a truncate has cut their cluster.
- `squeeze` fails only for a missing file, and then changes nothing. It needs no free block, and the file loses and the volume gains just as many blocks as it returns.

**Effort**
- A write packs a cluster just when it tries it and that saves a block. It tries each one that it touches and that's longer than a block, unless the file is given up on by then. In that case it tries only those that are packed already, and samples whose last byte it sets (a gap's zeros count).
- A cluster that `truncate` cuts is packed by the same rule, going by how the file stood before the call. It doesn't count as a sample, and never takes more blocks than it had. It's left with just the blocks that its stored bytes need, and the rest are free at once. The clusters before it are left alone.
- A file becomes given up on just when a write leaves a cluster that it touches as the last of a row of failures, and either sets all of that cluster's bytes or newly makes it a failure. So a write that only changes parts of failures never does it, and nor does a row that's written a cluster at a time, from its end to its start.
- The giving up ends just when a write sets a sample's last byte and the sample packs, or `truncate` shortens the file and leaves no row of failures anywhere in it. A write goes through its clusters in order, and may give up and resume several times.
- `squeeze` makes one try for each raw cluster that's longer than a block, and unpacks nothing. Each that saves a block is packed in as many as a write would give it, and every other cluster stays as it is, where it is. A second squeeze straight after it frees nothing.
- `squeeze` neither starts nor ends a giving up. No other call can take a file's last row of failures away and leave it given up on, and a file with fewer than `give_up_after` full clusters is never given up on.
- `read` and `read_into` unpack only clusters that have some of the bytes asked for, no more often than there are such clusters. `read_all` unpacks no more often than its file has clusters. No read packs anything.
- A write or an append unpacks at most two clusters, however long it is, and `truncate` at most one.
- `pack_count` and `unpack_count` count every packing and unpacking that a read or a change makes. Rewriting the last step of a cut cluster is neither.

**Images**
- Every volume's image opens on any number of blocks that holds its files. The names, the bytes, the givings up, each cluster's packing and blocks, the geometry and `give_up_after` are all as they were, and both counts start at zero. On fewer blocks it fails, and says how many are needed. `inspect` gives the same number.
- An image is of version 2 just when a file is given up on without a row of failures.
- An image is made of just the volume's settings and its files' names, lengths, givings up and clusters, in the order of the names. So a read or a refused write makes no difference to it, and a removed file leaves no trace.
- In an image, a raw cluster is exactly its present bytes. A packed one unpacks to exactly those, with nothing left over. The same bytes can be packed in several ways, and it's only tested that the choice shows no more of the past than "Saving and opening" says.
- Beyond its clusters' bytes and the names, an image has at most 16 bytes a cluster, 32 a file and 100 more. Saving and opening neither pack nor unpack.
- Any bytes at all are either refused, or give a volume whose files have just what the bytes spell out, and of which everything in this section holds from then on. Bytes that break a rule of the format are `:damaged`, however many blocks are asked for.
- An image is refused if it's cut short, has bytes added at its end, or has any one byte changed. It's also refused whenever its CRC-32 is wrong.

**No panics**
- `create`, `remove`, `write`, `append`, `truncate`, `squeeze` and the three reads always finish, and don't panic unless a count of calls or a file's length passes 2^56. Running out of memory isn't covered.
- `save`, `inspect` and `Volume.open` always finish, and don't panic on any bytes, apart from that limit. Making the empty blocks, in `Volume.open` as in `Volume.new`, is only tested not to panic.
- The coder never panics and always finishes, even when it unpacks or checks damaged input.
- A caller's own mistakes do panic: a negative offset, an impossible geometry, or a volume too large to hold.

The claims are in packfs.stet, their terms in src/terms/ and src/plan.stet, and proved.stet has eight about calls in a row. Those on damage and an image's size are in src/proofs/image.stet. A file's bytes appear in the claims as its `contents`, which only proofs keep. `stet prove --list-claims` marks many claims "weak", as if a call that did nothing would meet them, but the proof does refuse such a call.

## What's only tested
- **That anything gets smaller.** A coder that found no repeats would pass the proofs. Tests check how much text and databases shrink, alone and beside noise. They also check that a stretch of 5,000 bytes or more that's twice in a cluster of noise is found at least 99 times in 100. "What can be missed" has the rest.
- Where a cluster goes: that it grows in place if it can, takes the shortest gap (those of a whole cluster or more count as equal), and is split only if it must be.
- That an opened volume's files lie in order from block 0, with no gaps and none split, and that opening takes no time or memory for a size that's merely claimed.
- Which steps a packed cluster has in an image, out of all those that would spell it: the ones that packing its present bytes gave, in the release that stored them, or for a cut cluster a last step that's chosen without the bytes that were cut off, and takes the fewest blocks.
- That the format in the proofs is the one in FORMAT.md, and that a kept image of each version still opens.
- How long writes and truncates take on a long file, which test/speed.stet times. That remembering failures changes no answer is proved.
- That a write doesn't build a copy of a long gap in memory.
- That the cache saves work, that `names` is sorted, and that a call that fails names the right file.

Random histories also compare a volume with a plain file that decides for itself what to pack, with clusters of up to 64 KiB, and with files that are given up on and resume many times, or are squeezed. Some of them save after every call and carry on with the opened volume, and some start from a forged image. The plain file shares only the coder, which is compared with a decoder that goes a byte at a time. For a truncate, it's also shown the stored bytes of the cluster that's cut.
