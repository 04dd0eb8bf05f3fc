# packfs
A Stet package that keeps files on a simulated volume in memory, and compresses them without their users noticing.

Each file is divided into clusters of a fixed size. A cluster is packed by the package's own LZ77 coder if that saves at least one whole block, and is otherwise stored raw. A cluster that outgrows its place moves, and is split if no gap is long enough, so every free block can be used. Once several of a file's clusters in a row have failed to pack, as a photograph's do, its later ones are stored raw without trying.

## Using it
Add it to your program with `stet add PATH/TO/THIS/FOLDER shop/packfs`.

```stet
import shop/packfs { Volume }

fn main() {
  var volume = Volume.new(256)  // 256 blocks of 4 KiB
  volume.create("notes")
  volume.append("notes", "Ready on Monday. ".repeat(10_000))
  volume.write("notes", 9, "Friday")
  Console.print(volume.read("notes", 0, 16).utf8_lossy())  // Ready on Friday.
  Console.print("{volume.size("notes")} bytes in {volume.used_blocks("notes")} blocks")  // 170000 bytes in 3 blocks
}
```

| Call | What it does |
|-|-|
| `create(name)`, `remove(name)`, `names()` | Make, delete and list files. |
| `write(name, offset, bytes)`, `append(name, bytes)` | Write all of the bytes, or none if they don't fit. A gap past the end reads as zeros. |
| `read(name, offset, count)`, `read_into(name, offset, edit buffer)`, `read_all(name)` | Read, stopping at the end of the file. |
| `truncate(name, size)` | Shorten a file, even on a full volume. |
| `size(name)`, `used_blocks(name)`, `clusters(name)`, `has_given_up_on(name)` | Show how a file is stored. |
| `block_count`, `free_blocks()`, `pack_count()`, `unpack_count()` | Show the volume's space, and the work that it has done. |

Calls fail with `:missing`, `:exists` or `:no_space`. By default a cluster is 16 blocks of 4 KiB, and a file is given up on after 8 failures. To change that, write `Volume.new(256, packfs.Geometry { block_size: 512, cluster_blocks: 8 }, give_up_after: 3)`. A cluster can have up to 64 KiB.

demo/main.stet follows one customer's files. Build it with `stet build demo/main.stet -o tmp/demo`, and run `tmp/demo`.

## Speed
bench/main.stet, which builds the same way, puts 512 MiB of each kind of made-up file on a 1 GiB volume. On one Xeon core:

| | Stored in | Large appends | Large reads | Read 4 KiB anywhere | Overwrite 4 KiB |
|-|-:|-:|-:|-:|-:|
| Text | 50% | 0.5 GB/s | 2.4 GB/s | 23 µs | 180 µs |
| Database | 25% | 1.3 GB/s | 5.8 GB/s | 7 µs | 60 µs |
| Photographs | 100% | 1.4 GB/s | 9.8 GB/s | 1 µs | 1 µs |

Each write packs the clusters that it touches at once, so that it can say whether they fit. Gather tiny writes into larger ones, or choose smaller clusters.

## What's proved
These hold for calls that don't panic:
- Every packed cluster takes at least one block fewer than it would raw.
- A write that fails leaves every file and every block as it was.
- A write that succeeds gives the file the right length, and `read` returns as many bytes as that length allows.
- `read` and `read_into` add no more to `unpack_count` than the number of clusters in the range asked for.
- Once a file has been given up on, `write` adds nothing to `pack_count`, unless the first cluster that it changes, or a later one, is already packed.
- The counts of free blocks and of the files' blocks always add up to the volume's.

The coder is proved never to panic, and its decoder always to finish, even on damaged input.

## What's only tested
- That the bytes read are the bytes written. The volume is compared with plain lists under random calls, and the coder with a decoder that goes a byte at a time.
- That a write is refused only when it doesn't fit, and that no block is in two clusters.
- That a cluster is packed whenever it's tried and that would save a block, and just when a file is given up on.
- That the two counters count all of the coder's work.

Outside the coder, indexes and sums that the compiler can't prove safe are checked at run time. So are a caller's numbers: a negative offset or an impossible geometry panics.
