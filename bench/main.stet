// Times a 1 GiB volume that holds 512 MiB each of text, a database and photographs.
import packfs { Volume }
import random
import ../demo/samples

const file_size = 512 << 20
const small_size = 4096
const large_size = 1 << 20
const small_call_count = 20_000

fn time_calls<E>(title: Str, count: Size, size: Size, call: fn(Int) fails E) fails E {
  start = Clock.monotonic()
  for i in 0..count { call(i) }
  micros = (Clock.monotonic() - start).float_seconds() * 1e6 / F64(count)
  rate = (F64(size) / micros).to_fixed(0)
  Console.print("  {title.pad_end(24)}{micros.to_fixed(1).pad_start(8)} us{rate.pad_start(7)} MB/s")
}

fn time_file(edit volume: Volume, name: Str, take bytes: List<u8>) {
  var rng = random.new(1), buffer = List.filled(large_size, u8(0))
  Console.print(name)
  volume.create(name)
  time_calls(
    "append 4 KiB",
    small_call_count,
    small_size,
    i => volume.append(name, bytes.chunk(i, small_size)),
  )
  volume.truncate(name, 0)
  time_calls(
    "append 1 MiB",
    file_size / large_size,
    large_size,
    i => volume.append(name, bytes.chunk(i, large_size)),
  )
  percent = volume.used_blocks(name) * 4096 * 100 / file_size

  time_calls("read 1 MiB in order", file_size / large_size, large_size, i => {
    _ = volume.read_into(name, i * large_size, edit buffer)
  })

  time_calls("read 4 KiB in order", file_size / small_size, small_size, i => {
    _ = volume.read_into(name, i * small_size, edit buffer[..small_size])
  })

  time_calls("read 4 KiB anywhere", small_call_count, small_size, _ => {
    _ = volume.read_into(name, rng.below(file_size - small_size), edit buffer[..small_size])
  })

  // The same bytes each time would soon be repeats, and a photograph would pack and resume.
  time_calls("write 4 KiB anywhere", small_call_count, small_size, i => {
    offset = rng.below(file_size - small_size)
    page = buffer.chunk(i % (large_size / small_size), small_size)
    volume.write(name, offset, page)
    bytes[offset..offset + small_size].copy_from(page)
  })

  if volume.read_all(name) != bytes { panic("{name} didn't read back exactly") }
  Console.print("  stored in {percent}% of its size, and read back exactly")
}

fn time_image(volume: Volume) {
  var image = volume.save()
  Console.print("an image of all three, in {image.size >> 20} MiB")
  time_calls("save", 1, image.size, _ => { image = volume.save() })
  time_calls("inspect", 1, image.size, _ => { _ = packfs.inspect(image) })
  time_calls("open", 1, image.size, _ => { _ = Volume.open(image, volume.block_count) })
  if Volume.open(image, volume.block_count).save() != image {
    panic("the image didn't open exactly")
  }
}

// The first eight clusters and every sample are photographs, so all of the text is skipped.
fn time_squeeze() {
  cluster_size = 16 * 4096
  var volume = Volume.new(file_size / 4096), bytes = samples.text(file_size)
  for index in 0..file_size / cluster_size {
    if index < 8 or index % 8 == 7 {
      start = index * cluster_size
      bytes[start..start + cluster_size].copy_from(samples.photo(cluster_size, u64(index)))
    }
  }

  volume.create("archive")
  volume.append("archive", bytes)
  Console.print("an archive of skipped text, on a full volume")
  time_calls("squeeze", 1, file_size, _ => { _ = volume.squeeze("archive") })
  if volume.read_all("archive") != bytes { panic("the archive didn't read back exactly") }
  Console.print("  freed {volume.free_blocks() * 100 / volume.block_count}%, and read back exactly")
}

fn main() {
  var volume = Volume.new((1 << 30) / 4096)
  time_file(edit volume, "text", samples.text(file_size))
  time_file(edit volume, "database", samples.database(file_size))
  time_file(edit volume, "photographs", samples.photo(file_size))
  time_image(volume)
  time_squeeze()
}
