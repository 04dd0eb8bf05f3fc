// Times long files through the built package. Each job is compared with a like one that has no
// reason to be slow, so the speed of the machine doesn't matter.
import packfs { Geometry, Volume }
import ../demo/samples

// Looking through a row again for each cluster takes 20 to 100 times as long.
const allowed_ratio = 5

fn check(holds: Bool, what: Str) {
  if not holds { panic("wrong answer: {what}") }
}

// Runs a job on a copy of the volume.
fn time<E>(volume: Volume, job: fn(edit Volume) fails E) -> Duration fails E {
  var copied = copy volume
  start = Clock.monotonic()
  job(edit copied)
  Clock.monotonic() - start
}

// Whether a job takes about as long on one volume as on another. A busy machine can slow any one
// run, so it gets three chances.
fn keeps_pace<E>(title: Str, volume: Volume, usual: Volume, job: fn(edit Volume) fails E) -> Bool
    fails E {
  for _ in 0..3 {
    (taken, expected) = (time(volume, job), time(usual, job))
    Console.print("{title}: {taken.ms()} ms, against {expected.ms()} ms")
    if taken <= expected * allowed_ratio { return true }
  }

  false
}

const tiny_cluster = 128

fn tiny_volume(give_up_after: packfs.FailureLimit) -> Volume {
  var volume = Volume.new(800_000, Geometry { block_size: 64, cluster_blocks: 2 }, give_up_after)
  volume.create("f")
  volume
}

// Clusters of noise, with one of zeros to end each `period` of them.
fn broken_rows(period: Size, row_count: Size) -> List<u8> {
  var bytes = samples.photo(period * row_count * tiny_cluster)
  for row in 1..=row_count {
    bytes[(row * period - 1) * tiny_cluster..][..tiny_cluster].fill(0)
  }

  bytes
}

fn one_append_keeps_pace() -> Bool {
  bytes = broken_rows(50_000, 8)
  keeps_pace("one append", tiny_volume(50_000), tiny_volume(1 << 40), (edit volume) => {
    volume.append("f", bytes)
    check(volume.pack_count() == 400_000 and volume.used_blocks("f") == 799_992, "its blocks")
    check(not volume.has_given_up_on("f") and volume.read_all("f") == bytes, "its bytes")
  })
}

fn main() -> u8 {
  results = [one_append_keeps_pace()]
  if results.has(false) { 1 } else { 0 }
}
