// A customer copies 3.5 MiB of files to a loaner handset that has room for 3 MiB.
import packfs { Volume }
import ./samples

const kib = 1024

fn copy_in(edit volume: Volume, name: Str, bytes: [u8]) {
  tried_before = volume.pack_count()
  volume.create(name)
  volume.append(name, bytes)

  clusters = volume.clusters(name)
  tried = volume.pack_count() - tried_before
  packed = clusters.count(cluster => cluster.is_packed)
  verdict = if volume.has_given_up_on(name) { ", so it gave up" } else { "" }
  Console.print("{name}: {bytes.size / kib} KiB in {volume.used_blocks(name) * 4} KiB")
  Console.print("  tried {tried} of {clusters.size} clusters and packed {packed}{verdict}")
}

fn first_cluster_blocks(volume: Volume, name: Str) -> Text {
  runs = volume.clusters(name)[0].runs
  runs.map(run => "{run.start}-{run.end() - 1}").join(", ")
}

fn main() {
  var volume = Volume.new(768)  // Blocks of 4 KiB, in clusters of 64 KiB.
  copy_in(edit volume, "messages.txt", samples.text(768 * kib))
  copy_in(edit volume, "calls.db", samples.database(768 * kib))
  copy_in(edit volume, "beach.jpg", samples.photo(2048 * kib))

  words = volume.read("messages.txt", 500_000, 20)
  Console.print("\nReading {words.size} bytes unpacked {volume.unpack_count()} cluster.")

  before = first_cluster_blocks(volume, "calls.db")
  volume.write("calls.db", 1000, samples.photo(20 * kib))
  after = first_cluster_blocks(volume, "calls.db")
  Console.print("A thumbnail in calls.db moved a cluster from blocks {before} to {after}.")

  calls = volume.read_all("calls.db")
  volume.write("calls.db", 0, samples.photo(768 * kib)) catch problem {
    Console.print("Overwriting it with a photograph failed: {problem}.")
  }

  if volume.read_all("calls.db") == calls { Console.print("Its old bytes are intact.") }
}
