// The lemmas for an image's claims.
part of image

// An intact image is never the start of another, so one that's cut short or added to is refused.
pub proof fn other_size_is_caught(image: [u8], size: Size) {
  require size < image.size

  claim not (decode(image) succeeds and decode(image[..size]) succeeds)
}

// An intact image is refused once any one of its bytes has changed.
pub proof fn changed_byte_is_caught(image: [u8], changed: [u8], at: Size, byte: u8) {
  require at < image.size, byte != image[at], changed == image.with_item_at(at, byte)

  claim not (decode(image) succeeds and decode(changed) succeeds)

  end = image.size - checksum_size
  if at < end { crc.crc32_shows_change(0, image[..end], at, byte) }
}

// Beyond names and stored bytes, an image has at most 100 bytes, 32 a file and 16 a cluster.
pub proof fn overhead_is_small(saved: Saved) {
  claim saved.image().size <= 100 + saved.files.sum(allowance)

  files_are_small(saved.files)
}

spec fn allowance(file: SavedFile) -> Int {
  32 + file.name.size + file.clusters.sum(cluster => 16 + cluster.stored.size)
}

proof fn files_are_small(files: [SavedFile]) {
  decreases files.size

  claim files.flat_map(file_bytes).size <= files.sum(allowance)

  if files.last() is some(last) {
    clusters_are_small(last.clusters)
    files_are_small(files[..files.size - 1])
  }
}

proof fn clusters_are_small(clusters: [SavedCluster]) {
  decreases clusters.size

  claim clusters.flat_map(cluster_bytes).size <= clusters.sum(cluster => 16 + cluster.stored.size)

  if clusters.size > 0 { clusters_are_small(clusters[..clusters.size - 1]) }
}

proof fn narrow_is_loaded(bytes: [u8], at: Int) {
  require 0 <= at, at + 4 <= bytes.size

  claim bytes[at..at + 4] == number_bytes(bytes.load_le32(at), 4)
}

proof fn wide_is_loaded(bytes: [u8], at: Int) {
  require 0 <= at, at + 8 <= bytes.size

  claim bytes[at..at + 8] == number_bytes(bytes.load_le64(at), 8)
}
