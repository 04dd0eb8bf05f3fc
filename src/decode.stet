// Reads an image, and checks all of it. A list grows only as its items are read, so a count that's
// merely claimed takes neither memory nor time.
part of image

// What an image spells out. It borrows its names and its clusters' bytes from the image.
pub data Saved { header: Header, files: List<SavedFile> }

// Returns what's in an image, and how many blocks its files need.
pub fn decode(image: [u8]) -> (Saved, Size) fails Damaged {
  claim never panics
  claim terminates
  claim if succeeds {
    result.0.is_in(image) and result.1 == blocks_of(result.0.files)
  }

  claim every was: Saved {
    if was.is_in(image) { succeeds and result.0 == was }
  }

  saved = parse(unseal(image)) catch _ { fail Damaged {} }
  if not saved.has_valid_files() or image[version_at] != saved.needed_version() { fail Damaged {} }
  needed = saved.count_blocks() else fail Damaged {}
  (saved, needed)
}

// Checks an image's size, its checksum, and its signature but for the version. Returns its body.
fn unseal(image: [u8]) -> [u8] fails Damaged {
  claim if succeeds { image.size >= 20 and image == sealed(image[6], result) }
  claim if image.size >= 20 and image == sealed(image[6], image[16..image.size - 4]) { succeeds }

  end = image.size - checksum_size
  if end < body_start or not image.starts_with(signature(image[version_at])) { fail Damaged {} }
  proof wide_is_loaded(image, size_at)
  proof narrow_is_loaded(image, end)
  if image.load_le64(size_at) != u64(image.size) { fail Damaged {} }
  if image.load_le32(end) != crc.crc32(0, image[..end]) { fail Damaged {} }
  image[body_start..end]
}

fn parse(body: [u8]) -> Saved {
  claim if succeeds { body == result.body() }
  claim every saved: Saved {
    if body == saved.body() { succeeds and result == saved }
  }

  var input = cursor.new(body)
  header = read_header(edit input)
  files = read_files(edit input)
  if not input.is_at_end() { fail Damaged {} }
  Saved { header, files }
}

// Each reader claims that it moves past just the bytes of what it returns, and that it reads any
// value whose bytes come next.
fn read_header(edit input: Cursor) -> Header {
  claim if succeeds { old input.rest == header_bytes(result) + input.rest }
  claim every header: Header {
    if (old input.rest).starts_with(header_bytes(header)) { succeeds and result == header }
  }

  block_size = read_small(edit input)
  cluster_blocks = read_small(edit input)
  if not 0 < block_size * cluster_blocks <= coder.max_input_size { fail Damaged {} }
  block_count = read_size(edit input)
  give_up_after = read_wide(edit input)
  if not 1 <= give_up_after < 1 << 63 { fail Damaged {} }
  Header {
    geometry: Geometry { block_size, cluster_blocks },
    block_count,
    give_up_after: Int(give_up_after),
  }
}

fn read_files(edit input: Cursor) -> List<SavedFile> {
  claim if succeeds { old input.rest == files_bytes(result) + input.rest }
  claim every files: List<SavedFile> {
    if (old input.rest).starts_with(files_bytes(files)) { succeeds and result == files }
  }

  count = read_size(edit input)
  var found = List<SavedFile>()
  for i in 0..count {
    invariant found.size == i
    invariant old input.rest == number_bytes(count, 8) + found.flat_map(file_bytes) + input.rest
    invariant every files: List<SavedFile> {
      if (old input.rest).starts_with(files_bytes(files)) {
        count == files.size and found == files[..i]
      }
    }

    found.push(read_file(edit input))
  }

  found
}

fn read_file(edit input: Cursor) -> SavedFile {
  claim if succeeds { old input.rest == file_bytes(result) + input.rest }
  claim every file: SavedFile {
    if (old input.rest).starts_with(file_bytes(file)) { succeeds and result == file }
  }

  name = read_name(edit input)
  size = read_size(edit input)
  is_given_up = read_flag(edit input)
  SavedFile { name, size, is_given_up, clusters: read_clusters(edit input) }
}

fn read_clusters(edit input: Cursor) -> List<SavedCluster> {
  claim if succeeds { old input.rest == clusters_bytes(result) + input.rest }
  claim every clusters: List<SavedCluster> {
    if (old input.rest).starts_with(clusters_bytes(clusters)) { succeeds and result == clusters }
  }

  count = read_size(edit input)
  var found = List<SavedCluster>()
  for i in 0..count {
    invariant found.size == i
    invariant old input.rest == number_bytes(count, 8) + found.flat_map(cluster_bytes) + input.rest
    invariant every clusters: List<SavedCluster> {
      if (old input.rest).starts_with(clusters_bytes(clusters)) {
        count == clusters.size and found == clusters[..i]
      }
    }

    found.push(read_cluster(edit input))
  }

  found
}

fn read_cluster(edit input: Cursor) -> SavedCluster {
  claim if succeeds { old input.rest == cluster_bytes(result) + input.rest }
  claim every cluster: SavedCluster {
    if (old input.rest).starts_with(cluster_bytes(cluster)) { succeeds and result == cluster }
  }

  size = read_small(edit input)
  stored_size = read_small(edit input)
  block_count = read_small(edit input)
  shape = Shape { size, stored_size, block_count, is_packed: read_flag(edit input) }
  SavedCluster { shape, stored: input.bytes(stored_size) }
}

fn read_name(edit input: Cursor) -> Str {
  claim if succeeds { old input.rest == name_bytes(result) + input.rest }
  claim every name: Text {
    if (old input.rest).starts_with(name_bytes(name)) { succeeds and result == name }
  }

  size = read_size(edit input)
  input.bytes(size).utf8() else fail Damaged {}
}

fn read_size(edit input: Cursor) -> Size { Size.of(read_wide(edit input)) else fail Damaged {} }

fn read_wide(edit input: Cursor) -> u64 {
  claim if succeeds { old input.rest == number_bytes(result, 8) + input.rest }
  claim every n: u64 {
    if (old input.rest).starts_with(number_bytes(n, 8)) { succeeds and result == n }
  }

  proof if input.rest.size >= 8 { wide_is_loaded(input.rest, 0) }
  input.le64()
}

fn read_small(edit input: Cursor) -> Small {
  claim if succeeds { old input.rest == number_bytes(result, 4) + input.rest }
  claim every n: Small {
    if (old input.rest).starts_with(number_bytes(n, 4)) { succeeds and result == n }
  }

  Small.of(input.le32()) else fail Damaged {}
}

fn read_flag(edit input: Cursor) -> Bool {
  byte = input.u8()
  if byte > 1 { fail Damaged {} }
  byte == 1
}

fn Saved.has_valid_files(self) -> Bool {
  claim result == @has_sound_files()

  for i in 1..@files.size {
    invariant every later in 0..min(i, @files.size) {
      every earlier in 0..later { @files[earlier].name < @files[later].name }
    }

    if @files[i - 1].name >= @files[i].name { return false }
  }

  @files.all(file => file.is_valid(@header.geometry, @header.give_up_after))
}

fn Saved.needed_version(self) -> u8 {
  claim result == @version()

  var version = first_version
  for file in @files {
    version = version_with(version, @header, file.is_given_up, file.clusters)
  }

  version
}

// Counts the blocks that the files take, or returns none if their volume didn't have that many.
fn Saved.count_blocks(self) -> Size? {
  claim if result is some(count) { count == blocks_of(@files) }
  claim (result is none) == (blocks_of(@files) > @header.block_count)

  var count: Size = 0
  for i, file in @files {
    invariant count == blocks_of(@files[..i]) <= @header.block_count

    for j, cluster in file.clusters {
      invariant count
        == blocks_of(@files[..i]) + blocks_saved(file.clusters[..j])
        <= @header.block_count

      if count + cluster.shape.block_count > @header.block_count { return none }
      count += cluster.shape.block_count
    }
  }

  count
}
