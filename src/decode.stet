// Reads an image, and checks all of it. A list grows only as its items are read, so a count that's
// merely claimed takes neither memory nor time.
part of image

// What an image spells out. It borrows its names and its clusters' bytes from the image.
pub data Saved { header: Header, files: List<SavedFile> }

// Returns what's in an image, and how many blocks its files need.
pub fn decode(image: [u8]) -> (Saved, Size) fails Damaged {
  claim never panics
  claim terminates
  claim if succeeds {
    result.0.is_sound() and result.1 == blocks_of(result.0.files)
  }

  saved = parse(unseal(image)) catch _ { fail Damaged {} }
  if not saved.has_valid_files() { fail Damaged {} }
  needed = saved.count_blocks() else fail Damaged {}
  (saved, needed)
}

// Checks an image's signature, size and checksum, and returns the rest of it.
fn unseal(image: [u8]) -> [u8] fails Damaged {
  end = image.size - checksum_size
  if end < body_start or not image.starts_with(signature) { fail Damaged {} }
  if image.load_le64(signature.size) != u64(image.size) { fail Damaged {} }
  if image.load_le32(end) != crc.crc32(0, image[..end]) { fail Damaged {} }
  image[body_start..end]
}

fn parse(body: [u8]) -> Saved {
  var input = cursor.new(body)
  header = read_header(edit input)
  files = read_files(edit input)
  if not input.is_at_end() { fail Damaged {} }
  Saved { header, files }
}

fn read_header(edit input: Cursor) -> Header {
  block_size = read_small(edit input)
  cluster_blocks = read_small(edit input)
  if not 0 < block_size * cluster_blocks <= coder.max_input_size { fail Damaged {} }
  block_count = read_size(edit input)
  give_up_after = input.le64()
  if not 1 <= give_up_after < 1 << 63 { fail Damaged {} }
  Header {
    geometry: Geometry { block_size, cluster_blocks },
    block_count,
    give_up_after: Int(give_up_after),
  }
}

fn read_files(edit input: Cursor) -> List<SavedFile> {
  count = read_size(edit input)
  var files = List<SavedFile>()
  for _ in 0..count { files.push(read_file(edit input)) }
  files
}

fn read_file(edit input: Cursor) -> SavedFile {
  name = read_name(edit input)
  size = read_size(edit input)
  is_given_up = read_flag(edit input)
  SavedFile { name, size, is_given_up, clusters: read_clusters(edit input) }
}

fn read_clusters(edit input: Cursor) -> List<SavedCluster> {
  count = read_size(edit input)
  var clusters = List<SavedCluster>()
  for _ in 0..count { clusters.push(read_cluster(edit input)) }
  clusters
}

fn read_cluster(edit input: Cursor) -> SavedCluster {
  size = read_small(edit input)
  stored_size = read_small(edit input)
  block_count = read_small(edit input)
  shape = Shape { size, stored_size, block_count, is_packed: read_flag(edit input) }
  SavedCluster { shape, stored: input.bytes(stored_size) }
}

fn read_name(edit input: Cursor) -> Str {
  size = read_size(edit input)
  input.bytes(size).utf8() else fail Damaged {}
}

fn read_size(edit input: Cursor) -> Size { Size.of(input.le64()) else fail Damaged {} }

fn read_small(edit input: Cursor) -> Small { Small.of(input.le32()) else fail Damaged {} }

fn read_flag(edit input: Cursor) -> Bool {
  byte = input.u8()
  if byte > 1 { fail Damaged {} }
  byte == 1
}

fn Saved.has_valid_files(self) -> Bool {
  claim result == @has_sound_files()

  for i in 1..@files.size {
    invariant every later in 0..min(i, @files.size) {
      every earlier in 0..later { @files[earlier].name < @files[later].name }
    }

    if @files[i - 1].name >= @files[i].name { return false }
  }

  @files.all(file => file.is_valid(@header.geometry, @header.give_up_after))
}

// Counts the blocks that the files take, or returns none if their volume didn't have that many.
fn Saved.count_blocks(self) -> Size? {
  claim if result is some(count) { count == blocks_of(@files) }
  claim (result is none) == (blocks_of(@files) > @header.block_count)

  var count: Size = 0
  for i, file in @files {
    invariant count == blocks_of(@files[..i]) <= @header.block_count

    for j, cluster in file.clusters {
      invariant count
        == blocks_of(@files[..i]) + blocks_saved(file.clusters[..j])
        <= @header.block_count

      if count + cluster.shape.block_count > @header.block_count { return none }
      count += cluster.shape.block_count
    }
  }

  count
}
