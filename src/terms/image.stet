// The format of an image and its rules, as the claims read them.
part of image

// The bytes are an intact image, and this is what they spell out.
pub spec fn Saved.is_in(self, bytes: [u8]) -> Bool {
  opaque

  @is_sound() and bytes == @image()
}

pub spec fn Saved.is_sound(self) -> Bool {
  @has_sound_files() and blocks_of(@files) <= @header.block_count
}

pub spec fn Saved.has_sound_files(self) -> Bool {
  every j, file in @files {
    file.is_sound(@header.geometry, @header.give_up_after)
      and every i in 0..j { @files[i].name < file.name }
  }
}

pub spec fn blocks_of(files: [SavedFile]) -> Int { files.sum(file => blocks_saved(file.clusters)) }

// All that an image keeps of a volume.
pub spec fn saved_from(header: Header, files: Map<Text, File>) -> Saved {
  Saved { header, files: saved_files(files) }
}

pub spec fn saved_files(files: Map<Text, File>) -> [SavedFile] {
  files.keys().sorted().map(name => files[name].saved(name))
}

pub spec fn Saved.image(self) -> [u8] { sealed(@version(), @body()) }

pub spec fn Saved.version(self) -> u8 {
  cluster_size = @header.geometry.block_size * @header.geometry.cluster_blocks
  fits_version_1 = every file in @files {
    not file.is_given_up or has_row_anywhere(file.shapes(), @header.give_up_after, cluster_size)
  }

  if fits_version_1 { 1 } else { 2 }
}

spec fn sealed(version: u8, body: [u8]) -> [u8] {
  start = signature(version)[..] + number_bytes(16 + body.size + 4, 8) + body
  start + number_bytes(crc.crc32_of(0, start), 4)
}

spec fn Saved.body(self) -> [u8] { header_bytes(@header) + files_bytes(@files) }

spec fn header_bytes(header: Header) -> [u8] {
  number_bytes(header.geometry.block_size, 4)
    + number_bytes(header.geometry.cluster_blocks, 4)
    + number_bytes(header.block_count, 8)
    + number_bytes(header.give_up_after, 8)
}

spec fn files_bytes(files: [SavedFile]) -> [u8] {
  number_bytes(files.size, 8) + files.flat_map(file_bytes)
}

spec fn file_bytes(file: SavedFile) -> List<u8> {
  name_bytes(file.name)
    + number_bytes(file.size, 8)
    + flag_bytes(file.is_given_up)
    + clusters_bytes(file.clusters)
}

spec fn clusters_bytes(clusters: [SavedCluster]) -> [u8] {
  number_bytes(clusters.size, 8) + clusters.flat_map(cluster_bytes)
}

spec fn cluster_bytes(cluster: SavedCluster) -> List<u8> {
  shape = cluster.shape
  number_bytes(shape.size, 4)
    + number_bytes(shape.stored_size, 4)
    + number_bytes(shape.block_count, 4)
    + flag_bytes(shape.is_packed)
    + cluster.stored
}

spec fn name_bytes(name: Str) -> [u8] { number_bytes(name.size, 8) + name.bytes }

spec fn flag_bytes(flag: Bool) -> [u8] {
  if flag { [1] } else { [0] }
}

// A number's low `width` bytes, with the lowest first.
spec fn number_bytes(n: Int, width: Int) -> [u8] {
  require n >= 0, width >= 0
  decreases width

  claim result.size == width and (n >= pow256(width) or little_endian(result) == n)

  if width == 0 { [] } else { [u8(n % 256)] + number_bytes(n / 256, width - 1) }
}
