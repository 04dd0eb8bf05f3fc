// Writes and reads a volume's image, in the format that FORMAT.md gives.
import crc
import cursor { Cursor }
import ./coder { Damaged }
import ./disk { Cluster, Disk, Geometry, Shape, Small }
import ./file {
  FailureLimit, File, SavedCluster, SavedFile, Shaped, blocks_saved, has_row_anywhere,
  has_row_of_failures, saved_cluster,
}

part decode, terms/image, proofs/image

// What an image keeps of a volume, apart from its files.
pub data Header { geometry: Geometry, block_count: Size, give_up_after: FailureLimit }

// The format's name and its version.
fn signature(version: u8) -> [u8; 8] { ['p', 'a', 'c', 'k', 'f', 's', version, 0] }

// An image is its signature, its size, its body and a checksum.
const version_at = 6
const size_at = 8
const body_start = 16
const checksum_size = 4

const first_version: u8 = 1

// Returns the version that an image needs once it has this file too. Only a file that's given up on
// without a row of failures calls for 2, so that earlier releases can open every other image.
fn version_with<C: Shaped>(version: u8, header: Header, is_given_up: Bool, clusters: [C]) -> u8 {
  if not is_given_up { return version }
  has_row = has_row_of_failures(clusters, header.give_up_after, header.geometry.cluster_size())
  if has_row { version } else { 2 }
}

pub fn encode(header: Header, files: Map<Text, File>, disk: Disk) -> List<u8> {
  proved require every _, file in files { disk.holds_all(file.clusters) }

  claim never panics
  claim result == saved_from(header, files).image()

  var out = List<u8>()
  out.extend(signature(version_to_save(header, files)))
  out.put_le64(0)  // The image's size, which `seal` fills in.
  put_header(edit out, header)
  put_files(edit out, files, disk)
  seal(edit out)
  out
}

fn version_to_save(header: Header, files: Map<Text, File>) -> u8 {
  claim result == saved_from(header, files).version()

  prove every name, file in files {
    file.saved(name).shapes() == file.clusters.map(cluster => cluster.shape)
  }

  var version = first_version
  for _, file in files {
    invariant version == 1 or version == 2
    invariant (version == 1) == every name, done in files {
      _rest.has(name)
        or not done.standing.is_given_up
        or has_row_anywhere(
          done.saved(name).shapes(),
          header.give_up_after,
          header.geometry.cluster_size(),
        )
    }

    version = version_with(version, header, file.standing.is_given_up, file.clusters)
  }

  version
}

fn seal(edit out: List<u8>) {
  proved require out.size >= body_start and out.starts_with(signature(out[version_at]))

  claim out == sealed((old out)[version_at], (old out)[body_start..])

  out.store_le64(size_at, u64(out.size + checksum_size))
  proof wide_is_loaded(out, size_at)
  out.put_le32(crc.crc32(0, out))
}

fn put_header(edit out: List<u8>, header: Header) {
  claim out == old out + header_bytes(header)

  out.put_le32(u32(header.geometry.block_size))
  out.put_le32(u32(header.geometry.cluster_blocks))
  out.put_le64(u64(header.block_count))
  out.put_le64(u64(header.give_up_after))
}

fn put_files(edit out: List<u8>, files: Map<Text, File>, disk: Disk) {
  proved require every _, file in files { disk.holds_all(file.clusters) }

  claim out == old out + files_bytes(saved_files(files))

  out.put_le64(u64(files.size))
  for i, name in files.keys().sorted() {
    invariant out
      == old out + number_bytes(files.size, 8) + saved_files(files)[..i].flat_map(file_bytes)

    put_file(edit out, name, files[name], disk)
  }
}

fn put_file(edit out: List<u8>, name: Str, file: File, disk: Disk) {
  proved require disk.holds_all(file.clusters)

  claim out == old out + file_bytes(file.saved(name))

  out.put_le64(u64(name.size))
  out.extend(name)
  out.put_le64(u64(file.size))
  out.push(u8(file.standing.is_given_up))
  put_clusters(edit out, file.clusters, disk)
}

fn put_clusters(edit out: List<u8>, clusters: [Cluster], disk: Disk) {
  spec saved = clusters.map(saved_cluster)

  proved require disk.holds_all(clusters)

  claim out == old out + clusters_bytes(saved)

  out.put_le64(u64(clusters.size))
  for i, cluster in clusters {
    invariant out == old out + number_bytes(clusters.size, 8) + saved[..i].flat_map(cluster_bytes)

    put_cluster(edit out, cluster, disk)
  }
}

fn put_cluster(edit out: List<u8>, cluster: Cluster, disk: Disk) {
  proved require disk.holds(cluster)

  claim out == old out + cluster_bytes(saved_cluster(cluster))

  out.put_le32(u32(cluster.shape.size))
  out.put_le32(u32(cluster.shape.stored_size))
  out.put_le32(u32(cluster.shape.block_count))
  out.push(u8(cluster.shape.is_packed))
  start = out.size
  out.grow_by(cluster.shape.stored_size, 0)
  disk.load(cluster, 0, edit out[start..])
}
