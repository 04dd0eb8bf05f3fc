// Writes and reads a volume's image, in the format that FORMAT.md gives.
import crc
import cursor { Cursor }
import ./coder { Damaged }
import ./disk { Cluster, Disk, Geometry, Shape, Small }
import ./file { FailureLimit, File, SavedCluster, SavedFile, blocks_saved, saved_cluster }

part decode, terms/image, proofs/image

// What an image keeps of a volume, apart from its files.
pub data Header { geometry: Geometry, block_count: Size, give_up_after: FailureLimit }

// The format's name and its version.
const signature: [u8; 8] = ['p', 'a', 'c', 'k', 'f', 's', 1, 0]

// An image is its signature, its size, its body and a checksum.
const body_start = 16
const checksum_size = 4

pub fn encode(header: Header, files: Map<Text, File>, disk: Disk) -> List<u8> {
  proved require every _, file in files { disk.holds_all(file.clusters) }

  claim never panics
  claim result == saved_from(header, files).image()

  var out = List<u8>()
  out.extend(signature)
  put_wide(edit out, 0)  // The image's size, which `seal` fills in.
  put_header(edit out, header)
  put_files(edit out, files, disk)
  seal(edit out)
  out
}

fn seal(edit out: List<u8>) {
  proved require out.size >= body_start and out.starts_with(signature)

  claim out == sealed((old out)[body_start..])

  out.store_le64(signature.size, u64(out.size + checksum_size))
  proof wide_is_loaded(out, signature.size)
  put_narrow(edit out, crc.crc32(0, out))
}

fn put_header(edit out: List<u8>, header: Header) {
  claim out == old out + header_bytes(header)

  put_narrow(edit out, u32(header.geometry.block_size))
  put_narrow(edit out, u32(header.geometry.cluster_blocks))
  put_wide(edit out, u64(header.block_count))
  put_wide(edit out, u64(header.give_up_after))
}

fn put_files(edit out: List<u8>, files: Map<Text, File>, disk: Disk) {
  proved require every _, file in files { disk.holds_all(file.clusters) }

  claim out == old out + files_bytes(saved_files(files))

  put_wide(edit out, u64(files.size))
  for i, name in files.keys().sorted() {
    invariant out
      == old out + number_bytes(files.size, 8) + saved_files(files)[..i].flat_map(file_bytes)

    put_file(edit out, name, files[name], disk)
  }
}

fn put_file(edit out: List<u8>, name: Str, file: File, disk: Disk) {
  proved require disk.holds_all(file.clusters)

  claim out == old out + file_bytes(file.saved(name))

  put_wide(edit out, u64(name.size))
  out.extend(name)
  put_wide(edit out, u64(file.size))
  out.push(u8(file.is_given_up))
  put_clusters(edit out, file.clusters, disk)
}

fn put_clusters(edit out: List<u8>, clusters: [Cluster], disk: Disk) {
  spec saved = clusters.map(saved_cluster)

  proved require disk.holds_all(clusters)

  claim out == old out + clusters_bytes(saved)

  put_wide(edit out, u64(clusters.size))
  for i, cluster in clusters {
    invariant out == old out + number_bytes(clusters.size, 8) + saved[..i].flat_map(cluster_bytes)

    put_cluster(edit out, cluster, disk)
  }
}

fn put_cluster(edit out: List<u8>, cluster: Cluster, disk: Disk) {
  proved require disk.holds(cluster)

  claim out == old out + cluster_bytes(saved_cluster(cluster))

  put_narrow(edit out, u32(cluster.shape.size))
  put_narrow(edit out, u32(cluster.shape.stored_size))
  put_narrow(edit out, u32(cluster.shape.block_count))
  out.push(u8(cluster.shape.is_packed))
  start = out.size
  out.grow_by(cluster.shape.stored_size, 0)
  disk.load(cluster, 0, edit out[start..])
}

fn put_narrow(edit out: List<u8>, n: u32) {
  claim out == old out + number_bytes(n, 4)

  out.put_le32(n)
  proof narrow_is_loaded(out, old out.size)
}

fn put_wide(edit out: List<u8>, n: u64) {
  claim out == old out + number_bytes(n, 8)

  out.put_le64(n)
  proof wide_is_loaded(out, old out.size)
}
