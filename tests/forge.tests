// Writes images by hand from FORMAT.md, with any numbers at all and a checksum that's right. It
// shares nothing with the package's own writer.
import crc

pub data ForgedCluster { size: u32, block_count: u32, is_packed: u8, stored: List<u8> }

pub data ForgedFile {
  name: List<u8> = ['f'],
  size: u64 = 0,
  is_given_up: u8 = 0,
  clusters: List<ForgedCluster> = [],
  claimed_clusters: u64? = none,
}

pub data Forgery {
  version: u16 = 1,
  block_size: u32 = 16,
  cluster_blocks: u32 = 4,
  block_count: u64 = 100,
  give_up_after: u64 = 2,
  files: List<ForgedFile> = [],
  claimed_files: u64? = none,
}

pub fn Forgery.image(self) -> List<u8> {
  var out = copy "packfs".bytes
  out.put_le16(@version)
  out.put_le64(0)
  out.put_le32(@block_size)
  out.put_le32(@cluster_blocks)
  out.put_le64(@block_count)
  out.put_le64(@give_up_after)
  out.put_le64(@claimed_files else u64(@files.size))
  for file in @files {
    out.put_le64(u64(file.name.size))
    out.extend(file.name)
    out.put_le64(file.size)
    out.push(file.is_given_up)
    out.put_le64(file.claimed_clusters else u64(file.clusters.size))
    for cluster in file.clusters {
      out.put_le32(cluster.size)
      out.put_le32(u32(cluster.stored.size))
      out.put_le32(cluster.block_count)
      out.push(cluster.is_packed)
      out.extend(cluster.stored)
    }
  }

  sealed(out)
}

// Gives an image that has no checksum yet its true size, and the right checksum.
pub fn sealed(take bytes: List<u8>) -> List<u8> {
  bytes.store_le64(8, u64(bytes.size + 4))
  bytes.put_le32(crc.crc32(0, bytes))
  bytes
}
