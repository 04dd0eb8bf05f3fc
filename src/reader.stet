// Reads a cluster's bytes, whether it's raw or packed. It keeps the last cluster that it unpacked a
// part of, so that a series of small reads doesn't unpack it again for each one.
import ./coder
import ./limit { to_size }
import ./disk { Cluster, Disk, Geometry, Small }
import ./packer { is_thrifty }

pub type Reader {
  // The first `cached_size` bytes of the cluster that has `cached_stamp`.
  cache: List<u8>,
  cached_size: Small = 0,
  cached_stamp: Size? = none,

  // Where a split cluster's blocks are joined up for the coder.
  joined: List<u8>,
  pub readonly unpack_count: Size = 0,
}

// The buffers can hold a cluster, and the cache has what was stored with its stamp.
pub spec fn Reader.agrees_with(self, disk: Disk) -> Bool {
  cluster_size = disk.geometry.block_size * disk.geometry.cluster_blocks
  if @cache.size != cluster_size or @joined.size != cluster_size { return false }
  if @cached_stamp is some(stamp) {
    stamp < disk.history.size and coder.shares_start(@cache, disk.history[stamp], @cached_size)
  } else {
    true
  }
}

pub fn Reader.new(geometry: Geometry) -> Reader {
  buffer = List.filled(geometry.cluster_size(), u8(0))
  Reader { cache: buffer, joined: buffer }
}

// Fills `out` with the cluster's bytes from `offset` on.
pub fn Reader.read(edit self, disk: Disk, cluster: Cluster, offset: Small, edit out: [u8]) {
  require offset + out.size <= cluster.shape.size
  proved require disk.holds(cluster) and @agrees_with(disk)
  proved require cluster.shape.size <= disk.geometry.cluster_size()
    and is_thrifty(cluster.shape, disk.geometry.block_size)

  claim never panics except [to_size]
  claim out == cluster.contents.bytes[offset..offset + out.size] and @agrees_with(disk)
  claim @unpack_count <= old @unpack_count + Int(cluster.shape.is_packed)

  if not cluster.shape.is_packed { return disk.load(cluster, offset, edit out) }
  end = offset + out.size
  is_repeat = @cached_stamp == cluster.stamp
  if not is_repeat or end > @cached_size {
    @unpack_count = to_size(@unpack_count + 1)
    if out.size == cluster.shape.size { return unpack(disk, cluster, edit @joined, edit out) }

    // A lone read stops as soon as it has its bytes. A second one suggests that more will follow.
    @cached_size = if is_repeat { cluster.shape.size } else { end }
    @cached_stamp = cluster.stamp
    unpack(disk, cluster, edit @joined, edit @cache[..@cached_size])
  }

  out.copy_from(@cache[offset..end])
}

fn unpack(disk: Disk, cluster: Cluster, edit joined: [u8], edit out: [u8]) {
  proved require disk.holds(cluster) and cluster.shape.is_packed and out.size <= cluster.shape.size
  proved require cluster.shape.block_count * disk.geometry.block_size <= joined.size

  claim never panics
  claim out == cluster.contents.bytes[..out.size]

  packed = disk.borrow_blocks(cluster) else {
    size = cluster.shape.block_count * disk.geometry.block_size
    disk.load(cluster, 0, edit joined[..size])
    joined[..size]
  }

  prove coder.shares_start(packed, cluster.contents.stored, cluster.contents.stored.size)
  prove coder.spells(packed, cluster.contents.bytes)
  coder.unpack(packed, edit out, proof_only(cluster.contents.bytes)) catch _ {
    panic("a packed cluster holds what the coder wrote")
  }
}
