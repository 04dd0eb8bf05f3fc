// Decides whether a cluster's bytes are stored raw or packed.
import ./coder
import ./limit { to_size }
import ./disk { Geometry, Shape, Small }
import ./plan { blocks_needed }

pub type Packer { output: List<u8>, pub readonly attempt_count: Size = 0 }

pub spec fn Packer.is_sized_for(self, geometry: Geometry) -> Bool {
  @output.size == geometry.block_size * geometry.cluster_blocks
}

pub fn Packer.new(geometry: Geometry) -> Packer {
  Packer { output: List.filled(geometry.cluster_size(), u8(0)) }
}

// Returns the shape and the payload of a packed cluster, or none if it wouldn't save a whole block.
pub fn Packer.pack(edit self, geometry: Geometry, bytes: [u8]) -> (Shape, List<u8>)? {
  require bytes.size <= geometry.cluster_size()
  proved require @is_sized_for(geometry)

  claim never panics except [to_size]
  claim @is_sized_for(geometry)
  claim if result is some((shape, _)) {
    shape.is_packed and shape.size == bytes.size and is_thrifty(shape, geometry.block_size)
  }

  claim if result is some((shape, payload)) {
    coder.is_packing_of(payload, bytes) and payload.size <= shape.block_count * geometry.block_size
  }

  claim @attempt_count == old @attempt_count + Int(bytes.size > geometry.block_size)
  claim blocks_needed(bytes, bytes.size > geometry.block_size, geometry) == match result {
    some((shape, _)) => Int(shape.block_count)
    none => bytes.size.ceil_div(geometry.block_size)
  }

  if bytes.size <= geometry.block_size { return none }
  @attempt_count = to_size(@attempt_count + 1)
  room = (blocks_for(geometry, bytes.size) - 1) * geometry.block_size
  size = try coder.pack(bytes, edit @output[..room])
  (packed_shape(geometry, bytes.size, size), @output[..size].list())
}

pub fn packed_shape(geometry: Geometry, size: Small, stored_size: Small) -> Shape {
  Shape { size, stored_size, block_count: blocks_for(geometry, stored_size), is_packed: true }
}

pub fn raw_shape(geometry: Geometry, size: Small) -> Shape {
  claim is_thrifty(result, geometry.block_size)

  Shape { size, stored_size: size, block_count: blocks_for(geometry, size), is_packed: false }
}

fn blocks_for(geometry: Geometry, size: Small) -> Small { size.ceil_div(geometry.block_size) }

// A packed cluster's blocks are too few for its raw bytes, so it saves at least one. A raw cluster
// has just the blocks that it needs.
pub spec fn is_thrifty(shape: Shape, block_size: Int) -> Bool {
  capacity = shape.block_count * block_size
  if shape.is_packed {
    capacity < shape.size
  } else {
    capacity - block_size < shape.size <= capacity
  }
}
