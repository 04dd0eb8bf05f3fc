import ../demo/samples

test "a cluster is packed exactly when that saves a whole block" {
  geometry = Geometry { block_size: 16, cluster_blocks: 4 }
  var packer = Packer.new(geometry), out = [u8(0); 100]
  for size in 0..=64 {
    for noise in 0..=size {
      bytes = samples.photo(noise) + List.filled(size - noise, u8(0))
      packed_size = coder.pack(bytes, edit out) else panic("there's plenty of room")
      blocks = (packed_size + 15) / 16
      expected: Int? = if blocks < (size + 15) / 16 { blocks } else { none }
      expect packer.pack(geometry, bytes).map(((shape, _)) => Int(shape.block_count)) == expected
    }
  }
}

test "no effort is spent on a single block, which can't get smaller" {
  var packer = Packer.new(Geometry {})
  expect packer.pack(Geometry {}, [0; 4096]) is none and packer.attempt_count == 0
  expect packer.pack(Geometry {}, [0; 4097]) is not none and packer.attempt_count == 1
}

test "a shape says how many bytes are stored" {
  var packer = Packer.new(Geometry {})
  (shape, payload) = packer.pack(Geometry {}, [0; 5000]) else panic("zeros pack")
  expect shape.stored_size == 7 and payload.size == 7
  expect raw_shape(Geometry {}, 5000).stored_size == 5000
}
