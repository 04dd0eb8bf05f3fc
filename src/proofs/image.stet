// The lemmas for an image's round trip.
part of image

proof fn narrow_is_loaded(bytes: [u8], at: Int) {
  require 0 <= at, at + 4 <= bytes.size

  claim bytes[at..at + 4] == number_bytes(bytes.load_le32(at), 4)

  loads_32(bytes, at)
  little_endian_same(bytes[at..at + 4], number_bytes(bytes.load_le32(at), 4))
}

proof fn wide_is_loaded(bytes: [u8], at: Int) {
  require 0 <= at, at + 8 <= bytes.size

  claim bytes[at..at + 8] == number_bytes(bytes.load_le64(at), 8)

  loads_64(bytes, at)
  little_endian_same(bytes[at..at + 8], number_bytes(bytes.load_le64(at), 8))
}
