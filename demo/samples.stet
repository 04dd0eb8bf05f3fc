// Made-up files of the three kinds that customers bring. The same seed gives the same bytes.
import random

const vocabulary = """
  the a to and of your my is will be on at for with we you it that have not from phone screen
  battery repair ready tomorrow today morning evening please call thanks sorry late meeting dinner
  train station ticket school doctor birthday weekend holiday photos message address parcel arrived
  remember bring keys charger shop closes o'clock Monday Friday Saturday love see soon home work
  """

// Messages made of everyday words.
pub fn text(size: Size, seed: u64 = 1) -> List<u8> {
  words = vocabulary.words().list()
  var rng = random.new(seed), bytes = List<u8>()
  while bytes.size < size {
    // The earlier words are the commoner ones.
    bytes.extend(words[rng.below(1 + rng.below(words.size))])
    bytes.extend(if rng.below(9) == 0 { ".\n" } else { " " })
  }

  bytes.truncate(size)
  bytes
}

// Rows of 64 bytes, each with an id, a random number and a status that's padded with zeros.
pub fn database(size: Size, seed: u64 = 1) -> List<u8> {
  statuses = ["incoming call", "outgoing call", "missed call", "voicemail"]
  var rng = random.new(seed), bytes = List<u8>()
  for id in 0..size.ceil_div(64) {
    bytes.put_le64(u64(id))
    bytes.put_le64(rng.next())
    bytes.extend(statuses[rng.below(statuses.size)])
    bytes.grow_to((id + 1) * 64, 0)
  }

  bytes.truncate(size)
  bytes
}

// A photograph is compressed already, so to a coder it looks like noise.
pub fn photo(size: Size, seed: u64 = 1) -> List<u8> {
  var rng = random.new(seed)
  rng.bytes(size)
}
