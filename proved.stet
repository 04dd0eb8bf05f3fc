// What a user of the package relies on, proved for calls that follow each other. These compare
// only what the calls return, so they don't rest on the spec functions that the other claims use.
// This file has no "pub module" line, so the package's users can't import it.
import ./packfs { Volume }

// Bytes that were written read back, even after a write to another file, whether or not that fits.
pub fn reads_back(edit volume: Volume, name: Str, offset: Size, bytes: [u8], later: Write) -> Bool {
  claim succeeds and result

  volume.write(name, offset, bytes) catch _ { return true }
  if later.name != name {
    volume.write(later.name, later.offset, later.bytes) catch _ {}
  }

  volume.read(name, offset, bytes.size) == bytes
}

pub data Write { name: Text, offset: Size, bytes: List<u8> }

// A write never harms a byte outside its range, in any file. If it fails, it harms none at all.
pub fn spares_the_rest(edit volume: Volume, write: Write, name: Str, at: Size) -> Bool {
  claim succeeds and result

  before = volume.read(name, at, 1) catch _ { return true }
  if before.is_empty() { return true }
  var is_replaced = write.name == name and write.offset <= at < write.offset + write.bytes.size
  volume.write(write.name, write.offset, write.bytes) catch _ { is_replaced = false }
  is_replaced or volume.read(name, at, 1) == before
}

// A new file shows nothing but zeros before its first write, whatever the volume held earlier.
pub fn shows_no_old_bytes(edit volume: Volume, name: Str, gap: Size, byte: u8) -> Bool {
  claim succeeds and result

  volume.create(name) catch _ { return true }
  volume.write(name, gap, [byte]) catch _ { return true }
  volume.read(name, 0, gap).all(found => found == 0)
}

// A squeeze succeeds however full the volume is, and harms no file's bytes or giving up.
pub fn squeeze_harms_nothing(edit volume: Volume, squeezed: Str, name: Str) -> Bool {
  claim succeeds and result

  if not volume.names().has(squeezed) { return true }
  bytes = volume.read_all(name) catch _ { return true }
  was_given_up = volume.has_given_up_on(name)
  free_before = volume.free_blocks()
  freed = volume.squeeze(squeezed)
  volume.free_blocks() == free_before + freed
    and volume.read_all(name) == bytes
    and volume.has_given_up_on(name) == was_given_up
}

// One squeeze wins back all that a squeeze can.
pub fn squeezes_once(edit volume: Volume, name: Str) -> Bool {
  claim succeeds and result

  _ = volume.squeeze(name) catch _ { return true }
  volume.squeeze(name) == 0
}

// What's saved opens on any volume that has room, with each file as it was, in as many blocks.
pub fn opens_again(edit volume: Volume, block_count: Size, name: Str) -> Bool {
  claim succeeds and result

  used = volume.block_count - volume.free_blocks()
  if block_count < used { return true }
  var opened = Volume.open(volume.save(), block_count)
  if opened.free_blocks() != block_count - used { return false }
  if not volume.names().has(name) { return not opened.names().has(name) }
  opened.read_all(name) == volume.read_all(name)
    and opened.used_blocks(name) == volume.used_blocks(name)
    and opened.has_given_up_on(name) == volume.has_given_up_on(name)
}

// Once a file is removed, the image is just what it was before that file was made.
pub fn leaves_no_trace(edit volume: Volume, write: Write) -> Bool {
  claim succeeds and result

  spec start = volume
  before = volume.save()
  volume.create(write.name) catch _ { return true }
  volume.write(write.name, write.offset, write.bytes) catch _ {}
  volume.remove(write.name)
  proof packfs.same_files_save_alike(start, volume)
  volume.save() == before
}

// Neither a read nor a refused write makes any difference to the image.
pub fn saves_nothing_refused(edit volume: Volume, name: Str, write: Write) -> Bool {
  claim result

  before = volume.save()
  _ = volume.read_all(name) catch _ {}
  volume.write(write.name, write.offset, write.bytes) catch _ { return volume.save() == before }
  true
}
