// A file system on a simulated volume, which compresses its files without their users noticing.
//
// Each file is divided into clusters of a fixed size, and each cluster is packed by itself, so a
// small read or an overwrite only involves the clusters that it touches.
//
//     var volume = Volume.new(256)
//     volume.create("notes")
//     volume.write("notes", 0, "Ready on Monday")
//     day = volume.read("notes", 9, 6)
//
// A volume can be saved as an image, and opened again on any number of blocks that holds its files.
//
//     opened = Volume.open(volume.save(), 64)

pub module

import ./src/coder
import ./src/limit { to_size }
import ./src/disk { Disk }
import ./src/file {
  File, SavedFile, Store, blocks_held, blocks_saved, clusters_touched, count_blocks, fits,
  overwritten, squeeze_tries,
}
import ./src/image
import ./src/reader
import ./src/space

part src/terms/packfs, src/proofs/packfs

pub type Geometry = disk.Geometry
pub type FailureLimit = file.FailureLimit
pub type Run = space.Run

// Each case has the name of the file.
pub type Problem = missing(Text) | exists(Text) | no_space(Text)

Problem is Shown {
  fn text(self) -> Text {
    match self {
      :missing(name) => "there's no file named {name}"
      :exists(name) => "there's already a file named {name}"
      :no_space(name) => "the volume has no room for this write to {name}"
    }
  }
}

// Why an image is refused. `too_few_blocks` has how many its files need.
pub type ImageProblem = damaged | too_few_blocks(Size)

ImageProblem is Shown {
  fn text(self) -> Text {
    match self {
      :damaged => "the image is damaged, or is of an unknown version"
      :too_few_blocks(needed) => "the image's files need {needed.with_noun("block", "blocks")}"
    }
  }
}

pub type Volume {
  files: Map<Text, File> = Map(),
  store: Store,
  pub readonly block_count: Size,
  give_up_after: FailureLimit,
}
  // Each file has its true length, and each packed cluster saves at least one whole block.
  claim every _, file in @files { file.is_sound(@store.disk.geometry) }

  // No block is in two clusters, or is both free and in a cluster.
  claim every _, file in @files { @store.disk.holds_all(file.clusters) }
  claim every name, file in @files {
    every other_name, other in @files { name == other_name or file.is_apart_from(other) }
  }

  claim every _, file in @files { file.standing.give_up_after == @give_up_after }

  // A file with fewer than `give_up_after` full clusters is never given up on.
  claim every _, file in @files { file.is_long_enough_if_given_up(@store.disk.geometry) }

  // Only a squeeze can take a file's last row of failures away and leave it given up on.
  claim every pub method except [squeeze] { @keeps_rows_of(old self) }

  // The cache is never stale, and the buffers can hold a cluster.
  claim @store.is_ready()

  // No block is lost.
  claim @store.disk.free_blocks() + @files.values().sum(file => blocks_held(file.clusters))
    == @block_count

  claim every pub method {
    @block_count == old @block_count
      and @give_up_after == old @give_up_after
      and @store.disk.geometry == old @store.disk.geometry
  }

  // The two counters count every packing and unpacking.
  claim every pub method {
    coder.pack.calls.size == @pack_count() - (old self).pack_count()
  }
  claim every pub method {
    coder.unpack.calls.size == @unpack_count() - (old self).unpack_count()
  }

// The bytes of a file, or none if there's no such file. The claims on the calls below say how each
// one changes them, and that reading returns them.
pub spec fn Volume.contents(self, name: Str) -> [u8]? {
  if @files.get(name) is some(file) { file.bytes } else { none }
}

// Makes an empty volume, whose blocks are all held in memory. It gives up on packing a file once
// `give_up_after` of that file's full clusters, side by side, have failed to save a block.
pub fn Volume.new(
  block_count: Size,
  geometry: Geometry = Geometry {},
  give_up_after: FailureLimit = 8,
) -> Volume {
  claim every name: Text { result.contents(name) is none }
  claim result.block_count == block_count and result.free_blocks() == block_count
  claim result.give_up_after == give_up_after and result.store.disk.geometry == geometry

  Volume { store: Store.new(block_count, geometry), block_count, give_up_after }
}

// Makes an empty file, which takes no blocks.
pub fn Volume.create(edit self, name: Str) fails Problem {
  claim never panics
  claim terminates
  claim if (old self).contents(name) is none {
    succeeds
      and @contents(name) == []
      and not @is_given_up(name)
      and @differs_only_in(name, old self)
  } else {
    fails :exists(_) and @is_unchanged_from(old self)
  }

  if @files.has(name) { fail :exists(name) }
  @files[name] = File.new(@give_up_after)
}

pub fn Volume.remove(edit self, name: Str) fails Problem {
  claim never panics except [to_size]
  claim terminates
  claim if (old @files).get(name) is some(before) {
    succeeds
      and @contents(name) is none
      and @differs_only_in(name, old self)
      and @free_blocks() == (old self).free_blocks() + blocks_held(before.clusters)
  } else {
    fails :missing(_) and @is_unchanged_from(old self)
  }

  file = @files.swap_remove(name) else fail :missing(name)
  file.discard(edit @store.disk)
  proof others_are_spared(old self, name, File.new(@give_up_after), @store.disk)
}

// Writes the bytes at `offset`, and lengthens the file if they go past its end. Any gap before them
// reads as zeros. If the result wouldn't fit on the volume, none of it is written.
pub fn Volume.write(edit self, name: Str, offset: Size, bytes: [u8]) fails Problem {
  // The promise: all of the bytes are written, or nothing changes.
  claim never panics except [to_size]
  claim terminates
  claim if fails { @is_unchanged_from(old self) }
  claim if (old self).contents(name) is none {
    fails :missing(_)
  } else {
    succeeds or fails :no_space(_)
  }

  claim if succeeds and (old self).contents(name) is some(before) {
    @contents(name) == overwritten(before, offset, bytes) and @differs_only_in(name, old self)
  }

  claim @unpack_count() <= (old self).unpack_count() + 2

  // The plan, in src/plan.stet, says whether it fits, how it's stored and what's tried.
  claim @obeys_plan(old self, name, offset, bytes, succeeds)

  // The rest overlap the plan on purpose. The code and the plan could share a mistake, so each of
  // these rules out one harm in other words. First, a write isn't refused while it would fit raw.
  claim if (old @files).get(name) is some(before) {
    succeeds or not before.has_raw_room(offset, bytes.size, old @store.disk)
  }

  // A file is judged by the clusters that it has.
  claim if succeeds and (old @files).get(name) is some(before) {
    plan = before.plan_for(offset, bytes, @store.disk.geometry)
    @is_given_up(name) == @files[name].stood_given_up_at(plan.end, plan)
  }

  // Changing part of a cluster that had already failed never gives the file up.
  claim if (old @files).get(name) is some(before)
      and before.is_small_edit_of_failures(offset, bytes.size, @store.disk.geometry) {
    before.standing.is_given_up or not @is_given_up(name)
  }

  // No effort is wasted on a file that's given up on, and no space on one that has resumed.
  claim if succeeds and (old @files).get(name) is some(before) {
    plan = before.plan_for(offset, bytes, @store.disk.geometry)
    @pack_count() - (old self).pack_count() <= @files[name].tries_allowed(plan.end, plan)
      and @files[name].missed_no_saving(plan)
  }

  // A write that only reaches skipped clusters tries none. Unlike the claim above, this one covers
  // a write that's refused.
  claim if (old @files).get(name) is some(before)
      and before.skips_from(offset, @store.disk.geometry)
      and before.plan_for(offset, bytes, @store.disk.geometry).ends_no_sample() {
    @pack_count() == (old self).pack_count()
  }

  edit file = @files.get(name) else fail :missing(name)
  file.write(edit @store, offset, bytes) catch _ { fail :no_space(name) }
  proof others_are_spared(old self, name, file, @store.disk)
}

pub fn Volume.append(edit self, name: Str, bytes: [u8]) fails Problem {
  claim never panics except [to_size]
  claim terminates
  claim if fails { @is_unchanged_from(old self) }
  claim if (old self).contents(name) is none {
    fails :missing(_)
  } else {
    succeeds or fails :no_space(_)
  }

  claim if succeeds and (old self).contents(name) is some(before) {
    @contents(name) == before + bytes and @differs_only_in(name, old self)
  }

  claim if (old self).contents(name) is some(before) {
    @obeys_plan(old self, name, before.size, bytes, succeeds)
  }

  claim @unpack_count() <= (old self).unpack_count() + 2

  @write(name, @size(name), bytes)
}

// Keeps at most the file's first `size` bytes. This works even on a full volume. A file that it
// shortens is no longer given up on, unless `give_up_after` full raw clusters are left in a row.
pub fn Volume.truncate(edit self, name: Str, size: Size) fails Problem {
  claim never panics except [to_size]
  claim terminates
  claim if (old self).contents(name) is some(before) {
    succeeds
      and @contents(name) == before[..min(size, before.size)]
      and @differs_only_in(name, old self)
  } else {
    fails :missing(_) and @is_unchanged_from(old self)
  }

  claim @free_blocks() >= (old self).free_blocks()
  claim if (old @files).get(name) is some(before) {
    @files[name].is_cut_from(before, @store.disk.geometry)
  }

  claim @unpack_count() <= (old self).unpack_count() + 1

  // It tries to pack at most one cluster, and none where a write would try none.
  claim @pack_count() <= (old self).pack_count() + 1
  claim if (old @files).get(name) is some(before)
      and before.skips_from(size, @store.disk.geometry) {
    @pack_count() == (old self).pack_count()
  }

  claim if (old @files).get(name) is some(before) {
    @files[name].is_judged_after_cut(before, @store.disk.geometry)
  }

  edit file = @files.get(name) else fail :missing(name)
  file.truncate(edit @store, size)
  proof others_are_spared(old self, name, file, @store.disk)
}

// Tries to pack each of the file's raw clusters, and returns how many blocks that frees. This works
// even on a full volume. It skips none in a file that's given up on, and doesn't end the giving up.
pub fn Volume.squeeze(edit self, name: Str) -> Size fails Problem {
  claim never panics except [to_size]
  claim terminates
  claim if (old self).contents(name) is some(before) {
    succeeds and @contents(name) == before and @differs_only_in(name, old self)
  } else {
    fails :missing(_) and @is_unchanged_from(old self) and @pack_count() == (old self).pack_count()
  }

  // The file gives up just the blocks that it says, and they're all free.
  claim if succeeds and (old @files).get(name) is some(before) {
    blocks_held(@files[name].clusters) == blocks_held(before.clusters) - result
      and @free_blocks() == (old self).free_blocks() + result
  }

  claim if (old @files).get(name) is some(before) {
    @files[name].is_squeezed_from(before, @store.disk.geometry)
      and @pack_count() - (old self).pack_count()
        == squeeze_tries(before.clusters, @store.disk.geometry)
  }

  claim @is_given_up(name) == (old self).is_given_up(name)
  claim @unpack_count() == (old self).unpack_count()

  free_before = @free_blocks()
  edit file = @files.get(name) else fail :missing(name)
  file.squeeze(edit @store)
  proof others_are_spared(old self, name, file, @store.disk)
  @free_blocks() - free_before
}

// Reads from `offset` into the start of `buffer`, and returns how many bytes it read. That's fewer
// than the buffer holds only at the end of the file, and then the rest of it is left alone.
pub fn Volume.read_into(edit self, name: Str, offset: Size, edit buffer: [u8]) -> Size
    fails Problem {
  claim never panics except [to_size]
  claim terminates
  claim if @files.has(name) { succeeds } else { fails :missing(_) }
  claim @is_unchanged_from(old self)
  claim if @contents(name) is some(bytes) {
    succeeds
      and buffer[..result] == part_of(bytes, offset, buffer.size)
      and buffer[result..] == (old buffer)[result..]
  } else {
    buffer == old buffer
  }

  claim @unpack_count() - (old self).unpack_count()
    <= if succeeds { clusters_touched(offset, result, @store.disk.geometry) } else { 0 }

  // It unpacks no cluster outside the range, and packs none.
  claim before reader.unpack(_, cluster) {
    (old self).touches(name, offset, old buffer.size, cluster)
  }

  claim never uses coder.unpack except [reader.unpack]
  claim coder.pack never called

  file = @files.get(name) else fail :missing(name)
  if offset >= file.size { return 0 }
  count = min(buffer.size, file.size - offset)
  file.read(@store.disk, edit @store.reader, offset, edit buffer[..count])
  count
}

// Returns `count` bytes from `offset` on, or fewer if the file ends first.
pub fn Volume.read(edit self, name: Str, offset: Size, count: Size) -> List<u8> fails Problem {
  claim never panics except [to_size]
  claim terminates
  claim if @files.has(name) { succeeds } else { fails :missing(_) }
  claim @is_unchanged_from(old self)
  claim if @contents(name) is some(bytes) { succeeds and result == part_of(bytes, offset, count) }

  claim @unpack_count() - (old self).unpack_count()
    <= if succeeds { clusters_touched(offset, result.size, @store.disk.geometry) } else { 0 }

  // It unpacks no cluster outside the range, and packs none.
  claim before reader.unpack(_, cluster) { (old self).touches(name, offset, count, cluster) }
  claim never uses coder.unpack except [reader.unpack]
  claim coder.pack never called

  size = @size(name)
  if offset >= size { return [] }
  var bytes = List.filled(min(count, size - offset), u8(0))
  _ = @read_into(name, offset, edit bytes)
  bytes
}

pub fn Volume.read_all(edit self, name: Str) -> List<u8> fails Problem {
  claim never panics except [to_size]
  claim terminates
  claim @is_unchanged_from(old self)
  claim if @contents(name) is some(bytes) {
    succeeds and result == bytes
  } else {
    fails :missing(_)
  }

  claim @unpack_count() - (old self).unpack_count()
    <= if succeeds { clusters_touched(0, result.size, @store.disk.geometry) } else { 0 }
  claim coder.pack never called

  @read(name, 0, @size(name))
}

// Returns the names of the files, sorted.
pub fn Volume.names(self) -> List<Text> {
  claim every name: Text { result.has(name) == (@contents(name) is not none) }

  @files.keys().sorted()
}

// Returns a file's true length in bytes.
pub fn Volume.size(self, name: Str) -> Size fails Problem {
  claim if @contents(name) is some(bytes) {
    succeeds and result == bytes.size
  } else {
    fails :missing(_)
  }

  @file(name).size
}

pub fn Volume.used_blocks(self, name: Str) -> Size fails Problem {
  claim if @files.has(name) { succeeds } else { fails :missing(_) }
  claim if succeeds { result == blocks_held(@files[name].clusters) }

  count_blocks(@file(name).clusters)
}

pub fn Volume.free_blocks(self) -> Size { @store.disk.free_blocks() }

// Whether the file has failed to pack so often that its later clusters are stored raw, untried.
// Every eighth one is still tried when its last byte is written, and ends this if it packs.
pub fn Volume.has_given_up_on(self, name: Str) -> Bool fails Problem {
  claim if @files.has(name) { succeeds } else { fails :missing(_) }
  claim if succeeds { result == @is_given_up(name) }

  @file(name).standing.is_given_up
}

// Where and how a cluster is stored. Its size is how many of the file's bytes it holds.
pub data ClusterInfo { size: Size, is_packed: Bool, block_count: Size, runs: List<Run> }

pub fn Volume.clusters(self, name: Str) -> List<ClusterInfo> fails Problem {
  claim if @files.has(name) { succeeds } else { fails :missing(_) }
  claim if succeeds {
    result.size == @files[name].clusters.size
      and every i, info in result { info.describes(@files[name].clusters[i]) }
  }

  @file(name).clusters.map(cluster => {
    disk.Shape { size, block_count, is_packed, .. } = cluster.shape
    ClusterInfo { size, is_packed, block_count, runs: cluster.runs }
  })
}

// How many times the volume has tried to pack a cluster, whether or not that saved anything.
pub fn Volume.pack_count(self) -> Size { @store.packer.attempt_count }

// How many times the volume has unpacked all or part of a cluster, for a read or a write.
pub fn Volume.unpack_count(self) -> Size { @store.reader.unpack_count }

// Returns an image of the volume, for `Volume.open`. It has the files as they are now, and nothing
// that was removed, overwritten or cut off. FORMAT.md gives its format.
pub fn Volume.save(self) -> List<u8> {
  claim never panics
  claim terminates
  claim @saved().is_in(result)
    and @has_files_of(@saved())
    and image.blocks_of(@saved().files) == @block_count - @free_blocks()

  claim coder.pack never called
  claim coder.unpack never called

  proof volume_saves_soundly(self)
  image.encode(@header(), @files, @store.disk)
}

fn Volume.header(self) -> image.Header {
  image.Header {
    geometry: @store.disk.geometry,
    block_count: @block_count,
    give_up_after: @give_up_after,
  }
}

// Makes a volume of `block_count` blocks with an image's files, laid out from block 0 in the order
// of their names. The blocks are of the image's size, so `inspect` one that you don't trust before
// you choose how many to have.
pub fn Volume.open(bytes: [u8], block_count: Size) -> Volume fails ImageProblem {
  claim never panics except [to_size, Disk.new]
  claim terminates
  claim fails :damaged or any was: image.Saved { was.is_in(bytes) }
  claim every was: image.Saved {
    if was.is_in(bytes) {
      needed = image.blocks_of(was.files)
      if needed <= block_count {
        succeeds and result.is_opened_from(was, block_count)
      } else {
        fails :too_few_blocks(count) and count == needed
      }
    }
  }

  claim coder.pack never called
  claim coder.unpack never called

  (saved, needed_blocks) = image.decode(bytes) catch _ { fail :damaged }
  if needed_blocks > block_count { fail :too_few_blocks(needed_blocks) }
  var store = Store.new(block_count, saved.header.geometry)
  files = restore_files(saved, edit store.disk)
  Volume { files, store, block_count, give_up_after: saved.header.give_up_after }
}

fn restore_files(saved: image.Saved, edit disk: Disk) -> Map<Text, File> {
  proved require saved.has_sound_files() and disk.geometry == saved.header.geometry
  proved require image.blocks_of(saved.files) <= disk.free_blocks()

  claim never panics except [to_size]
  claim are_restored(result, saved.files, saved.header) and lie_apart_on(disk, result)
  claim disk.free_blocks() + image.blocks_of(saved.files) == (old disk).free_blocks()
  claim result.values().sum(file => blocks_held(file.clusters)) == image.blocks_of(saved.files)

  var files = Map<Text, File>()
  for i, file in saved.files {
    invariant are_restored(files, saved.files[..i], saved.header) and lie_apart_on(disk, files)
    invariant disk.free_blocks() + image.blocks_of(saved.files[..i]) == (old disk).free_blocks()

    files[file.name] = File.restore(file, edit disk, saved.header.give_up_after)
  }

  files
}

// An image's geometry, the blocks that its volume had, and the blocks that its files need.
pub data ImageInfo { geometry: Geometry, block_count: Size, needed_blocks: Size }

// Describes an image without making a volume. It checks all of it, just as `Volume.open` does.
pub fn inspect(bytes: [u8]) -> ImageInfo fails ImageProblem {
  claim never panics
  claim terminates
  claim fails :damaged or any was: image.Saved { was.is_in(bytes) }
  claim every was: image.Saved {
    if was.is_in(bytes) {
      succeeds
        and result.geometry == was.header.geometry
        and result.block_count == was.header.block_count
        and result.needed_blocks == image.blocks_of(was.files)
    }
  }

  (saved, needed_blocks) = image.decode(bytes) catch _ { fail :damaged }
  ImageInfo {
    geometry: saved.header.geometry,
    block_count: saved.header.block_count,
    needed_blocks,
  }
}

fn Volume.file(self, name: Str) -> read File fails Problem {
  @files.get(name) else fail :missing(name)
}
