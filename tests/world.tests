// The machinery of model.tests. A world is a volume with a plain file beside each of its own. It
// makes each call on both, and expects them to agree.
import random
import ../packfs { Geometry, Run, Volume, inspect }
import ../src/image { decode }
import ./forge { Forgery }
import ./plain { PlainCluster, PlainFile, Rules }

pub const names = ["a", "b", "c"]

pub data World {
  rules: Rules,
  volume: Volume,
  model: Map<Text, PlainFile> = Map(),
  refusal_count: Size = 0,

  // How many writes have ended a giving up.
  resume_count: Size = 0,
}

pub fn World.new(geometry: Geometry, block_count: Size, give_up_after: Size) -> World {
  cluster_size = geometry.block_size * geometry.cluster_blocks
  var world = World {
    rules: Rules { block_size: geometry.block_size, cluster_size, give_up_after },
    volume: Volume.new(block_count, geometry, give_up_after),
  }

  for name in names { world.create(name) }
  world
}

// Takes a volume's files as they are, so that later calls can be compared.
fn World.of(take volume: Volume, rules: Rules) -> World {
  var model = Map<Text, PlainFile>()
  for name in volume.names() {
    model[name] = PlainFile {
      bytes: volume.read_all(name),
      clusters: volume.clusters(name).map(plain_cluster),
      is_given_up: volume.has_given_up_on(name),
    }
  }

  World { rules, volume, model }
}

fn World.create(edit self, name: Str) {
  @volume.create(name)
  @model[name] = PlainFile {}
}

fn World.remove(edit self, name: Str) {
  @volume.remove(name)
  @model.swap_remove(name)
}

pub fn World.truncate(edit self, name: Str, size: Size) {
  before = @volume.pack_count()
  tries = @model[name].truncate(@rules, size, @stored_bytes(name, size / @rules.cluster_size))
  @volume.truncate(name, size)
  expect @volume.pack_count() == before + tries
}

// What a cluster has in its blocks, or nothing if it's past the end of the file.
fn World.stored_bytes(self, name: Str, index: Size) -> List<u8> {
  image = @volume.save()
  (saved, _) = decode(image)
  file = saved.files.first_where(found => found.name == name) else panic("the file is saved")
  if file.clusters.get(index) is some(cluster) { cluster.stored.list() } else { [] }
}

pub fn World.squeeze(edit self, name: Str) {
  before = copy @volume
  tries = @model[name].squeeze(@rules)
  expect @volume.squeeze(name) == before.used_blocks(name) - @model[name].used_blocks()
  expect @volume.pack_count() == before.pack_count() + tries
  expect @volume.unpack_count() == before.unpack_count()

  // Only a cluster that's newly packed may move.
  for other in names {
    clusters = @volume.clusters(other)
    for index, was in before.clusters(other) {
      is_newly_packed = other == name and clusters[index].is_packed and not was.is_packed
      expect is_newly_packed or clusters[index] == was
    }
  }
}

// With no offset, this appends.
pub fn World.write(edit self, name: Str, offset: Size?, bytes: [u8]) {
  var trial = @model[name]
  tries = trial.write(@rules, offset else trial.bytes.size, bytes)
  others = names.sum(other => if other == name { 0 } else { @model[other].used_blocks() })
  before = @volume.pack_count()
  if others + trial.used_blocks() > @volume.block_count {
    expect write_or_append(edit @volume, name, offset, bytes) fails :no_space(_)
    expect @volume.pack_count() <= before + tries
    @refusal_count += 1
    return
  }

  write_or_append(edit @volume, name, offset, bytes)
  expect @volume.pack_count() == before + tries
  if @model[name].is_given_up and not trial.is_given_up { @resume_count += 1 }
  @model[name] = trial
}

fn write_or_append(edit volume: Volume, name: Str, offset: Size?, bytes: [u8]) {
  if offset is some(at) { volume.write(name, at, bytes) } else { volume.append(name, bytes) }
}

// Calls `read_into` if there's a filler for its buffer, and otherwise `read`.
fn World.read(edit self, name: Str, offset: Size, count: Size, filler: u8?) {
  file = @model[name]
  var expected = List<u8>(), touched = Set<Int>()
  for at in offset..offset + count {
    expected.push(file.bytes.get(at) else break)
    touched.add(at / @rules.cluster_size)
  }

  before = @volume.unpack_count()
  if filler is some(byte) {
    var buffer = List.filled(count, byte)
    expect @volume.read_into(name, offset, edit buffer) == expected.size
    expect buffer == expected + List.filled(count - expected.size, byte)
  } else {
    expect @volume.read(name, offset, count) == expected
  }

  expect @volume.unpack_count() - before <= touched.count(index => file.clusters[index].is_packed)
}

pub fn World.check(self) {
  // Reading from a copy leaves the real volume's cache as the calls left it.
  var volume = copy @volume, owned = Set<Int>()
  for name, file in @model {
    bytes = file.bytes
    expect volume.size(name) == bytes.size and volume.read_all(name) == bytes
    expect volume.has_given_up_on(name) == file.is_given_up
    expect volume.used_blocks(name) == file.used_blocks()
    clusters = volume.clusters(name)
    expect file.clusters == clusters.map(plain_cluster)
    expect clusters.map(info => Int(info.size))
      == bytes.chunks(@rules.cluster_size).map(part => Int(part.size))
    for info in clusters {
      raw_count = info.size.ceil_div(@rules.block_size)
      held = info.runs.sum(run => Int(run.count))
      expect if info.is_packed { held < raw_count } else { held == raw_count }
      for run in info.runs {
        for block in run.start..run.start + run.count {
          expect block < volume.block_count and owned.add(block)
        }
      }
    }
  }

  expect owned.size + volume.free_blocks() == volume.block_count
}

fn plain_cluster(info: packfs.ClusterInfo) -> PlainCluster {
  PlainCluster { size: info.size, block_count: info.block_count, is_packed: info.is_packed }
}

// Saves the volume, and returns the same world with that image opened in its place.
pub fn World.reopened(self) -> World {
  image = @volume.save()
  if @plain_image() is some(expected) { expect image == expected }
  needed = names.sum(name => @model[name].used_blocks())
  expect inspect(image).needed_blocks == needed and Volume.open(image, needed).free_blocks() == 0
  if needed > 0 {
    expect Volume.open(image, needed - 1) fails :too_few_blocks(_)
  }

  volume = Volume.open(image, @volume.block_count)
  expect volume.pack_count() == 0 and volume.unpack_count() == 0 and volume.save() == image
  var start = 0
  for info in names.flat_map(name => volume.clusters(name)) {
    expect info.runs == [Run { start, count: info.block_count }]
    start += info.block_count
  }

  World { ..self, volume }
}

// The image that the plain files should have, whatever their past, if they can tell.
pub fn World.plain_image(self) -> List<u8>? {
  files = names.filter_map(name => @model[name].saved(@rules, name))
  if files.size < names.size { return none }
  Forgery {
    version: if @has_lost_a_row() { 2 } else { 1 },
    block_size: u32(@rules.block_size),
    cluster_blocks: u32(@rules.cluster_size / @rules.block_size),
    block_count: u64(@volume.block_count),
    give_up_after: u64(@rules.give_up_after),
    files,
  }.image()
}

// Whether a file is given up on without a row of failures.
pub fn World.has_lost_a_row(self) -> Bool {
  @model.any((_, file) => file.is_given_up and not file.has_row(@rules))
}

// A call covers up to `span` clusters, and leaves a gap of up to half as many.
pub fn World.step(edit self, edit rng: random.Rng, span: Size) {
  name = names[rng.below(names.size)]
  size = @model[name].bytes.size
  offset = rng.below(size + @rules.cluster_size * span / 2)
  count = rng.below(if rng.chance(0.5) { @rules.block_size } else { span * @rules.cluster_size })
  match rng.below(21) {
    0 => {
      @remove(name)
      @create(name)
    }
    1..=2 => @truncate(name, offset)
    3..=5 => @read(name, offset, count, none)
    6..=8 => @read(name, offset, count, u8(rng.below(256)))
    9 => @write(name, size, some_bytes(count, edit rng))
    10..=11 => @write(name, none, some_bytes(count, edit rng))
    12 => @squeeze(name)
    else => @write(name, offset, some_bytes(count, edit rng))
  }
}

// Returns noise, a short pattern that repeats, or the one followed by the other.
fn some_bytes(count: Size, edit rng: random.Rng) -> List<u8> {
  var bytes = rng.bytes(count)
  period = 1 + rng.below(6)
  noise_size = [0, count, rng.below(count + 1)][rng.below(3)]
  for at in max(noise_size, period)..count { bytes[at] = bytes[at - period] }
  bytes
}

pub fn run(take world: World, seed: u64, step_count: Size, span: Size = 3) -> World {
  var rng = random.new(seed)
  for _ in 0..step_count {
    world.step(edit rng, span)
    world.check()
  }

  for name in names { world.remove(name) }
  expect world.volume.free_blocks() == world.volume.block_count
  world
}

// Saves after every step, and now and then carries on with the volume that was opened.
pub fn run_with_images(take world: World, seed: u64, step_count: Size, span: Size = 3) -> World {
  var rng = random.new(seed)
  for _ in 0..step_count {
    world.step(edit rng, span)
    reopened = world.reopened()
    reopened.check()
    if rng.below(10) == 0 { world = reopened }
  }

  world
}

// Returns whether the image opens. If so, its volume has to behave like any other.
pub fn opens_soundly(image: [u8], seed: u64) -> Bool {
  info = inspect(image) catch _ {
    expect Volume.open(image, 60) fails :damaged
    return false
  }

  rules = Rules {
    block_size: info.geometry.block_size,
    cluster_size: info.geometry.block_size * info.geometry.cluster_blocks,
    give_up_after: Size.of(image.load_le64(32)) else (1 << 56),  // No row is as long as either.
  }

  var world = World.of(Volume.open(image, 60), rules)
  world.check()
  expect world.volume.save()[32..image.size - 4] == image[32..image.size - 4]

  for name in world.volume.names() {
    if not names.has(name) { world.remove(name) }
  }

  for name in names {
    if not world.model.has(name) { world.create(name) }
  }

  _ = run(world, seed, 10)
  true
}
