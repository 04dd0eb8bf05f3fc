// Runs random calls on a tiny volume that's often full, and compares it with plain lists of bytes.
import random
import ../packfs { Geometry, Volume }

const names = ["a", "b", "c"]
const block_count = 40

type World {
  block_size: Size,
  cluster_size: Size,
  volume: Volume,
  model: Map<Text, List<u8>> = Map(),

  // This has the same files and never fills up, so it shows how many blocks a write would need.
  roomy: Volume,
  refusal_count: Size = 0,
}

fn World.new(geometry: Geometry) -> World {
  var world = World {
    block_size: geometry.block_size,
    cluster_size: geometry.block_size * geometry.cluster_blocks,
    volume: Volume.new(block_count, geometry, 3),
    roomy: Volume.new(4 * block_count, geometry, 3),
  }

  for name in names { world.create(name) }
  world
}

fn World.create(edit self, name: Str) {
  @volume.create(name)
  @roomy.create(name)
  @model[name] = []
}

fn World.remove(edit self, name: Str) {
  @volume.remove(name)
  @roomy.remove(name)
  @model.swap_remove(name)
}

fn World.truncate(edit self, name: Str, size: Size) {
  @volume.truncate(name, size)
  @roomy.truncate(name, size)
  @model[name].truncate(size)
}

fn World.write(edit self, name: Str, offset: Size, bytes: [u8]) {
  var trial = @roomy
  trial.write(name, offset, bytes)
  if names.sum(other => Int(trial.used_blocks(other))) > block_count {
    expect @volume.write(name, offset, bytes) fails :no_space(_)
    @refusal_count += 1
    return
  }

  @roomy = trial
  @volume.write(name, offset, bytes)
  edit plain = @model[name]
  for i, byte in bytes {
    plain.grow_to(offset + i + 1, 0)
    plain[offset + i] = byte
  }
}

fn World.read(edit self, name: Str, offset: Size, count: Size) {
  var expected = List<u8>(), touched = Set<Int>()
  for at in offset..offset + count {
    expected.push(@model[name].get(at) else break)
    touched.add(at / @cluster_size)
  }

  clusters = @volume.clusters(name)
  before = @volume.unpack_count()
  expect @volume.read(name, offset, count) == expected
  expect @volume.unpack_count() - before <= touched.count(index => clusters[index].is_packed)
}

fn World.check(self) {
  // Reading from a copy leaves the real volume's cache as the calls left it.
  var volume = copy @volume, owned = Set<Int>()
  for name, bytes in @model {
    expect volume.size(name) == bytes.size and volume.read_all(name) == bytes
    clusters = volume.clusters(name)
    expect clusters.map(info => Int(info.size))
      == bytes.chunks(@cluster_size).map(part => Int(part.size))
    for info in clusters {
      raw_count = info.size.ceil_div(@block_size)
      held = info.runs.sum(run => Int(run.count))
      expect if info.is_packed { held < raw_count } else { held == raw_count }
      for run in info.runs {
        for block in run.start..run.start + run.count {
          expect block < block_count and owned.add(block)
        }
      }
    }
  }

  expect owned.size + volume.free_blocks() == block_count
}

fn World.step(edit self, edit rng: random.Rng) {
  name = names[rng.below(names.size)]
  size = @model[name].size
  offset = rng.below(size + @cluster_size * 3 / 2)
  count = rng.below(if rng.chance(0.5) { @block_size } else { 3 * @cluster_size })
  match rng.below(20) {
    0 => {
      @remove(name)
      @create(name)
    }
    1..=2 => @truncate(name, offset)
    3..=8 => @read(name, offset, count)
    9..=11 => @write(name, size, some_bytes(count, edit rng))
    else => @write(name, offset, some_bytes(count, edit rng))
  }
}

// Returns noise, a short pattern that repeats, or the one followed by the other.
fn some_bytes(count: Size, edit rng: random.Rng) -> List<u8> {
  var bytes = rng.bytes(count)
  period = 1 + rng.below(6)
  noise_size = [0, count, rng.below(count + 1)][rng.below(3)]
  for at in max(noise_size, period)..count { bytes[at] = bytes[at - period] }
  bytes
}

fn run(geometry: Geometry, seed: u64, step_count: Size) -> World {
  var world = World.new(geometry), rng = random.new(seed)
  for _ in 0..step_count {
    world.step(edit rng)
    world.check()
  }

  for name in names { world.remove(name) }
  expect world.volume.free_blocks() == block_count
  world
}

type BlockSize = Int where 1 <= it <= 24
type ClusterBlocks = Int where 1 <= it <= 8

test "a volume of any geometry agrees with plain lists of bytes" (
  block_size: BlockSize,
  cluster_blocks: ClusterBlocks,
  seed: u64,
) {
  _ = run(Geometry { block_size, cluster_blocks }, seed, 150)
}

test "it still agrees after a long life, much of it full" {
  expect run(Geometry { block_size: 16, cluster_blocks: 4 }, 1, 5000).refusal_count > 100
}
