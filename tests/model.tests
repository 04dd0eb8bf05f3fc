// Runs random calls on a small volume that's often full, and compares it with plain files.
import random
import ../packfs { Geometry }
import ./forge { sealed }
import ./world { World, names, opens_soundly, run, run_with_images }

type BlockSize = Int where 1 <= it <= 24
type ClusterBlocks = Int where 1 <= it <= 8
type Limit = Int where 1 <= it <= 4
type LongLimit = Int where 1 <= it <= 10

test "a volume of any geometry agrees with plain lists of bytes" (
  block_size: BlockSize,
  cluster_blocks: ClusterBlocks,
  give_up_after: Limit,
  seed: u64,
) {
  _ = run(World.new(Geometry { block_size, cluster_blocks }, 40, give_up_after), seed, 150)
}

test "it still agrees after a long life, much of it full" {
  world = World.new(Geometry { block_size: 16, cluster_blocks: 4 }, 40, 3)
  expect run(world, 1, 5000).refusal_count > 100
}

test "it agrees when a write can cover several samples" (
  block_size: BlockSize,
  cluster_blocks: ClusterBlocks,
  give_up_after: LongLimit,
  seed: u64,
) {
  world = World.new(Geometry { block_size, cluster_blocks }, 80 * cluster_blocks, give_up_after)
  _ = run(world, seed, 40, span: 30)
}

test "it agrees when files are given up on and resume many times" {
  (give_up_after, span, block_count) = each((1, 3, 50), (2, 10, 120), (9, 30, 300))
  geometry = Geometry { block_size: 8, cluster_blocks: 3 }
  world = run(World.new(geometry, block_count, give_up_after), 1, 3000, span)
  expect world.resume_count > 20 and world.refusal_count > 20
}

// A count takes its widest form from 270 literals or a match of 274 bytes.
test "it agrees when clusters are long enough for the coder's widest counts" (seed: u64) {
  _ = run(World.new(Geometry { block_size: 100, cluster_blocks: 12 }, 60, 2), seed, 60)
}

test "it agrees when clusters are as long as they can be" {
  set_time_limit(120s)
  geometry = each(Geometry {}, Geometry { block_size: 64, cluster_blocks: 1024 })
  world = World.new(geometry, 6 * geometry.cluster_blocks, 2)
  expect run(world, 1, 250).refusal_count > 5
}

test "it agrees when it's saved and opened, and its image shows only its present bytes" (
  block_size: BlockSize,
  cluster_blocks: ClusterBlocks,
  give_up_after: Limit,
  is_long: Bool,
  seed: u64,
) {
  (block_count, span) = if is_long { (40 * cluster_blocks, 15) } else { (40, 3) }
  world = World.new(Geometry { block_size, cluster_blocks }, block_count, give_up_after)
  _ = run_with_images(world, seed, 60, span)
}

test "images agree when clusters are as long as they can be" {
  set_time_limit(120s)
  geometry = each(Geometry {}, Geometry { block_size: 64, cluster_blocks: 1024 })
  _ = run_with_images(World.new(geometry, 6 * geometry.cluster_blocks, 2), 1, 60)
}

test "images agree when a file is cut again and again, often where it packs worse" {
  block_size = each(1, 2, 5)
  var world = World.new(Geometry { block_size, cluster_blocks: 60 }, 2000, 2)
  var rng = random.new(1), worse_count = 0
  world.write("a", none, rng.bytes(900).map(byte => byte % 2))
  while world.model["a"].bytes.size >= 3 {
    world.truncate("a", world.model["a"].bytes.size - 1 - rng.below(3))
    world.reopened().check()
    if world.plain_image() is none { worse_count += 1 }
  }

  expect worse_count > 20
}

test "it agrees when a file is cut anywhere, with bytes that often pack worse once they're cut" (
  block_size: BlockSize,
  seed: u64,
) {
  var world = World.new(Geometry { block_size, cluster_blocks: 1000 / block_size }, 2000, 2)
  var rng = random.new(seed), bytes = rng.bytes(1 + rng.below(300))
  for _ in 0..=rng.below(3) {
    start = rng.below(bytes.size)
    bytes += concat([bytes[start..].first_items(4 + rng.below(30)), rng.bytes(rng.below(3))])
  }

  world.write("a", none, bytes)
  for size in max(bytes.size - 60, 1)..bytes.size {
    var cut = copy world
    cut.truncate("a", size)
    cut.reopened().check()
  }
}

test "images agree when files are squeezed again and again, and often lose their rows" {
  (give_up_after, span) = each((1, 3), (2, 4), (3, 6))
  var world = World.new(Geometry { block_size: 8, cluster_blocks: 3 }, 80, give_up_after)
  var rng = random.new(1), lost_count = 0
  for _ in 0..5000 {
    world.step(edit rng, span)
    world.squeeze(names[rng.below(names.size)])
    world = world.reopened()
    world.check()
    if world.has_lost_a_row() { lost_count += 1 }
  }

  expect lost_count > 50
}

test "an image with forged bytes is refused, or gives a volume that agrees from then on" {
  set_time_limit(120s)
  seed = u64(each(1..=4))
  world = World.new(Geometry { block_size: 8, cluster_blocks: 5 }, 40, 2)
  image = run_with_images(world, seed, 30).volume.save()
  var rng = random.new(seed), open_count = 0
  for _ in 0..1000 {
    var forged = copy image[..image.size - 4]
    for _ in 0..=rng.below(2) {
      at = rng.below(forged.size)
      forged[at] = forged[at] +% [1, 255, u8(rng.below(256))][rng.below(3)]
    }

    if opens_soundly(sealed(forged), rng.next()) { open_count += 1 }
  }

  expect 100 < open_count < 900
}
