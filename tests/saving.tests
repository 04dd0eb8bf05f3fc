// What an image holds, and what it mustn't.
import ../packfs { Volume }
import ./forge { ForgedCluster, ForgedFile, Forgery }
import ./helpers { cluster, give, letters, noise, small }

test "an image is what FORMAT.md says" {
  var volume = Volume.new(7, small, give_up_after: 1)
  give(edit volume, "z", "z".repeat(30))
  give(edit volume, "photo", concat([noise(64), "!"]))
  volume.create("")
  photo = ForgedFile {
    name: "photo".bytes,
    size: 65,
    is_given_up: 1,
    clusters: [
      ForgedCluster { size: 64, block_count: 4, is_packed: 0, stored: noise(64) },
      ForgedCluster { size: 1, block_count: 1, is_packed: 0, stored: ['!'] },
    ],
  }

  packed = ForgedCluster { size: 30, block_count: 1, is_packed: 1, stored: [0x1f, 'z', 1, 0, 10] }
  files: List<ForgedFile> = [
    ForgedFile { name: [] },
    photo,
    ForgedFile { name: ['z'], size: 30, clusters: [packed] },
  ]
  expect volume.save() == Forgery { block_count: 7, give_up_after: 1, files }.image()
}

test "an image has nothing that was removed, overwritten or cut off" {
  var used = Volume.new(64), fresh = Volume.new(64)
  give(edit used, "old", noise(4 * cluster))
  used.remove("old")
  give(edit used, "notes", noise(5000))
  used.write("notes", 0, "hello")
  used.truncate("notes", 5)
  give(edit used, "log", letters(cluster))

  give(edit fresh, "log", letters(cluster))
  give(edit fresh, "notes", "hello")
  expect used.save() == fresh.save()
}

test "reads and refused writes make no difference to an image, and saving is no work" {
  var volume = Volume.new(1)
  give(edit volume, "log", letters(cluster))
  before = volume.save()
  expect volume.pack_count() == 1 and volume.unpack_count() == 0
  expect volume.read("log", 9, 1) == "a".bytes
  expect volume.write("log", 0, noise(9000)) fails :no_space("log")
  expect volume.save() == before
}
