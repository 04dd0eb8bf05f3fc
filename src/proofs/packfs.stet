// The lemmas for a volume's claims.
part of packfs

// After a change to one file, the others are still on the disk and apart from it.
proof fn others_are_spared(before: Volume, name: Str, file: File, after: disk.Disk) {
  require before.files.get(name) is some(was)
    and after.spares_others(file.clusters, before.store.disk, was.clusters)

  claim every other_name, other in before.files {
    other_name == name
      or (after.holds_all(other.clusters)
        and other.is_apart_from(file)
        and file.is_apart_from(other))
  }
}

proof fn volume_saves_soundly(volume: Volume) {
  claim volume.saved().is_sound() and volume.has_files_of(volume.saved())
  claim image.blocks_of(volume.saved().files) == volume.block_count - volume.free_blocks()

  files = volume.files
  prove every name, each in files {
    each.saved(name).is_sound(volume.store.disk.geometry, volume.give_up_after)
      and blocks_saved(each.saved(name).clusters) == blocks_held(each.clusters)
      and each.saved(name).bytes() == each.bytes
  } by {
    file.file_saves_soundly(each, name, volume.store.disk)
  }

  names = files.keys().sorted()
  prove every j in 0..names.size {
    every i in 0..j { names[i] < names[j] }
  }

  prove image.blocks_of(volume.saved().files)
    == names.sum(name => blocks_held(files[name].clusters))
  prove names.sum(name => blocks_held(files[name].clusters))
    == files.keys().sum(name => blocks_held(files[name].clusters))
  prove files.keys().sum(name => blocks_held(files[name].clusters))
    == files.values().sum(each => blocks_held(each.clusters))
}

// An image goes only by a volume's settings, and by each file's length, its giving up, and its
// clusters' shapes and stored bytes. Free blocks, places and the order of making don't count.
pub proof fn same_files_save_alike(a: Volume, b: Volume) {
  require a.header() == b.header()
  require every name: Text { a.saved_file(name) == b.saved_file(name) }

  claim a.saved().image() == b.saved().image()

  volume_saves_soundly(a)
  volume_saves_soundly(b)
  prove every name, _ in a.files { a.saved_file(name) is not none and b.files.has(name) }
  prove every name, _ in b.files { b.saved_file(name) is not none and a.files.has(name) }
  same_members_sorted(a.files.keys().sorted(), b.files.keys().sorted(), (x, y) => x < y)
  prove a.saved().files == b.saved().files
}
