// The lemmas for a volume's claims.
part of packfs

// After a change to one file, the others are still on the disk and apart from it.
proof fn others_are_spared(before: Volume, name: Str, file: File, after: disk.Disk) {
  require before.files.get(name) is some(was)
    and after.spares_others(file.clusters, before.store.disk, was.clusters)

  claim every other_name, other in before.files {
    other_name == name
      or (after.holds_all(other.clusters)
        and other.is_apart_from(file)
        and file.is_apart_from(other))
  }
}

proof fn volume_saves_soundly(volume: Volume) {
  claim volume.saved().is_sound() and volume.has_files_of(volume.saved())
  claim image.blocks_of(volume.saved().files) == volume.block_count - volume.free_blocks()

  files = volume.files
  prove every name, each in files {
    each.saved(name).is_sound(volume.store.disk.geometry, volume.give_up_after)
      and file.blocks_saved(each.saved(name).clusters) == blocks_held(each.clusters)
      and each.saved(name).bytes() == each.bytes
  } by {
    file.file_saves_soundly(each, name, volume.store.disk)
  }

  names = files.keys().sorted()
  prove every j in 0..names.size {
    every i in 0..j { names[i] < names[j] }
  }

  prove image.blocks_of(volume.saved().files)
    == names.sum(name => blocks_held(files[name].clusters))
  prove names.sum(name => blocks_held(files[name].clusters))
    == files.keys().sum(name => blocks_held(files[name].clusters))
  prove files.keys().sum(name => blocks_held(files[name].clusters))
    == files.values().sum(each => blocks_held(each.clusters))
}
