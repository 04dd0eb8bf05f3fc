// The lemma for a volume's claims.
part of packfs

// After a change to one file, the others are still on the disk and apart from it.
proof fn others_are_spared(before: Volume, name: Str, file: File, after: disk.Disk) {
  require before.files.get(name) is some(was)
    and after.spares_others(file.clusters, before.store.disk, was.clusters)

  claim every other_name, other in before.files {
    other_name == name
      or (after.holds_all(other.clusters)
        and other.is_apart_from(file)
        and file.is_apart_from(other))
  }
}
