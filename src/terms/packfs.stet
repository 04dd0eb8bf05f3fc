// The terms in which the claims on a volume are written.
part of packfs

spec fn Volume.is_given_up(self, name: Str) -> Bool {
  @files.get(name) is some(file) and file.standing.is_given_up
}

// How a write has to end. It's refused just when it doesn't fit, and otherwise src/plan.stet says
// which clusters are tried and packed, and what the file learns.
spec fn Volume.obeys_plan(
  self,
  before: Volume,
  name: Str,
  offset: Int,
  bytes: [u8],
  is_stored: Bool,
) -> Bool {
  was = before.files.get(name) else return not is_stored
  plan = was.plan_for(offset, bytes, before.store.disk.geometry)
  pack_count = @pack_count() - before.pack_count()
  if fits(plan, before.free_blocks()) {
    is_stored
      and @files.get(name) is some(file)
      and file.follows(plan)
      and pack_count == plan.total().pack_count
  } else {
    not is_stored and pack_count <= plan.total().pack_count
  }
}

// Each file that's given up on has a row of failures, unless it already lacked one `before`.
spec fn Volume.keeps_rows_of(self, before: Volume) -> Bool {
  geometry = @store.disk.geometry
  every name, file in @files {
    file.has_row_if_given_up(geometry)
      or (before.files.get(name) is some(was) and not was.has_row_if_given_up(geometry))
  }
}

// Every other file is as it was, and none has come or gone.
spec fn Volume.differs_only_in(self, name: Str, before: Volume) -> Bool {
  every other: Text {
    other == name or identical(@files.get(other), before.files.get(other))
  }
}

// Every file and every block is as it was. The counters and the cache may not be.
spec fn Volume.is_unchanged_from(self, before: Volume) -> Bool {
  identical(@files, before.files) and identical(@store.disk, before.store.disk)
}

// The `count` bytes from `offset` on, or as many of them as there are.
spec fn part_of(bytes: [u8], offset: Size, count: Size) -> [u8] {
  bytes[min(offset, bytes.size)..min(offset + count, bytes.size)]
}

// The cluster is one of the file's, and has some of the `count` bytes from `offset` on.
spec fn Volume.touches(self, name: Str, offset: Int, count: Int, cluster: disk.Cluster) -> Bool {
  @files.get(name) is some(file) and file.touches(offset, count, cluster, @store.disk.geometry)
}

spec fn ClusterInfo.describes(self, cluster: disk.Cluster) -> Bool {
  @size == cluster.shape.size
    and @is_packed == cluster.shape.is_packed
    and @block_count == cluster.shape.block_count
    and @runs == cluster.runs
}

// These are just the saved files, with the bytes that those spell out.
spec fn are_restored(files: Map<Text, File>, saved: [SavedFile], header: image.Header) -> Bool {
  entries = files.entry_list()
  entries.size == saved.size and every i, entry in entries {
    entry.value.saved(entry.key) == saved[i]
      and entry.value.bytes == saved[i].bytes()
      and blocks_held(entry.value.clusters) == blocks_saved(saved[i].clusters)
      and entry.value.is_sound(header.geometry)
      and entry.value.is_long_enough_if_given_up(header.geometry)
      and entry.value.standing.give_up_after == header.give_up_after
  }
}

spec fn lie_apart_on(disk: Disk, files: Map<Text, File>) -> Bool {
  every name, file in files {
    disk.holds_all(file.clusters)
      and every other_name, other in files { name == other_name or file.is_apart_from(other) }
  }
}

// All that the volume's image keeps of it.
spec fn Volume.saved(self) -> image.Saved { image.saved_from(@header(), @files) }

// The volume has just these files, with the bytes that they spell out, and stored as they say.
spec fn Volume.has_files_of(self, saved: image.Saved) -> Bool {
  (every name, _ in @files {
    any was in saved.files { was.name == name }
  })
    and every was in saved.files {
      @files.get(was.name) is some(file)
        and file.saved(was.name) == was
        and file.bytes == was.bytes()
        and blocks_held(file.clusters) == blocks_saved(was.clusters)
    }
}

spec fn Volume.is_opened_from(self, saved: image.Saved, block_count: Int) -> Bool {
  @has_files_of(saved)
    and @store.disk.geometry == saved.header.geometry
    and @give_up_after == saved.header.give_up_after
    and @block_count == block_count
    and @free_blocks() == block_count - image.blocks_of(saved.files)
    and @pack_count() == 0
    and @unpack_count() == 0
}

spec fn Volume.saved_file(self, name: Str) -> SavedFile? {
  if @files.get(name) is some(found) { found.saved(name) } else { none }
}
