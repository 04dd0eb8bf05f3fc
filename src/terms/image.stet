// The format of an image and its rules, as the claims read them.
part of image

pub spec fn Saved.is_sound(self) -> Bool {
  @has_sound_files() and blocks_of(@files) <= @header.block_count
}

pub spec fn Saved.has_sound_files(self) -> Bool {
  every j, file in @files {
    file.is_sound(@header.geometry, @header.give_up_after)
      and every i in 0..j { @files[i].name < file.name }
  }
}

pub spec fn blocks_of(files: [SavedFile]) -> Int { files.sum(file => blocks_saved(file.clusters)) }
