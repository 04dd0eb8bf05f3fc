// A volume with one file, "f", which is read back after every change.
import ../packfs { Volume }

pub data Handset { volume: Volume, bytes: List<u8> = [] }

pub data Status { blocks: Size, is_given_up: Bool, tries: Size }

pub fn Handset.new(take volume: Volume = Volume.new(1024)) -> Handset {
  volume.create("f")
  Handset { volume }
}

pub fn Handset.write(edit self, offset: Size, bytes: [u8]) -> Status {
  @volume.write("f", offset, bytes)
  @bytes.grow_to(offset + bytes.size, 0)
  @bytes[offset..offset + bytes.size].copy_from(bytes)
  @status()
}

pub fn Handset.append(edit self, bytes: [u8]) -> Status {
  @volume.append("f", bytes)
  @bytes.extend(bytes)
  @status()
}

pub fn Handset.truncate(edit self, size: Size) -> Status {
  @volume.truncate("f", size)
  @bytes.truncate(size)
  @status()
}

pub fn Handset.status(edit self) -> Status {
  expect @volume.read_all("f") == @bytes
  Status {
    blocks: @volume.used_blocks("f"),
    is_given_up: @volume.has_given_up_on("f"),
    tries: @volume.pack_count(),
  }
}

// Shows a packed cluster as "p", and a raw one as ".".
pub fn Handset.layout(self) -> Text {
  @volume.clusters("f").map(info => if info.is_packed { "p" } else { "." }).join("")
}
