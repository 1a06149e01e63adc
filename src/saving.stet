// Keeps a shop in a folder, as one file: a checksum, and then the shop's bytes.
import bytes
import crc
import io
import ./shop { Shop }

pub type Problem = in_use | damaged

pub Problem is Shown {
  fn text(self) -> LogLine {
    match self {
      :in_use => "it's open in another window"
      :damaged => "its file is damaged, or from a newer version"
    }
  }
}

const file_name = "workshop.save"

// A folder that no other run can have until this is dropped. It's held open, so it stays the same
// folder even if it's renamed.
pub type LockedFolder { folder: io.Folder, lock: io.Lock }

// Makes the folder if it's missing.
pub fn lock(path: Path) -> LockedFolder {
  claim if succeeds { io.Folder.lock returned _ }
  claim never uses files except [io.Folder.open_or_create, io.Folder.lock]

  folder = io.Folder.open_or_create(path)
  held = folder.lock(0s) catch io.Error { reason: :busy, .. } { fail Problem.in_use }
  LockedFolder { folder, lock: held }
}

// Returns none if no shop has been saved there.
pub fn load(home: LockedFolder) -> Shop? {
  // A file that's there is never taken for a missing one, which a new shop would replace.
  claim if succeeds and result is none { io.Folder.read failed io.Error { reason: :missing, .. } }
  claim never uses files except [io.Folder.read]

  contents = home.folder.read(file_name) catch io.Error { reason: :missing, .. } { return none }
  checksum = contents.be32(0) else fail Problem.damaged
  if checksum != crc.crc32(0, contents[4..]) { fail Problem.damaged }
  saved = bytes.try_decode<Shop>(contents[4..]) else fail Problem.damaged
  saved
}

pub fn save(home: LockedFolder, workshop: Shop) {
  // The file is only ever replaced whole.
  claim if succeeds { io.Folder.save returned _ }
  claim never uses files except [io.Folder.save]

  encoded = bytes.encode(workshop)
  home.folder.save(file_name, concat([crc.crc32(0, encoded).be_bytes(), encoded]))
}
