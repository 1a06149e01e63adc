// Keeps a shop in a folder, as one file: a checksum, and then the shop's bytes.
import bytes
import crc
import io
import ./shop { Shop }

pub type Problem = in_use | damaged

pub Problem is Shown {
  fn text(self) -> LogLine {
    match self {
      :in_use => "it's open in another window"
      :damaged => "its file is damaged, or from a newer version"
    }
  }
}

// Makes the folder if it's missing, and keeps other runs out until the result is dropped.
pub fn lock(folder: Path) -> io.Lock {
  claim if succeeds { io.lock returned _ }
  claim never uses files except [io.make_folders, io.lock]

  io.make_folders(folder)
  io.lock("{folder}/", 0s) catch io.Error { reason: :busy, .. } { fail Problem.in_use }
}

// Returns none if no shop has been saved there.
pub fn load(folder: Path) -> Shop? {
  // A file that's there is never taken for a missing one, which a new shop would replace.
  claim if succeeds and result is none { io.read failed io.Error { reason: :missing, .. } }
  claim never uses files except [files.read]

  contents = io.read("{folder}/workshop.save") catch io.Error { reason: :missing, .. } {
    return none
  }

  checksum = contents.be32(0) else fail Problem.damaged
  if checksum != crc.crc32(0, contents[4..]) { fail Problem.damaged }
  saved = bytes.try_decode<Shop>(contents[4..]) else fail Problem.damaged
  saved
}

pub fn save(folder: Path, workshop: Shop) {
  // The file is only ever replaced whole.
  claim if succeeds { io.save returned _ }
  claim never uses files except [io.save]

  encoded = bytes.encode(workshop)
  io.save("{folder}/workshop.save", concat([crc.crc32(0, encoded).be_bytes(), encoded]))
}
