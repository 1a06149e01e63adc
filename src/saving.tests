import system { FakeDisk }

with Fs, Disk, FileInfo, FileControl = FakeDisk.new()

test "a shop that's loaded carries on exactly as it would have" (seed: Int, hours: u8) {
  io.make_folders("shop")
  expect load("shop") is none

  var original = Shop(seed)
  original.toggle_good(:drill, :lock)
  for _ in 0..hours { original.run_hour() }
  save("shop", original)
  var loaded = load("shop") else panic("it wasn't saved")
  for _ in 0..200 {
    original.run_hour()
    loaded.run_hour()
  }

  expect bytes.encode(loaded) == bytes.encode(original)
}

test "a file that's cut short or has a changed byte is refused" {
  io.make_folders("shop")
  save("shop", Shop(1))
  whole = io.read("shop/workshop.save")
  for at in 0..whole.size {
    var changed = copy whole
    changed[at] ^= 1
    for contents in [changed, copy whole[..at]] {
      io.save("shop/workshop.save", contents)
      expect load("shop") fails Problem.damaged
    }
  }
}
