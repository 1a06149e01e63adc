// Errors, and the two parts that decide how true a machine runs.

// At two millimeters, a machine is as loose as it can get.
pub const max_error = 2000

// An error or a tolerance, in whole microns. Nothing is ever perfect.
pub type Microns = Int where 1 <= it <= max_error

// The number that's stamped on a part, which is its position in the ledger.
pub type Serial = Size

pub table Tool | title: Str {
  lathe        | "Lathe"
  drill        | "Drill"
  grinder      | "Grinder"
}

pub type Slot = screw | bearing

// A part in a machine. `error` includes its wear.
pub data Installed { serial: Serial, error_when_new: Microns, error: Microns }

pub fn Installed.new(serial: Serial, error: Microns) -> Installed {
  Installed { serial, error_when_new: error, error }
}

pub fn Installed.wear(self) -> Int { @error - @error_when_new }

// A machine's parts, as they are at one moment.
pub data Setup { screw: Installed, bearing: Installed }

pub fn Setup.part(self, slot: Slot) -> edit Installed {
  match slot {
    :screw => @screw
    :bearing => @bearing
  }
}

// The error of a machine that has these parts, and so of whatever it makes.
pub fn Setup.error(self) -> Microns {
  claim result >= @screw.error and result >= @bearing.error
  claim result == min(@screw.error + @bearing.error, 2000)

  min(@screw.error + @bearing.error, max_error)
}

pub fn Setup.wear_by(edit self, slot: Slot, amount: Microns) {
  edit part = @part(slot)
  part.error = min(part.error + amount, max_error)
}

test "a machine's error is the sum of its worn parts' errors, up to the limit" {
  var setup = Setup { screw: Installed(0, 100), bearing: Installed(1, 40) }
  setup.wear_by(:bearing, 7)
  expect setup.error() == 147 and setup.bearing.wear() == 7 and setup.screw.wear() == 0

  setup.wear_by(:screw, max_error)
  expect setup.error() == max_error and setup.screw.error == max_error
}
