// Orders for finer clocks, and the one that the shop is working on.
import bytes { Bytes }
import ./parts { Microns }

pub table Design | title: Str       | tolerance: Microns | days: Size | outlay: Size | fee: Size {
  mantel         | "mantel clock"   | 18                 | 16         | 2000         | 6000
  longcase       | "longcase clock" | 14                 | 18         | 6000         | 16_000
  regulator      | "regulator"      | 11                 | 22         | 20_000       | 45_000
  chronometer    | "chronometer"    | 9                  | 40         | 75_000       | 160_000
}

// The number tells a commission from an earlier one for the same design.
pub data Commission { number: Size, design: Design }

pub data Open { commission: Commission, deadline: Size }

pub type Commissions { taken: Size = 0, pub readonly open: Open? = none }

pub Commissions is Bytes

pub fn Commissions.new() -> Commissions { Commissions {} }

pub fn Commissions.begin(edit self, design: Design, hour: Size) {
  require @open is none

  @taken += 1
  @open = Open {
    commission: Commission { number: @taken, design },
    deadline: hour + 24 * design.days,
  }
}

pub fn Commissions.lapse(edit self) { @open = none }
