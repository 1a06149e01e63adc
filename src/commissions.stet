// Orders for finer clocks: the one that the shop is working on, and those that it has delivered.
import bytes { Bytes }
import ./goods { pieces_per_clock }
import ./parts { Microns, Serial, Tool }

pub table Design | title: Str       | tolerance: Microns | days: Size | outlay: Size | fee: Size {
  mantel         | "mantel clock"   | 18                 | 16         | 2000         | 6000
  longcase       | "longcase clock" | 14                 | 18         | 6000         | 16_000
  regulator      | "regulator"      | 11                 | 22         | 20_000       | 45_000
  chronometer    | "chronometer"    | 9                  | 40         | 75_000       | 160_000
}

// The number tells a commission from an earlier one for the same design.
pub data Commission { number: Size, design: Design }

// The parts that each machine has made for one clock, oldest first.
pub type Pieces = [List<Serial>; 3]

pub data Open { commission: Commission, deadline: Size, pieces: Pieces = [[], [], []] }

pub fn Open.is_complete(self) -> Bool { @pieces.all(serials => serials.size == pieces_per_clock) }

// The record of a delivered clock.
pub data Delivery { design: Design, hour: Size, pieces: Pieces }

// Its arbors, then its wheels and then its pinions.
pub fn Delivery.serials(self) -> List<Serial> { @pieces.flat_map(serials => copy serials) }

pub type Commissions {
  taken: Size = 0,
  pub readonly open: Open? = none,
  // These are oldest first.
  pub readonly delivered: List<Delivery> = [],
}

pub Commissions is Bytes

pub fn Commissions.new() -> Commissions { Commissions {} }

pub fn Commissions.begin(edit self, design: Design, hour: Size) {
  require @open is none

  @taken += 1
  @open = Open {
    commission: Commission { number: @taken, design },
    deadline: hour + 24 * design.days,
  }
}

// The open commission, if this machine is short of its twelve.
pub fn Commissions.wanted_from(self, tool: Tool) -> Commission? {
  open = try @open
  if open.pieces[Int(tool)].size < pieces_per_clock { open.commission } else { none }
}

pub fn Commissions.set_aside(edit self, tool: Tool, serial: Serial) {
  require @wanted_from(tool) is not none

  if edit @open is some(open) { open.pieces[Int(tool)].push(serial) }
}

// How many of a machine's pieces are set aside, or in delivered clocks.
pub fn Commissions.pieces_held(self, tool: Tool) -> Size {
  @delivered.size * pieces_per_clock
    + if @open is some(open) { open.pieces[Int(tool)].size } else { 0 }
}

pub fn Commissions.deliver(edit self, hour: Size) {
  require @open is some(open) and open.is_complete()

  finished = @open.take() else panic("it's open")
  @delivered.push(Delivery { design: finished.commission.design, hour, pieces: finished.pieces })
}

pub fn Commissions.lapse(edit self) { @open = none }
