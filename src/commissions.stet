// Orders for finer clocks: the one that the shop is working on, and those that it has delivered.
import bytes { Bytes }
import ./goods { pieces_per_clock }
import ./parts { Microns, Serial, Tool }

pub table Design | title: Str       | tolerance: Microns | days: Size | outlay: Size | fee: Size {
  mantel         | "mantel clock"   | 18                 | 16         | 2000         | 6000
  longcase       | "longcase clock" | 14                 | 18         | 6000         | 16_000
  regulator      | "regulator"      | 11                 | 22         | 20_000       | 45_000
  chronometer    | "chronometer"    | 9                  | 40         | 75_000       | 160_000
}

// The number tells a commission from an earlier one for the same design.
pub data Commission { number: Size, design: Design }

// The parts that each machine has made for one clock, oldest first.
pub type Pieces = [List<Serial>; 3]

pub data Open { commission: Commission, deadline: Size, pieces: Pieces = [[], [], []] }

pub fn Open.is_complete(self) -> Bool { @pieces.all(serials => serials.size == pieces_per_clock) }

// The record of a delivered clock.
pub data Delivery { design: Design, hour: Size, pieces: Pieces }

// Its arbors, then its wheels and then its pinions.
pub fn Delivery.serials(self) -> List<Serial> { @pieces.flat_map(serials => copy serials) }

pub type Commissions {
  pub readonly taken: Size = 0,
  pub readonly open: Open? = none,
  // These are oldest first.
  pub readonly delivered: List<Delivery> = [],
}
  // A delivered clock has twelve of each, and an open one has no more.
  claim every clock in @delivered {
    every serials in clock.pieces { serials.size == 12 and is_rising(serials) }
  }
  claim if @open is some(open) {
    open.commission.number == @taken
      and every serials in open.pieces { serials.size <= 12 and is_rising(serials) }
  }
  // No part is in two clocks, since each clock's are younger than those of the one before.
  claim every i in 1..@delivered.size { follows(@delivered[i - 1].pieces, @delivered[i].pieces) }
  claim if @open is some(open) and @delivered.last() is some(clock) {
    follows(clock.pieces, open.pieces)
  }
  claim every method { keeps_deliveries(old @delivered, @delivered) }

spec fn is_rising(serials: [Serial]) -> Bool {
  every i in 1..serials.size { serials[i - 1] < serials[i] }
}

spec fn follows(before: Pieces, after: Pieces) -> Bool {
  every i in 0..3 {
    if before[i].last() is some(last) and after[i].first() is some(first) { last < first }
  }
}

// No delivered clock's record is changed or lost.
pub spec fn keeps_deliveries(before: [Delivery], after: [Delivery]) -> Bool {
  before.size <= after.size and every i in 0..before.size { after[i] == before[i] }
}

pub Commissions is Bytes

// Nor is one changed or lost by being turned into bytes and back.
pub proof fn reads_back(commissions: Commissions) {
  claim bytes.try_decode<Commissions>(bytes.encode(commissions)) == commissions
}

pub fn Commissions.new() -> Commissions { Commissions {} }

pub fn Commissions.begin(edit self, design: Design, hour: Size) {
  require @open is none

  @taken += 1
  @open = Open {
    commission: Commission { number: @taken, design },
    deadline: hour + 24 * design.days,
  }
}

// The open commission, if this machine is short of its twelve.
pub fn Commissions.wanted_from(self, tool: Tool) -> Commission? {
  open = try @open
  if open.pieces[Int(tool)].size < pieces_per_clock { open.commission } else { none }
}

pub fn Commissions.set_aside(edit self, tool: Tool, serial: Serial) {
  require @wanted_from(tool) is not none
  proved require if @open is some(open) {
    every earlier in open.pieces[Int(tool)] { earlier < serial }
  }

  proved require every clock in @delivered {
    every earlier in clock.pieces[Int(tool)] { earlier < serial }
  }

  if edit @open is some(open) { open.pieces[Int(tool)].push(serial) }
}

// How many of a machine's pieces are set aside, or in delivered clocks.
pub fn Commissions.pieces_held(self, tool: Tool) -> Size {
  @delivered.size * pieces_per_clock
    + if @open is some(open) { open.pieces[Int(tool)].size } else { 0 }
}

// The delivered clock that has this part, which this machine made.
pub fn Commissions.delivery_with(self, tool: Tool, serial: Serial) -> read Delivery? {
  at = @delivered.partition_point(clock => clock.pieces[Int(tool)][pieces_per_clock - 1] < serial)
  clock = try @delivered.get(at)
  if clock.pieces[Int(tool)].has(serial) { clock } else { none }
}

pub fn Commissions.deliver(edit self, hour: Size) {
  require @open is some(open) and open.is_complete()

  finished = @open.take() else panic("it's open")
  @delivered.push(Delivery { design: finished.commission.design, hour, pieces: finished.pieces })
}

pub fn Commissions.lapse(edit self) { @open = none }
