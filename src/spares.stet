// The replacement parts that are on their way, and the bench where they're finished by hand.
import bytes { Bytes }
import ./ledger { Ledger }
import ./machine { Place }
import ./parts { Microns, Serial, Slot, Tool }

// Each pass is slower than the last, so it's quicker to gain accuracy over several generations than
// to force it on one part.
pub fn hours_for_pass(passes_done: Size) -> Size { 2 * (passes_done + 1) }

pub type Stage = wanted | cutting | finishing(serial: Serial, hours_done: Size) | ready(Serial)

pub data Spare { place: Place, stage: Stage }

// What the bench has to work with. `passes` has each machine's standing order.
pub data Bench { hands: Size, finest: Microns, passes: List<Size> }

// A spare goes to the back as it enters each stage, so whichever has waited longest is first.
pub type Spares { pub readonly queue: List<Spare> = [] }

pub Spares is Bytes

pub fn Spares.new() -> Spares { Spares {} }

pub fn Spares.stage(self, place: Place) -> Stage? {
  @queue.first_where(spare => spare.place == place)?.stage
}

// Does nothing if a part for that place is already on its way.
pub fn Spares.order(edit self, place: Place) {
  if @stage(place) is none { @move_to(place, :wanted) }
}

pub fn Spares.move_to(edit self, place: Place, stage: Stage) {
  @queue.retain(spare => spare.place != place)
  @queue.push(Spare { place, stage })
}

pub fn Spares.wanted(self) -> List<Place> {
  @queue.filter(spare => spare.stage is :wanted).map(spare => spare.place)
}

pub fn Spares.take_ready(edit self, tool: Tool) -> (Slot, Serial)? {
  for at in 0..@queue.size {
    spare = @queue[at]
    if spare.place.tool == tool and spare.stage is :ready(serial) {
      @queue.remove(at)
      return (spare.place.slot, serial)
    }
  }

  none
}

// Gives an hour to as many parts as there are hands. A part that needs no more passes is ready,
// without waiting for its turn.
pub fn Spares.work(edit self, edit records: Ledger, bench: Bench) {
  var free_hands = bench.hands
  for edit spare in @queue {
    :finishing(serial, hours_done) = spare.stage else continue
    part = records.parts[serial]
    if part.passes >= bench.passes[Int(spare.place.tool)] or part.error <= bench.finest {
      spare.stage = :ready(serial)
    } else if free_hands > 0 {
      free_hands -= 1
      is_pass_done = hours_done + 1 >= hours_for_pass(part.passes)
      spare.stage = :finishing(serial, if is_pass_done { 0 } else { hours_done + 1 })
      if is_pass_done { records.finish_by_hand(serial, bench.finest) }
    }
  }
}
