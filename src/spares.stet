// The replacement parts that are on their way, and the bench where they're finished by hand.
import bytes { Bytes }
import ./ledger { Ledger }
import ./machine { Place }
import ./parts { Microns, Serial, Slot, Tool }

// Each pass is slower than the last, so it's quicker to gain accuracy over several generations than
// to force it on one part.
pub fn hours_for_pass(passes_done: Size) -> Size { 2 * (passes_done + 1) }

pub type Stage = wanted | cutting | finishing(serial: Serial, hours_done: Size) | ready(Serial)

// The part itself, once it has been cut.
pub spec fn Stage.part(self) -> Serial? {
  match self {
    :wanted | :cutting => none
    :finishing(serial, _) | :ready(serial) => serial
  }
}

pub data Spare { place: Place, stage: Stage }

// What the bench has to work with. `passes` has each machine's standing order.
pub data Bench { hands: Size, finest: Microns, passes: List<Size> }

// A spare goes to the back as it enters each stage, so whichever has waited longest is first.
pub type Spares { pub readonly queue: List<Spare> = [] }
  // Each place has at most one replacement on its way.
  // allow(slow-guard): There are six places, so this fails by the seventh spare.
  claim every i in 0..@queue.size {
    every j in 0..i { @queue[i].place != @queue[j].place }
  }

pub Spares is Bytes

pub fn Spares.new() -> Spares { Spares {} }

pub fn Spares.stage(self, place: Place) -> Stage? {
  @queue.first_where(spare => spare.place == place)?.stage
}

// Does nothing if a part for that place is already on its way.
pub fn Spares.order(edit self, place: Place) {
  if @stage(place) is none { @move_to(place, :wanted) }
}

pub fn Spares.move_to(edit self, place: Place, stage: Stage) {
  claim every spare in @queue { spare == Spare { place, stage } or (old @queue).has(spare) }

  @queue.retain(spare => spare.place != place)
  @queue.push(Spare { place, stage })
}

pub fn Spares.wanted(self) -> List<Place> {
  @queue.filter(spare => spare.stage is :wanted).map(spare => spare.place)
}

pub fn Spares.take_ready(edit self, tool: Tool) -> (Slot, Serial)? {
  claim every spare in @queue { (old @queue).has(spare) }
  claim if result is some((slot, serial)) {
    (old @queue).has(Spare { place: Place { tool, slot }, stage: :ready(serial) })
      and every spare in @queue { spare.place != Place { tool, slot } }
  }

  for at in 0..@queue.size {
    spare = @queue[at]
    if spare.place.tool == tool and spare.stage is :ready(serial) {
      @queue.remove(at)
      return (spare.place.slot, serial)
    }
  }

  none
}

// Gives an hour to as many parts as there are hands. A part that needs no more passes is ready,
// without waiting for its turn.
pub fn Spares.work(edit self, edit records: Ledger, bench: Bench) {
  // No spare is lost, swapped or sent somewhere else.
  claim holds_same_parts(old @queue, @queue)

  // Only the parts on the bench are finished.
  claim records.parts.size == (old records).parts.size
  claim every serial in 0..records.parts.size {
    records.parts[serial] == (old records).parts[serial]
      or any spare in old @queue { spare.stage.part() == serial }
  }

  var free_hands = bench.hands
  for edit spare in @queue {
    :finishing(serial, hours_done) = spare.stage else continue
    part = records.parts[serial]
    if part.passes >= bench.passes[Int(spare.place.tool)] or part.error <= bench.finest {
      spare.stage = :ready(serial)
    } else if free_hands > 0 {
      free_hands -= 1
      is_pass_done = hours_done + 1 >= hours_for_pass(part.passes)
      spare.stage = :finishing(serial, if is_pass_done { 0 } else { hours_done + 1 })
      if is_pass_done { records.finish_by_hand(serial, bench.finest) }
    }
  }
}

pub spec fn holds_same_parts(before: [Spare], after: [Spare]) -> Bool {
  after.size == before.size and every i in 0..after.size {
    after[i].place == before[i].place and after[i].stage.part() == before[i].stage.part()
  }
}
