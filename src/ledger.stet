// The permanent record of every part that the shop has had.
import bytes { Bytes }
import ./commissions { Design }
import ./goods { Good }
import ./parts { Microns, Serial, Setup, Slot, Tool }

pub type Kind = machine_part(Slot) | clock_part(Good) | commissioned_part(Good, Design)

// The machine that cut a part, with the parts that it had then, as worn as they were.
pub data Maker { tool: Tool, setup: Setup, hour: Size }

pub type Origin = came_with_shop(Microns) | cut(Maker)

// A part's error before any hand finishing.
pub fn Origin.error(self) -> Microns {
  claim if self is :cut(maker) {
    result == min(maker.setup.screw.error + maker.setup.bearing.error, 2000)
  }

  match self {
    :came_with_shop(error) => error
    :cut(maker) => maker.setup.error()
  }
}

// `error` is what's left after `passes` of hand finishing. Wear is kept by the machine.
pub data Part { kind: Kind, origin: Origin, generation: Size, error: Microns, passes: Size = 0 }

pub type Ledger { pub readonly parts: List<Part> = [] }
  // A part has exactly the error that it inherited, until hand finishing makes that less.
  claim every part in @parts {
    if part.passes == 0 {
      part.error == part.origin.error()
    } else {
      part.error < part.origin.error()
    }
  }
  claim every method { keeps_records(old @parts, @parts) }

// No part is lost, none changes what it is or where it came from, and none is made worse.
pub spec fn keeps_records(before: [Part], after: [Part]) -> Bool {
  before.size <= after.size and every i in 0..before.size {
    after[i].origin == before[i].origin
      and after[i].kind == before[i].kind
      and after[i].generation == before[i].generation
      and after[i].error <= before[i].error
  }
}

// Machines alone can't breed accuracy.
pub proof fn only_hands_improve(ledger: Ledger) {
  claim every part in ledger.parts {
    if part.passes == 0 and part.origin is :cut(maker) {
      part.error == maker.setup.error()
        and part.error >= maker.setup.screw.error
        and part.error >= maker.setup.bearing.error
    }
  }
}

pub Ledger is Bytes

// No record is changed or lost by being turned into bytes and back.
pub proof fn reads_back(ledger: Ledger) {
  claim bytes.try_decode<Ledger>(bytes.encode(ledger)) == ledger
}

pub fn Ledger.new() -> Ledger { Ledger {} }

pub fn Ledger.record(edit self, kind: Kind, origin: Origin) -> Serial {
  claim result == old @parts.size and @parts.size == result + 1
  claim @parts[result].kind == kind and @parts[result].origin == origin
  claim @parts[result].passes == 0
  claim @parts[..result] == old @parts

  generation = match origin {
    :came_with_shop(_) => 0
    :cut(maker) => {
      screw = @parts[maker.setup.screw.serial]
      bearing = @parts[maker.setup.bearing.serial]
      max(screw.generation, bearing.generation) + 1
    }
  }

  @parts.push(Part { kind, origin, generation, error: origin.error() })
  @parts.size - 1
}

// One pass of hand finishing takes off a fifth of the error, rounded up. It can't get below
// `finest`, which is the limit of the shop's abrasives.
pub fn Ledger.finish_by_hand(edit self, serial: Serial, finest: Microns) {
  require serial < @parts.size

  claim every i in 0..(old @parts).size { @parts[i].error <= (old @parts)[i].error }
  claim every i in 0..(old @parts).size { i == serial or @parts[i] == (old @parts)[i] }
  claim if old @parts[serial].error > finest { @parts[serial].error < old @parts[serial].error }

  edit part = @parts[serial]
  if part.error <= finest { return }
  part.error = max(part.error * 4 / 5, finest)
  part.passes += 1
}
