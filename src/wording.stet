// Phrases that more than one page shows.
import ./goods { pieces_per_clock }
import ./ledger { Part }
import ./parts { Serial, Tool }
import ./shop { Shop }

pub fn part_name(serial: Serial, part: Part) -> Text {
  match part.kind {
    :machine_part(slot) => "#{serial} {slot.name}"
    :clock_part(good) | :commissioned_part(good, _) => "#{serial} {good.name}"
  }
}

// How far along the open commission is.
pub fn commission_goal(workshop: Shop) -> Text? {
  open = try workshop.commissions.open
  design = open.commission.design
  name = design.title[..1].upper_ascii() + design.title[1..]
  counts = progress(open.pieces.map(serials => serials.size))
  hours = open.deadline - workshop.hour
  "{name}, {design.tolerance} µm: {counts}, {hours / 24}d {hours % 24}h left"
}

// `counts` has each machine's pieces.
pub fn progress(counts: [Int]) -> Text {
  Tool.all
    .map(tool => "{counts[Int(tool)]}/{pieces_per_clock} {goods.clock_part(tool).name}s")
    .join(", ")
}
