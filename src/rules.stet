// The terms in which the shop's claims are written. None of this is shared with the code that they
// check, so that one slip can't change both.
part of shop

spec fn part_from(tool: Tool) -> Good {
  match tool {
    :lathe => :arbor
    :drill => :wheel
    :grinder => :pinion
  }
}

// What the job that ends on this machine has made, if that's for sale and within its tolerance,
// going by the machine's real parts as it ends.
spec fn good_sold(before: Shop, after: Shop, tool: Tool) -> Good? {
  real = after.station(tool).machine.real_parts()
  error = real.screw.error + real.bearing.error
  match before.station(tool).machine.ending_job() {
    some(:for_sale(good)) if error <= good.tolerance => good
    some(:commissioned(commission)) if error <= commission.design.tolerance => part_from(tool)
    else => none
  }
}

spec fn owed(before: Shop, after: Shop, tool: Tool) -> Int {
  if good_sold(before, after, tool) is some(good) { good.price } else { 0 }
}

// How many of this good the first few machines have sold.
spec fn pieces_sold(before: Shop, after: Shop, good: Good, machines: Int) -> Int {
  Tool.all.count(tool => Int(tool) < machines and good_sold(before, after, tool) == good)
}

spec fn leaves_others(before: Shop, after: Shop, tool: Tool) -> Bool {
  every other: Tool {
    other == tool or identical(after.station(other), before.station(other))
  }
}

// What kind of part the job that ends on this machine has made, if it's one that gets a record.
spec fn part_made(before: Shop, tool: Tool) -> Kind? {
  match before.station(tool).machine.ending_job() {
    some(:replacement(place, _)) => :machine_part(place.slot)
    some(:commissioned(commission)) => :commissioned_part(part_from(tool), commission.design)
    some(:for_sale(good)) if good is :arbor | :wheel | :pinion => :clock_part(good)
    else => none
  }
}

// How many parts the first few machines have made.
spec fn parts_made(before: Shop, machines: Int) -> Int {
  Tool.all.count(tool => Int(tool) < machines and part_made(before, tool) is not none)
}

// If this machine has made a part, that record names the machine, the hour and its real parts.
spec fn is_recorded(records: [Part], serial: Int, before: Shop, after: Shop, tool: Tool) -> Bool {
  kind = part_made(before, tool) else return true
  0 <= serial < records.size
    and records[serial].kind == kind
    and records[serial].origin is :cut(maker)
    and maker.tool == tool
    and maker.hour == after.hour
    and maker.setup == after.station(tool).machine.real_parts()
}

// The ledger has gained a true record of each part that the first few machines made, and no other.
spec fn gains_records(records: [Part], before: Shop, after: Shop, machines: Int) -> Bool {
  known = before.ledger.parts.size
  records.size == known + parts_made(before, machines) and every tool: Tool {
    if Int(tool) < machines {
      is_recorded(records, known + parts_made(before, Int(tool)), before, after, tool)
    }
  }
}

// A replacement that has just been started is within the "Cut within" of the machine that it's for,
// going by its maker's last inspection.
spec fn starts_within_orders(shop: Shop, tool: Tool) -> Bool {
  maker = shop.station(tool).machine
  :cutting(:replacement(place, tolerance)) = maker.activity else return true
  if maker.hours_done == 0 {
    tolerance == shop.station(place.tool).orders.tolerance
      and maker.inspection is some(last)
      and last.found.error() <= tolerance
  }
}

// Nothing interrupts a machine, or changes its job.
spec fn carries_on(before: Machine, after: Machine) -> Bool {
  if before.hours_done + 1 < before.activity.hours() {
    after.activity == before.activity and after.hours_done == before.hours_done + 1
  } else {
    after.hours_done == 0
  }
}

spec fn keeps_orders(before: Shop, after: Shop) -> Bool {
  every tool: Tool {
    identical(after.station(tool).orders, before.station(tool).orders)
  }
}

// An hour's work ends a job, but doesn't start the next.
spec fn has_worked(before: Station, after: Station) -> Bool {
  carries_on(before.machine, after.machine)
    and (after.machine.activity is :idle) == (after.machine.hours_done == 0)
    and identical(after.orders, before.orders)
    and has_only_worn(before.machine, after.machine)
}

// It has the same parts, no truer than they were, and they only wear while it cuts.
spec fn has_only_worn(before: Machine, after: Machine) -> Bool {
  machine.is_worn_from(before.real_parts(), after.real_parts())
    and (before.activity is :cutting(_) or after.real_parts() == before.real_parts())
}

spec fn is_made_for(records: [Part], serial: Serial, tool: Tool, slot: Slot) -> Bool {
  serial < records.size
    and records[serial].kind == :machine_part(slot)
    and if records[serial].origin is :cut(maker) { maker.tool != tool }
}

// It went in with the error that the ledger has for it, and is no truer now.
spec fn is_as_recorded(records: [Part], part: Installed, tool: Tool, slot: Slot) -> Bool {
  is_made_for(records, part.serial, tool, slot)
    and records[part.serial].error == part.error_when_new
    and part.error_when_new <= part.error
}

spec fn has_recorded_parts(machine: Machine, records: [Part]) -> Bool {
  is_as_recorded(records, machine.real_parts().screw, machine.tool, :screw)
    and is_as_recorded(records, machine.real_parts().bearing, machine.tool, :bearing)
}

spec fn real_part(station: Station, slot: Slot) -> Installed {
  match slot {
    :screw => station.machine.real_parts().screw
    :bearing => station.machine.real_parts().bearing
  }
}

// It's in no machine, and is younger than the part that it will replace.
spec fn is_new_for_place(spare: Spare, stations: [Station; 3], records: [Part]) -> Bool {
  serial = spare.stage.part() else return true
  place = spare.place
  is_made_for(records, serial, place.tool, place.slot)
    and records[serial].origin is :cut(_)
    and real_part(stations[Int(place.tool)], place.slot).serial < serial
    and every station in stations { real_part(station, place.slot).serial != serial }
}

// Each of a machine's parts is the one that it had, and no truer, or else a younger one, unworn.
spec fn only_wears_or_renews(before: Station, after: Station) -> Bool {
  every slot: Slot {
    (was, now) = (real_part(before, slot), real_part(after, slot))
    if now.serial == was.serial {
      now.error >= was.error
    } else {
      now.serial > was.serial
        and now.error == now.error_when_new
        and after.machine.activity == :fitting(slot)
    }
  }
}

spec fn are_good_for(design: Design, pieces: Pieces, records: [Part]) -> Bool {
  every i in 0..3 {
    every serial in pieces[i] {
      serial < records.size
        and records[serial].kind == :commissioned_part(part_from(Tool.all[i]), design)
        and records[serial].error <= design.tolerance
    }
  }
}

// This machine was short of its twelve, and has ended a job for the open commission with a good
// piece.
spec fn is_piece_made(before: Shop, after: Shop, tool: Tool) -> Bool {
  open = before.commissions.open else return false
  before.station(tool).machine.ending_job() == :commissioned(open.commission)
    and good_sold(before, after, tool) is not none
    and open.pieces[Int(tool)].size < 12
}

// Nothing about the commissions has changed, unless it's the pieces that are set aside.
spec fn keeps_commission(before: Shop, after: Shop) -> Bool {
  after.commissions.delivered == before.commissions.delivered
    and after.commissions.open?.commission == before.commissions.open?.commission
    and after.commissions.open?.deadline == before.commissions.open?.deadline
}

// This part, if there is one, has been set aside from this machine, and no other has.
spec fn gains_piece(before: Shop, after: Shop, tool: Tool, piece: Int?) -> Bool {
  was = before.commissions.open else return true
  now = after.commissions.open else return false
  (had, has) = (was.pieces[Int(tool)], now.pieces[Int(tool)])
  serial = piece else return has == had
  has.size == had.size + 1 and has[..had.size] == had and has[had.size] == serial
}

// The open commission has gained the good pieces that the first few machines made for it.
spec fn gains_pieces(before: Shop, after: Shop, machines: Int) -> Bool {
  keeps_commission(before, after) and every tool: Tool {
    is_made = Int(tool) < machines and is_piece_made(before, after, tool)
    serial = before.ledger.parts.size + parts_made(before, Int(tool))
    gains_piece(before, after, tool, if is_made { serial } else { none })
  }
}

spec fn has_all_36(open: Open) -> Bool {
  open.pieces[0].size == 12 and open.pieces[1].size == 12 and open.pieces[2].size == 12
}

spec fn fee_due(shop: Shop) -> Int {
  if shop.commissions.open is some(open) and has_all_36(open) {
    open.commission.design.fee
  } else {
    0
  }
}

// A commission that has all its pieces is recorded as a clock, and closed. Any other is closed at
// its deadline, and not before.
spec fn settles(before: Shop, after: Shop) -> Bool {
  (was, now) = (before.commissions, after.commissions)
  if was.open is some(open) and has_all_36(open) {
    now.open is none
      and now.delivered.size == was.delivered.size + 1
      and now.delivered[was.delivered.size].design == open.commission.design
      and now.delivered[was.delivered.size].hour == before.hour
      and now.delivered[was.delivered.size].pieces == open.pieces
  } else if was.open is some(open) and before.hour < open.deadline {
    now.open == was.open and now.delivered == was.delivered
  } else {
    now.open is none and now.delivered == was.delivered
  }
}

spec fn is_settled(shop: Shop) -> Bool {
  if shop.commissions.open is some(open) { shop.hour < open.deadline and not has_all_36(open) }
}

// How many of a machine's good clock parts are in no delivered clock, and aren't set aside.
spec fn unclaimed(shop: Shop, tool: Tool) -> Int {
  set_aside = if shop.commissions.open is some(open) { open.pieces[Int(tool)].size } else { 0 }
  shop.books.tally(part_from(tool)).sold - 12 * shop.commissions.delivered.size - set_aside
}

spec fn has_twelve(shop: Shop, tool: Tool) -> Bool {
  shop.commissions.open is some(open) and open.pieces[Int(tool)].size == 12
}

spec fn can_cut(shop: Shop, tool: Tool, place: Place) -> Bool {
  tool != place.tool
    and shop.station(tool).machine.inspection is some(last)
    and last.found.error() <= shop.station(place.tool).orders.tolerance
}

// A tie goes to the lathe, and then the drill.
spec fn wins_on_reading(shop: Shop, tool: Tool, other: Tool) -> Bool {
  own = shop.station(tool).machine.inspection else return false
  rival = shop.station(other).machine.inspection else return true
  own.found.error() < rival.found.error()
    or (own.found.error() == rival.found.error() and (tool is :lathe or other is :grinder))
}

// Of the machines that can cut the part, one with its twelve comes first. If both have their
// twelve, or neither does, the readings alone decide.
spec fn is_first_choice(shop: Shop, tool: Tool, place: Place) -> Bool {
  can_cut(shop, tool, place) and every other: Tool {
    if other != tool and can_cut(shop, other, place) {
      if has_twelve(shop, tool) == has_twelve(shop, other) {
        wins_on_reading(shop, tool, other)
      } else {
        has_twelve(shop, tool)
      }
    }
  }
}

// The place that this machine has just started to cut a part for, if it has.
spec fn replacement_started(shop: Shop, tool: Tool) -> Place? {
  maker = shop.station(tool).machine
  if maker.activity is :cutting(:replacement(place, _)) and maker.hours_done == 0 {
    place
  } else {
    none
  }
}

spec fn leaves_replacements_to_finished(shop: Shop, tool: Tool) -> Bool {
  place = replacement_started(shop, tool) else return true
  has_twelve(shop, tool) or every other: Tool {
    not (has_twelve(shop, other) and can_cut(shop, other, place))
  }
}
