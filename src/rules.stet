// The terms in which the shop's claims are written. None of this is shared with the code that they
// check, so that one slip can't change both.
part of shop

// What the job that ends on this machine has earned, going by the machine's real parts as it ends.
spec fn owed(before: Shop, after: Shop, tool: Tool) -> Int {
  :for_sale(good) = before.station(tool).machine.ending_job() else return 0
  real = after.station(tool).machine.real_parts()
  if real.screw.error + real.bearing.error <= good.tolerance { good.price } else { 0 }
}

spec fn leaves_others(before: Shop, after: Shop, tool: Tool) -> Bool {
  every other: Tool {
    other == tool or identical(after.station(other), before.station(other))
  }
}

// What kind of part the job that ends on this machine has made, if it's one that gets a record.
spec fn part_made(before: Shop, tool: Tool) -> Kind? {
  match before.station(tool).machine.ending_job() {
    some(:replacement(place, _)) => :machine_part(place.slot)
    some(:for_sale(good)) if good is :arbor | :wheel | :pinion => :clock_part(good)
    else => none
  }
}

// How many parts the first few machines have made.
spec fn parts_made(before: Shop, machines: Int) -> Int {
  Tool.all.count(tool => Int(tool) < machines and part_made(before, tool) is not none)
}

// If this machine has made a part, that record names the machine, the hour and its real parts.
spec fn is_recorded(records: [Part], serial: Int, before: Shop, after: Shop, tool: Tool) -> Bool {
  kind = part_made(before, tool) else return true
  0 <= serial < records.size
    and records[serial].kind == kind
    and records[serial].origin is :cut(maker)
    and maker.tool == tool
    and maker.hour == after.hour
    and maker.setup == after.station(tool).machine.real_parts()
}

// The ledger has gained a true record of each part that the first few machines made, and no other.
spec fn gains_records(records: [Part], before: Shop, after: Shop, machines: Int) -> Bool {
  known = before.ledger.parts.size
  records.size == known + parts_made(before, machines) and every tool: Tool {
    if Int(tool) < machines {
      is_recorded(records, known + parts_made(before, Int(tool)), before, after, tool)
    }
  }
}

// A replacement that has just been started is within the "Cut within" of the machine that it's for,
// going by its maker's last inspection.
spec fn starts_within_orders(shop: Shop, tool: Tool) -> Bool {
  maker = shop.station(tool).machine
  :cutting(:replacement(place, tolerance)) = maker.activity else return true
  if maker.hours_done == 0 {
    tolerance == shop.station(place.tool).orders.tolerance
      and maker.inspection is some(last)
      and last.found.error() <= tolerance
  }
}

// Nothing interrupts a machine, or changes its job.
spec fn carries_on(before: Machine, after: Machine) -> Bool {
  if before.hours_done + 1 < before.activity.hours() {
    after.activity == before.activity and after.hours_done == before.hours_done + 1
  } else {
    after.hours_done == 0
  }
}

spec fn keeps_orders(before: Shop, after: Shop) -> Bool {
  every tool: Tool {
    identical(after.station(tool).orders, before.station(tool).orders)
  }
}

// An hour's work ends a job, but doesn't start the next.
spec fn has_worked(before: Station, after: Station) -> Bool {
  carries_on(before.machine, after.machine)
    and (after.machine.activity is :idle) == (after.machine.hours_done == 0)
    and identical(after.orders, before.orders)
    and has_only_worn(before.machine, after.machine)
}

// It has the same parts, no truer than they were, and they only wear while it cuts.
spec fn has_only_worn(before: Machine, after: Machine) -> Bool {
  machine.is_worn_from(before.real_parts(), after.real_parts())
    and (before.activity is :cutting(_) or after.real_parts() == before.real_parts())
}

spec fn is_made_for(records: [Part], serial: Serial, tool: Tool, slot: Slot) -> Bool {
  serial < records.size
    and records[serial].kind == :machine_part(slot)
    and if records[serial].origin is :cut(maker) { maker.tool != tool }
}

// It went in with the error that the ledger has for it, and is no truer now.
spec fn is_as_recorded(records: [Part], part: Installed, tool: Tool, slot: Slot) -> Bool {
  is_made_for(records, part.serial, tool, slot)
    and records[part.serial].error == part.error_when_new
    and part.error_when_new <= part.error
}

spec fn has_recorded_parts(machine: Machine, records: [Part]) -> Bool {
  is_as_recorded(records, machine.real_parts().screw, machine.tool, :screw)
    and is_as_recorded(records, machine.real_parts().bearing, machine.tool, :bearing)
}

spec fn real_part(station: Station, slot: Slot) -> Installed {
  match slot {
    :screw => station.machine.real_parts().screw
    :bearing => station.machine.real_parts().bearing
  }
}

// It's in no machine, and is younger than the part that it will replace.
spec fn is_new_for_place(spare: Spare, stations: [Station; 3], records: [Part]) -> Bool {
  serial = spare.stage.part() else return true
  place = spare.place
  is_made_for(records, serial, place.tool, place.slot)
    and records[serial].origin is :cut(_)
    and real_part(stations[Int(place.tool)], place.slot).serial < serial
    and every station in stations { real_part(station, place.slot).serial != serial }
}

// Each of a machine's parts is the one that it had, and no truer, or else a younger one, unworn.
spec fn only_wears_or_renews(before: Station, after: Station) -> Bool {
  every slot: Slot {
    (was, now) = (real_part(before, slot), real_part(after, slot))
    if now.serial == was.serial {
      now.error >= was.error
    } else {
      now.serial > was.serial
        and now.error == now.error_when_new
        and after.machine.activity == :fitting(slot)
    }
  }
}
