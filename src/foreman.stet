// Advice for the player. The foreman changes nothing, and knows only what the player can see.
import ./commissions { Design }
import ./goods { Good }
import ./parts { Tool }
import ./shop { Shop }
import ./upgrades { Upgrade }

// Three passes only undo the doubling that comes of having two parents, and a fourth barely keeps
// ahead of wear.
const passes_to_improve = 4
pub const advised_passes = 5

const advised_interval = 24
pub const interval_for_finest_clocks = 12

// A lower limit earns less, unless a commission needs the accuracy.
const least_paying_wear_limit = 3

pub type Advice =
  | finish_more(Tool)
  | loosen_tolerance(Tool)
  | rebuild(Tool)
  | rebuild_for(Design, Tool)
  | inspect_sooner(Tool)
  | replace_sooner(Tool)
  | buy(Upgrade)
  | resume(Tool, Good)
  | inspect_for_clock(Tool)
  | stop_goods(Tool)

// The most pressing thing to do.
pub fn advice(workshop: Shop) -> Advice? {
  claim if result is some(given) { is_borne_out(given, workshop) }

  if with_fewer_passes(workshop, passes_to_improve) is some(tool) { return :finish_more(tool) }

  for place in workshop.spares.wanted() {
    if is_all_inspected(workshop) and workshop.maker_for(place) is none {
      return :loosen_tolerance(place.tool)
    }
  }

  for tool in Tool.all {
    if upkeep_advice(workshop, tool) is some(found) { return found }
  }

  for upgrade in Upgrade.all {
    if workshop.can_buy(upgrade) { return :buy(upgrade) }
  }

  // A player may have stopped an order on purpose, so this mustn't hide the advice above. During a
  // commission, stopping goods saves wear.
  if workshop.commissions.open is none {
    for tool in Tool.all {
      if good_to_resume(workshop, tool) is some(good) { return :resume(tool, good) }
    }
  }

  if with_fewer_passes(workshop, advised_passes) is some(tool) { return :finish_more(tool) }
  finest_clock_advice(workshop)
}

// He only judges how true a machine is by an inspection of the parts that it has now.
spec fn is_borne_out(given: Advice, workshop: Shop) -> Bool {
  match given {
    :rebuild(tool) =>
      workshop.station(tool).machine.inspection is some(last) and last.found.error() > 500
    :rebuild_for(design, tool) => workshop.station(tool).machine.inspection is some(last)
      and last.found.error() > design.tolerance
    :replace_sooner(tool) => workshop.station(tool).machine.inspection is not none
    else => true
  }
}

fn with_fewer_passes(workshop: Shop, passes: Size) -> Tool? {
  Tool.all.first_where(tool => workshop.station(tool).orders.passes < passes)
}

fn is_all_inspected(workshop: Shop) -> Bool {
  workshop.stations.all(station => station.machine.inspection is not none)
}

fn upkeep_advice(workshop: Shop, tool: Tool) -> Advice? {
  claim if result is some(given) { is_borne_out(given, workshop) }

  station = workshop.station(tool)
  reading = station.machine.reading()

  // A machine with no work doesn't wear, so no inspection will ever order its parts.
  has_spare_coming = workshop.spares.queue.any(spare => spare.place.tool == tool)
  is_useless = reading is some(error) and error > Good.hinge.tolerance
  if is_useless and not has_spare_coming { return :rebuild(tool) }
  if workshop.commissions.wanted_from(tool) is some(commission) and not has_spare_coming {
    design = commission.design
    if reading is some(error) and error > design.tolerance { return :rebuild_for(design, tool) }
  }

  interval = station.orders.inspection_interval
  has_new_scrap = workshop.news.any(
    item => workshop.hour - item.hour < interval and item.event.scrapped_by() == tool
  )
  if has_new_scrap and interval > advised_interval { return :inspect_sooner(tool) }
  least_limit = if workshop.commissions.open is none { least_paying_wear_limit } else { 1 }
  advised_limit = max((try reading) / 10 + 1, least_limit)
  if station.orders.wear_limit > advised_limit { :replace_sooner(tool) } else { none }
}

// Unseen wear, and the wear of making goods, can cost a shop one of these clocks.
fn finest_clock_advice(workshop: Shop) -> Advice? {
  open = try workshop.commissions.open
  if open.commission.design is not :regulator | :chronometer { return none }

  for tool in Tool.all {
    if workshop.station(tool).orders.inspection_interval > interval_for_finest_clocks {
      return :inspect_for_clock(tool)
    }
  }

  :stop_goods(try Tool.all.first_where(tool => has_goods_on_order(workshop, tool)))
}

fn has_goods_on_order(workshop: Shop, tool: Tool) -> Bool {
  Good.all.any(good => goods.suits(good, tool) and workshop.station(tool).orders.wants(good))
}

// The best-paid good that a machine may take, if that's stopped.
fn good_to_resume(workshop: Shop, tool: Tool) -> Good? {
  station = workshop.station(tool)
  possible = Good.all.filter(good => station.machine.may_take(:for_sale(good)))
  best = try possible.max_by(good => good.price)
  if station.orders.wants(best) { none } else { best }
}
