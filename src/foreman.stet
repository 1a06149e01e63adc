// Advice for the player. The foreman changes nothing, and knows only what the player can see.
import ./commissions { Design }
import ./goods { Good }
import ./parts { Microns, Tool }
import ./shop { Shop }
import ./upgrades { Upgrade }

// Three passes only undo the doubling that comes of having two parents, and a fourth barely keeps
// ahead of wear.
const passes_to_improve = 4
pub const advised_passes = 5

const advised_interval = 24
pub const interval_for_finest_clocks = 12

pub type Advice =
  | finish_more(Tool)
  | loosen_tolerance(Tool)
  | rebuild(Tool)
  | rebuild_for(Design, Tool)
  | inspect_sooner(Tool)
  | replace_sooner(Tool)
  | buy(Upgrade)
  | resume(Tool, Good)
  | inspect_for_clock(Tool)
  | stop_goods(Tool)

// What the shop is working toward. A wear limit under 3 earns less, and stopped goods earn nothing,
// but both help a commission. Unseen wear, or the wear of making goods, can lose the finest clocks.
table Aim      | least_wear_limit: Size | wants_goods: Bool | needs_care: Bool {
  earning      | 3                      | true              | false
  fine_clock   | 1                      | false             | false
  finest_clock | 1                      | false             | true
}

table aim_during(commission: Design?) -> Aim {
  none                                   => :earning
  some(:mantel) or some(:longcase)       => :fine_clock
  some(:regulator) or some(:chronometer) => :finest_clock
}

// The most pressing thing to do. This is his whole order of priority, and each of the functions
// below looks for one thing.
pub fn advice(workshop: Shop) -> Advice? {
  claim if result is some(given) { is_borne_out(given, workshop) }

  aim = aim_during(workshop.commissions.open?.commission.design)
  if too_few_passes(workshop, passes_to_improve) is some(found) { return found }
  if part_that_nothing_can_cut(workshop) is some(found) { return found }

  // All of one machine's upkeep comes before any of the next one's.
  for tool in Tool.all {
    upkeep = too_loose_to_work(workshop, tool)
      else making_scrap(workshop, tool)
      else wear_limit_too_high(workshop, tool, aim.least_wear_limit)
    if upkeep is not none { return upkeep }
  }

  if affordable_supply(workshop) is some(found) { return found }

  // A player may have stopped an order on purpose, so this mustn't hide the advice above.
  if aim.wants_goods and best_good_stopped(workshop) is some(found) { return found }
  if too_few_passes(workshop, advised_passes) is some(found) { return found }
  if aim.needs_care { rare_inspections(workshop) else goods_on_order(workshop) } else { none }
}

// He only judges how true a machine is by an inspection of the parts that it has now.
spec fn is_borne_out(given: Advice, workshop: Shop) -> Bool {
  match given {
    :rebuild(tool) =>
      workshop.station(tool).machine.inspection is some(last) and last.found.error() > 500
    :rebuild_for(design, tool) => workshop.station(tool).machine.inspection is some(last)
      and last.found.error() > design.tolerance
    :replace_sooner(tool) => workshop.station(tool).machine.inspection is not none
    else => true
  }
}

fn too_few_passes(workshop: Shop, passes: Size) -> Advice? {
  :finish_more(try Tool.all.first_where(tool => workshop.station(tool).orders.passes < passes))
}

// A machine that's yet to be inspected may turn out to be able to cut it.
fn part_that_nothing_can_cut(workshop: Shop) -> Advice? {
  if workshop.stations.any(station => station.machine.inspection is none) { return none }
  stuck = try workshop.spares.wanted().first_where(place => workshop.maker_for(place) is none)
  :loosen_tolerance(stuck.tool)
}

// A machine with no work doesn't wear, so no inspection will ever order its parts.
fn too_loose_to_work(workshop: Shop, tool: Tool) -> Advice? {
  if workshop.spares.queue.any(spare => spare.place.tool == tool) { return none }
  reading = try workshop.station(tool).machine.reading()
  if reading > Good.hinge.tolerance { return :rebuild(tool) }

  design = (try workshop.commissions.wanted_from(tool)).design
  if reading > design.tolerance { :rebuild_for(design, tool) } else { none }
}

fn making_scrap(workshop: Shop, tool: Tool) -> Advice? {
  interval = workshop.station(tool).orders.inspection_interval
  has_new_scrap = workshop.news.any(
    item => workshop.hour - item.hour < interval and item.event.scrapped_by() == tool
  )
  if has_new_scrap and interval > advised_interval { :inspect_sooner(tool) } else { none }
}

fn wear_limit_too_high(workshop: Shop, tool: Tool, least_limit: Size) -> Advice? {
  station = workshop.station(tool)
  reading = station.machine.reading() else return none
  limit = max(advised_wear_limit(reading), least_limit)
  if station.orders.wear_limit > limit { :replace_sooner(tool) } else { none }
}

// The truer a machine is, the more a micron matters. So a part should be replaced as soon as its
// wear is more than a tenth of the machine's reading.
fn advised_wear_limit(reading: Microns) -> Size { reading / 10 + 1 }

fn affordable_supply(workshop: Shop) -> Advice? {
  :buy(try Upgrade.all.first_where(upgrade => workshop.can_buy(upgrade)))
}

fn best_good_stopped(workshop: Shop) -> Advice? {
  for tool in Tool.all {
    station = workshop.station(tool)
    best = station.machine.best_paid_good(_ => true) else continue
    if not station.orders.wants(best) { return :resume(tool, best) }
  }

  none
}

fn rare_inspections(workshop: Shop) -> Advice? {
  for tool in Tool.all {
    interval = workshop.station(tool).orders.inspection_interval
    if interval > interval_for_finest_clocks { return :inspect_for_clock(tool) }
  }

  none
}

fn goods_on_order(workshop: Shop) -> Advice? {
  for tool in Tool.all {
    orders = workshop.station(tool).orders
    if Good.all.any(good => goods.suits(good, tool) and orders.wants(good)) {
      return :stop_goods(tool)
    }
  }

  none
}
