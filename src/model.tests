// A plain second version of the shop, written from NOTES.md and README.md, which
// shop_and_model.tests plays beside the real one. It borrows the game's data types, but none of its
// functions or figures, so that one slip can't change both. It has to roll its dice in the same
// order.
import random
import ./books { Tally }
import ./commissions { Commission, Delivery, Design }
import ./goods { Good }
import ./ledger { Kind, Maker, Part }
import ./machine { Activity, Inspection, Job, Place }
import ./orders { Orders }
import ./parts { Installed, Setup, Slot, Tool }
import ./shop { Event, News }
import ./upgrades { Levels }

data Terms { tolerance: Int, hours: Int, price: Int, makers: Str }

table terms(good: Good) -> Terms {
  :hinge  => Terms { tolerance: 500, hours: 4, price: 2, makers: "lathe drill grinder" }
  :axle   => Terms { tolerance: 260, hours: 5, price: 5, makers: "lathe grinder" }
  :lock   => Terms { tolerance: 180, hours: 6, price: 10, makers: "lathe drill" }
  :shears => Terms { tolerance: 120, hours: 6, price: 16, makers: "drill grinder" }
  :valve  => Terms { tolerance: 75, hours: 8, price: 34, makers: "lathe grinder" }
  :gauge  => Terms { tolerance: 45, hours: 10, price: 70, makers: "lathe drill grinder" }
  :arbor  => Terms { tolerance: 24, hours: 14, price: 180, makers: "lathe" }
  :wheel  => Terms { tolerance: 24, hours: 14, price: 180, makers: "drill" }
  :pinion => Terms { tolerance: 24, hours: 14, price: 180, makers: "grinder" }
}

pub data Bargain { tolerance: Int, days: Int, outlay: Int, fee: Int }

pub table bargain(design: Design) -> Bargain {
  :mantel      => Bargain { tolerance: 18, days: 16, outlay: 2000, fee: 6000 }
  :longcase    => Bargain { tolerance: 14, days: 18, outlay: 6000, fee: 16_000 }
  :regulator   => Bargain { tolerance: 11, days: 22, outlay: 20_000, fee: 45_000 }
  :chronometer => Bargain { tolerance: 9, days: 40, outlay: 75_000, fee: 160_000 }
}

// By machine.
const clock_parts = [Good.arbor, :wheel, :pinion]

// By machine, and then screw and bearing.
const starting_errors = [[170, 230], [180, 160], [160, 140]]
const strains = [[110, 65], [85, 85], [65, 130]]

pub data ModelMachine {
  parts: [Installed; 2],
  inspection: Inspection? = none,
  readings: List<Size> = [],
  is_inspection_requested: Bool = false,
  activity: Activity = :idle,
  free_at: Int = 0,
}

pub data CutPart { place: Place, serial: Size, hours: Size = 0, is_ready: Bool = false }

pub data Model {
  dice: random.Rng,
  hour: Size = 0,
  machines: List<ModelMachine> = [],
  records: List<Part> = [],
  wanted: List<Place> = [],
  bench: List<CutPart> = [],
  income: Int = 0,
  tallies: List<Tally> = List.filled(9, Tally {}),
  // Good clock parts lie in these bins, by machine, until there are twelve in each.
  bins: [Int; 3] = [0, 0, 0],
  clocks: Size = 0,
  commissions_taken: Size = 0,
  commission: Commission? = none,
  hours_left: Int = 0,
  set_aside: [List<Size>; 3] = [[], [], []],
  delivered: List<Delivery> = [],
  // These are only the last hour's.
  news: List<News> = [],
}

pub fn Model.new(seed: Int) -> Model {
  var model = Model { dice: random.new(seed) }
  for errors in starting_errors {
    first = model.records.size
    for slot in Slot.all {
      error = errors[Int(slot)]
      model.records.push(Part {
        kind: :machine_part(slot),
        origin: :came_with_shop(error),
        generation: 0,
        error,
      })
    }

    model.machines.push(ModelMachine { parts: [model.unworn(first), model.unworn(first + 1)] })
  }

  model
}

fn Model.unworn(self, serial: Size) -> Installed {
  Installed { serial, error_when_new: @records[serial].error, error: @records[serial].error }
}

pub fn ModelMachine.setup(self) -> Setup { Setup { screw: @parts[0], bearing: @parts[1] } }

fn error_of(setup: Setup) -> Int { min(setup.screw.error + setup.bearing.error, 2000) }

pub fn Model.order(edit self, place: Place) {
  is_being_cut = @machines.any(m => m.activity is :cutting(:replacement(to, _)) and to == place)
  if not is_being_cut and @bench.all(part => part.place != place) { @wanted.push_unique(place) }
}

pub fn Model.take_commission(edit self, design: Design) {
  @commissions_taken += 1
  @commission = Commission { number: @commissions_taken, design }
  @hours_left = 24 * bargain(design).days
}

pub fn Model.lapse(edit self) {
  lapsed = @commission.take() else return
  @report(:lapsed(lapsed.design))
  for at in 0..3 { @bins[at] += replace(edit @set_aside[at], []).size }
  @assemble_clocks()
}

pub fn Model.run_hour(edit self, orders: [Orders], levels: Levels) {
  @hour += 1
  @news.clear()
  for tool in Tool.all {
    if @machines[Int(tool)].activity is :cutting(_) { @wear(tool, 100 - 20 * levels.oil) }
    if @machines[Int(tool)].free_at == @hour { @end_activity(tool, orders[Int(tool)]) }
  }

  if @commission is some(open) and @set_aside.sum(serials => serials.size) == 36 {
    pieces = replace(edit @set_aside, [[], [], []])
    @delivered.push(Delivery { design: open.design, hour: @hour, pieces })
    @income += bargain(open.design).fee
    @report(:delivered(open.design))
    @commission = none
  }

  @hours_left -= 1
  if @hours_left == 0 { @lapse() }

  @finish_by_hand(orders, levels.hands + 1, [60, 28, 14, 4][levels.abrasive])
  for tool in Tool.all {
    if @machines[Int(tool)].activity is :idle { @choose_activity(tool, orders) }
  }
}

fn Model.report(edit self, event: Event) { @news.push(News { hour: @hour, event }) }

fn Model.wear(edit self, tool: Tool, percent: Int) {
  for slot in Slot.all {
    strain = strains[Int(tool)][Int(slot)] + error_of(@machines[Int(tool)].setup()) / 3
    var microns = if @dice.below(1000) < strain * percent / 100 { 1 } else { 0 }
    if @dice.below(700) == 0 {
      microns += @dice.between(5, 25)
      @report(:knock(Place { tool, slot }))
    }

    edit part = @machines[Int(tool)].parts[Int(slot)]
    part.error = min(part.error + microns, 2000)
  }
}

fn Model.end_activity(edit self, tool: Tool, orders: Orders) {
  setup = @machines[Int(tool)].setup()
  match replace(edit @machines[Int(tool)].activity, :idle) {
    :idle | :fitting(_) => {}
    :inspecting => {
      edit inspected = @machines[Int(tool)]
      inspected.inspection = Inspection { hour: @hour, found: setup }
      inspected.readings.push(error_of(setup))
      inspected.is_inspection_requested = false
      for slot in Slot.all {
        part = @machines[Int(tool)].parts[Int(slot)]
        if part.error - part.error_when_new >= orders.wear_limit { @order(Place { tool, slot }) }
      }
    }
    :cutting(:replacement(place, _)) => {
      @bench.push(CutPart { place, serial: @records.size })
      @record(:machine_part(place.slot), tool)
    }
    :cutting(:for_sale(good)) => {
      if good is :arbor | :wheel | :pinion { @record(:clock_part(good), tool) }
      @sell(good, tool, error_of(setup))
    }
    :cutting(:commissioned(commission)) => {
      @record(:commissioned_part(clock_parts[Int(tool)], commission.design), tool)
      @sell_for(commission, tool, error_of(setup))
    }
  }
}

fn Model.record(edit self, kind: Kind, tool: Tool) {
  setup = @machines[Int(tool)].setup()
  generation =
    1 + max(@records[setup.screw.serial].generation, @records[setup.bearing.serial].generation)
  origin = Maker { tool, setup, hour: @hour }
  @records.push(Part { kind, origin: :cut(origin), generation, error: error_of(setup) })
}

fn Model.sell(edit self, good: Good, tool: Tool, error: Int) {
  if error > terms(good).tolerance {
    @tallies[Int(good)].scrapped += 1
    return @report(:scrapped(tool, good, error))
  }

  @income += terms(good).price
  @tallies[Int(good)].sold += 1
  sold = @tallies[Int(good)].sold
  if sold == 1 { @report(:first_sale(good)) }

  if clock_parts.has(good) { @bins[Int(tool)] += 1 }
  @assemble_clocks()
}

fn Model.sell_for(edit self, commission: Commission, tool: Tool, error: Int) {
  good = clock_parts[Int(tool)]
  if error > bargain(commission.design).tolerance {
    @tallies[Int(good)].scrapped += 1
    return @report(:scrapped_for(commission.design, tool, error))
  }

  @income += 180
  @tallies[Int(good)].sold += 1
  if @commission == commission { return @set_aside[Int(tool)].push(@records.size - 1) }
  @bins[Int(tool)] += 1
  @assemble_clocks()
}

fn Model.assemble_clocks(edit self) {
  while @bins.all(count => count >= 12) {
    for edit count in @bins { count -= 12 }
    @clocks += 1
    @report(:clock(@clocks))
  }
}

fn Model.finish_by_hand(edit self, orders: [Orders], hands: Int, finest: Int) {
  var in_hand = 0
  for edit cut in @bench {
    edit part = @records[cut.serial]
    if part.passes >= orders[Int(cut.place.tool)].passes or part.error <= finest {
      cut.is_ready = true
    }

    if cut.is_ready or in_hand == hands { continue }
    in_hand += 1
    cut.hours += 1
    if cut.hours == 2 * (part.passes + 1) {
      cut.hours = 0
      part.passes += 1
      part.error = max(part.error - part.error.ceil_div(5), finest)
    }
  }
}

fn Model.begin(edit self, tool: Tool, activity: Activity, hours: Int) {
  @machines[Int(tool)].activity = activity
  @machines[Int(tool)].free_at = @hour + hours
}

fn Model.choose_activity(edit self, tool: Tool, orders: [Orders]) {
  if @bench.find_where(cut => cut.is_ready and cut.place.tool == tool) is some(at) {
    cut = @bench.remove(at)
    @machines[Int(tool)].parts[Int(cut.place.slot)] = @unworn(cut.serial)
    @machines[Int(tool)].inspection = none
    @report(:fitted(cut.place, cut.serial))
    return @begin(tool, :fitting(cut.place.slot), 2)
  }

  last = @machines[Int(tool)].inspection else return @begin(tool, :inspecting, 3)
  is_due = @hour >= last.hour + orders[Int(tool)].inspection_interval
  if is_due or @machines[Int(tool)].is_inspection_requested { return @begin(tool, :inspecting, 3) }

  reading = error_of(last.found)
  for at in 0..@wanted.size {
    place = @wanted[at]
    tolerance = orders[Int(place.tool)].tolerance
    if reading <= tolerance and @cutter_for(place.tool, tolerance) == tool {
      @wanted.remove(at)
      return @begin(tool, :cutting(Job.replacement(place, tolerance)), 4)
    }
  }

  if @commission is some(open)
      and @set_aside[Int(tool)].size < 12
      and reading <= bargain(open.design).tolerance {
    return @begin(tool, :cutting(:commissioned(open)), 14)
  }

  // The goods are listed from the worst paid to the best.
  for good in Good.all.reversed() {
    is_on_order = not orders[Int(tool)].stopped_goods.has(good)
    if is_on_order and terms(good).makers.contains(tool.name) and reading <= terms(good).tolerance {
      return @begin(tool, :cutting(:for_sale(good)), terms(good).hours)
    }
  }
}

fn Model.cutter_for(self, tool: Tool, tolerance: Int) -> Tool {
  done = Tool.all.filter(
    other => other != tool
      and @set_aside[Int(other)].size == 12
      and @machines[Int(other)].inspection is some(last)
      and error_of(last.found) <= tolerance
  )
  if done is [only] { only } else { @truer_of_others(tool) }
}

fn Model.truer_of_others(self, tool: Tool) -> Tool {
  (first, second): (Tool, Tool) = match tool {
    :lathe => (:drill, :grinder)
    :drill => (:lathe, :grinder)
    :grinder => (:lathe, :drill)
  }

  of_first = @machines[Int(first)].inspection else return second
  of_second = @machines[Int(second)].inspection else return first
  if error_of(of_second.found) < error_of(of_first.found) { second } else { first }
}
