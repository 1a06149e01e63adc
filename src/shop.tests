// The shop's everyday work. Its commissions are in commissions.tests.
import ./testing/steward
import ./testing/twins { Move, Twins }

// Orders and inspections

test "a new shop inspects its machines, and then makes hinges" {
  var shop = Shop(1)
  shop.run_hour()
  expect shop.stations.all(station => station.machine.activity is :inspecting)
  run_for(edit shop, 7)
  expect shop.books.tally(:hinge).sold == 3 and shop.books.money == 6
}

test "a machine with no orders rests, and doesn't wear" {
  var shop = Shop(1)
  shop.toggle_good(:grinder, :hinge)
  run_for(edit shop, 110)
  expect shop.station(:grinder).readings == [300, 300, 300]
  expect shop.station(:drill).readings is [340, second, third] and 340 < second < third
}

test "an inspection that's asked for comes once, after the job in hand" {
  var shop = Shop(1)
  run_for(edit shop, 5)
  shop.request_inspection(:drill)
  run_for(edit shop, 6)
  expect shop.station(:drill).machine.inspection?.hour == 11
  run_for(edit shop, 30)
  expect shop.station(:drill).readings.size == 2 and shop.station(:lathe).readings.size == 1
}

test "a dial is turned for one machine alone, and copied without the others" {
  (tool, dial) = (each(Tool.all), each(Dial.all))
  var shop = Shop(1), turned = Orders {}
  turned.turn(dial, :down)
  shop.turn(tool, dial, :down)
  for other in Tool.all {
    expect shop.station(other).orders == if other == tool { turned } else { Orders {} }
  }

  for copied in Dial.all.filter(other => other != dial) { shop.copy_to_all(tool, copied) }
  expect shop.stations.count(station => station.orders == turned) == 1
  shop.copy_to_all(tool, dial)
  expect shop.stations.all(station => station.orders == turned)
}

// Sales and supplies

// Starts the lathe on a job at a reading of 400, and ends that job with this much unseen wear.
fn Shop.cut_on_worn_lathe(edit self, job: Job, wear: Microns) {
  @stations[0].machine.inspect()
  while @station(:lathe).machine.activity is not :idle { @work(:lathe) }
  @stations[0].machine.start(job)
  @stations[0].machine.wear_by(:bearing, wear)
  while @station(:lathe).machine.activity is not :idle { @work(:lathe) }
}

test "a piece is paid for at its tolerance, and is scrap a micron past it" {
  var good = Shop(1), bad = Shop(1)
  good.cut_on_worn_lathe(:for_sale(:hinge), 100)
  expect good.books.money == 2 and good.news.last()?.event == :first_sale(:hinge)
  bad.cut_on_worn_lathe(:for_sale(:hinge), 101)
  expect bad.books.money == 0 and bad.news.last()?.event == :scrapped(:lathe, :hinge, 501)
}

test "a clock takes twelve good pieces of each kind" {
  var shop = Shop(1)
  for _ in 0..12 {
    expect shop.books.sell_or_scrap(:arbor, 24, 24) and shop.books.sell_or_scrap(:wheel, 24, 24)
  }

  for error in 14..=25 { _ = shop.books.sell_or_scrap(:pinion, error, 24) }
  expect shop.clocks() == 0
  expect shop.books.sell_or_scrap(:pinion, 24, 24) and shop.clocks() == 1
}

test "an upgrade is paid for, and takes effect" {
  var shop = Shop(1)
  expect not shop.can_buy(:hands)
  while shop.books.money < 250 { shop.run_hour() }
  before = shop.books.money
  shop.buy(:hands)
  expect shop.books.money == before - 250 and shop.bench().hands == 2
}

test "an upgrade can be bought with exactly its price, and the best has no next" {
  var shop = Shop(1)
  for _ in 0..49 { _ = shop.books.sell_or_scrap(:hinge, 1, 500) }
  expect not shop.can_buy(:oil)
  _ = shop.books.sell_or_scrap(:hinge, 1, 500)
  shop.buy(:oil)
  expect shop.books.money == 0 and shop.levels == Levels { oil: 1 }

  for _ in 0..100 { _ = shop.books.sell_or_scrap(:arbor, 1, 24) }
  for _ in 0..2 { shop.buy(:oil) }
  expect shop.books.money == 13_000 and not shop.can_buy(:oil)
}

// Replacements

test "an inspection orders a part at the wear limit, and not a micron short of it" {
  (worn, other) = each((Slot.screw, Slot.bearing), (Slot.bearing, Slot.screw))
  var shop = Shop(1)
  shop.stations[1].orders.wear_limit = 12
  wear_part(edit shop, :drill, worn, 12)
  wear_part(edit shop, :drill, other, 11)
  run_for(edit shop, 4)
  expect shop.spares.queue.map(spare => spare.place) == [Place { tool: :drill, slot: worn }]
}

test "a replacement is cut on the truer of the other machines, finished and fitted" {
  (tool, expected_maker) = each((Tool.lathe, Tool.grinder), (Tool.grinder, Tool.drill))
  var shop = Shop(1)
  shop.request_rebuild(tool)
  run_for(edit shop, 50)
  last = shop.station(tool).machine.inspection else panic("it wasn't inspected again")
  for slot in Slot.all {
    part = shop.ledger.parts[last.found.part(slot).serial]
    expect part.origin is :cut(maker) and maker.tool == expected_maker
    expect part.passes == 3 and part.error == last.found.part(slot).error_when_new
  }
}

test "a replacement is cut at a reading that equals its Cut within, and not one above it" {
  (tolerance, maker): (Microns, Tool?) = each((300, some(Tool.grinder)), (299, none))
  var shop = Shop(1)
  shop.stations[0].orders.tolerance = tolerance
  run_for(edit shop, 4)
  expect shop.station(:grinder).machine.reading() == 300
  expect shop.maker_for(Place { tool: :lathe, slot: :screw }) == maker
}

test "a replacement waits until a machine can meet its tolerance" {
  var shop = Shop(1)
  steward.set_all(edit shop, :tolerance, 200)
  shop.request_rebuild(:lathe)
  run_for(edit shop, 40)
  expect shop.ledger.parts.size == 6 and shop.spares.wanted().size == 2
  steward.set_all(edit shop, :tolerance, 400)
  run_for(edit shop, 20)
  expect shop.ledger.parts.size == 8
}

test "a replacement inherits wear that no inspection has seen, and its record shows that" {
  var shop = Shop(1)
  place = Place { tool: :drill, slot: :screw }
  shop.spares.move_to(place, :cutting)
  shop.cut_on_worn_lathe(:replacement(place, 400), 17)
  setup = Setup { screw: Installed(0, 170), bearing: Installed { ..Installed(1, 230), error: 247 } }
  expect shop.ledger.parts[6].origin == :cut(Maker { tool: :lathe, setup, hour: 0 })
  expect shop.ledger.parts[6].error == 417 and shop.station(:lathe).machine.reading() == 400
}

// Wear

data Wear { microns: Size, knocks: List<Int> }

// What 50,000 hours of cutting do to the drill, if it's put back as it was after each.
fn measured_wear(oil: Level, error: Microns) -> Wear {
  var shop = Shop(1), wear = Wear { microns: 0, knocks: [] }
  shop.levels.oil = oil
  half = error / 2
  screw = Installed(shop.ledger.record(:machine_part(:screw), :came_with_shop(half)), half)
  bearing = Installed(shop.ledger.record(:machine_part(:bearing), :came_with_shop(half)), half)
  var drill = Machine(:drill, Setup { screw, bearing })
  drill.inspect()
  while drill.activity is not :idle { _ = drill.work(0) }
  drill.start(:replacement(Place { tool: :lathe, slot: :screw }, error))
  for _ in 0..50_000 {
    shop.stations[1].machine = drill
    shop.news.clear()
    shop.wear(:drill)
    gained = error_of_its_work(shop.station(:drill).machine) - error
    if shop.news.is_empty() { wear.microns += gained }
    if shop.news.size == 1 { wear.knocks.push(gained) }
  }

  wear
}

test "the oils let through 80, 60 and 40 percent of the wear, and don't soften knocks" {
  (oil, percent): (Level, Int) = each((1, 80), (2, 60), (3, 40))
  tallow = measured_wear(0, 600)
  oiled = measured_wear(oil, 600)
  expect (100 * oiled.microns / tallow.microns - percent).abs() <= 1

  // A knock is 5 to 25, and each part may also wear by one in that hour.
  expect oiled.knocks.size > 100 and oiled.knocks.min() == 5
  expect oiled.knocks.max() is some(hardest) and 25 <= hardest <= 27
}

test "a looser machine wears faster" {
  expect measured_wear(0, 600).microns > 2 * measured_wear(0, 60).microns
}

// Whole games

// Keeps its own list of what's installed, from the news alone, to check the ledger against.
fn run_audited_hour(edit shop: Shop, edit installed: [[Serial; 2]; 3]) {
  known = shop.ledger.parts.size
  shop.run_hour()
  for part in shop.ledger.parts[known..] {
    :cut(maker) = part.origin else panic("a part came from nowhere")
    expect [maker.setup.screw.serial, maker.setup.bearing.serial] == installed[Int(maker.tool)]
  }

  for item in shop.news.filter(item => item.hour == shop.hour) {
    :fitted(place, serial) = item.event else continue
    part = shop.ledger.parts[serial]
    expect part.kind == :machine_part(place.slot)
    expect part.origin is :cut(maker) and maker.tool != place.tool
    expect installed.all(serials => not serials.has(serial))
    installed[Int(place.tool)][Int(place.slot)] = serial
  }
}

test "whatever the player does, the records are true" (seed: Int, moves: List<Move>) {
  var shop = Shop(seed)
  var installed: [[Serial; 2]; 3] = [[0, 1], [2, 3], [4, 5]]
  for move in moves {
    match move {
      :wait(hours) => for _ in 0..hours { run_audited_hour(edit shop, edit installed) }
      :turn(tool, dial, direction) => shop.turn(tool, dial, direction)
      :toggle(tool, good) => shop.toggle_good(tool, good)
      :inspect(tool) => shop.request_inspection(tool)
      :rebuild(tool) => shop.request_rebuild(tool)
    }

    expect Set.of(shop.spares.queue.map(spare => spare.place)).size == shop.spares.queue.size
  }

  expect shop.books.money == Good.all.sum(good => shop.books.tally(good).sold * good.price)
}

// Runs a shop for 150 days on good orders, and buys whatever it can.
fn well_run(seed: Int, inspection_interval: Size) -> Shop {
  var shop = Shop(seed)
  steward.set_good_orders(edit shop, passes: 6)
  steward.set_all(edit shop, :inspection_interval, inspection_interval)
  steward.run_days(edit shop, 150)
  shop
}

test "good orders reach a clock, and each clock part is in the ledger" {
  shop = well_run(each(0..5), 24)
  expect shop.clocks() > 0
  for good in Good.all.filter(good => good.is_clock_part()) {
    tally = shop.books.tally(good)
    recorded = shop.ledger.parts.count(part => part.kind == :clock_part(good))
    expect recorded == tally.sold + tally.scrapped
  }
}

fn Shop.scrap(self) -> Int { Good.all.sum(good => @books.tally(good).scrapped) }

test "rare inspections make far more scrap" {
  seed = each(0..5)
  expect well_run(seed, 240).scrap() > 2 * well_run(seed, 24).scrap()
}

// Ruin and recovery

test "with no hand finishing, the whole shop drifts until it can't make a hinge" {
  var shop = Shop(each(0..5))
  steward.set_all(edit shop, :passes, 0)
  run_for(edit shop, 24 * 60)
  expect shop.stations.all(station => station.readings.last() is some(error) and error > 500)
}

test "a penniless shop that's as loose as can be is brought back by hand" {
  var shop = Shop(each(0..5))
  for edit station in shop.stations {
    for slot in Slot.all { station.machine.wear_by(slot, parts.max_error) }
  }

  steward.set_all(edit shop, :tolerance, parts.max_error)
  steward.set_all(edit shop, :passes, 12)
  for tool in Tool.all { shop.request_rebuild(tool) }

  // The first six parts take 39 days, and the machines that are mended first wear as they wait.
  run_for(edit shop, 24 * 120)
  expect shop.stations.all(station => station.readings.last() is some(error) and error < 300)
  expect shop.books.money > 0
}

fn Shop.turn_all_the_way(edit self, dial: Dial, direction: Direction) {
  for _ in 0..20 { @turn(:lathe, dial, direction) }
  @copy_to_all(:lathe, dial)
}

// Uses only what the keys can do, and buys nothing. Returns whether every machine has come to read
// better than the best of them did on the first day.
fn Shop.is_brought_back(edit self) -> Bool {
  @turn_all_the_way(:tolerance, :up)
  @turn_all_the_way(:passes, :up)
  @turn_all_the_way(:wear_limit, :up)
  ruined_at = @hour
  for tool in Tool.all { @request_inspection(tool) }

  for _ in 0..200 {
    run_for(edit self, 24)
    var true_count = 0
    for tool in Tool.all {
      last = @station(tool).machine.inspection else continue
      if last.hour <= ruined_at { continue }
      if last.found.error() < 300 { true_count += 1 } else { @request_rebuild(tool) }
    }

    if true_count == 3 { return true }
  }

  false
}

test "a shop that's ruined at any moment of any game can be brought back" (
  seed: Int,
  moves: List<Move>,
  damage: List<(Tool, Slot, Microns)>,
  is_total: Bool,
) {
  var twins = Twins(seed)
  for move in moves { twins.play(move) }

  var shop = twins.shop
  for (tool, slot, amount) in damage { wear_part(edit shop, tool, slot, amount) }
  if is_total {
    for edit station in shop.stations {
      for slot in Slot.all { station.machine.wear_by(slot, parts.max_error) }
    }
  }

  expect shop.is_brought_back()
}
