import ./books { Tally }
import ./testing/steward
import ./testing/twins { Move, Twins }

fn Shop.run_for(edit self, hours: Size) {
  for _ in 0..hours { @run_hour() }
}

test "a new shop inspects its machines, and then makes hinges" {
  var shop = Shop(1)
  shop.run_hour()
  expect shop.stations.all(station => station.machine.activity is :inspecting)
  shop.run_for(7)
  expect shop.books.tally(:hinge).sold == 3 and shop.books.money == 6
}

test "a machine with no orders rests, and doesn't wear" {
  var shop = Shop(1)
  shop.toggle_good(:grinder, :hinge)
  shop.run_for(110)
  expect shop.station(:grinder).readings == [300, 300, 300]
  expect shop.station(:drill).readings is [340, second, third] and 340 < second < third
}

test "an inspection that's asked for comes once, after the job in hand" {
  var shop = Shop(1)
  shop.run_for(5)
  shop.request_inspection(:drill)
  shop.run_for(6)
  expect shop.station(:drill).machine.inspection?.hour == 11
  shop.run_for(30)
  expect shop.station(:drill).readings.size == 2 and shop.station(:lathe).readings.size == 1
}

test "a replacement is cut on the truer of the other machines, finished and fitted" {
  (tool, expected_maker) = each((Tool.lathe, Tool.grinder), (Tool.grinder, Tool.drill))
  var shop = Shop(1)
  shop.request_rebuild(tool)
  shop.run_for(50)
  last = shop.station(tool).machine.inspection else panic("it wasn't inspected again")
  for slot in Slot.all {
    part = shop.ledger.parts[last.found.part(slot).serial]
    expect part.origin is :cut(maker) and maker.tool == expected_maker
    expect part.passes == 3 and part.error == last.found.part(slot).error_when_new
  }
}

test "a replacement waits until a machine can meet its tolerance" {
  var shop = Shop(1)
  steward.set_all(edit shop, :tolerance, 200)
  shop.request_rebuild(:lathe)
  shop.run_for(40)
  expect shop.ledger.parts.size == 6 and shop.spares.wanted().size == 2
  steward.set_all(edit shop, :tolerance, 400)
  shop.run_for(20)
  expect shop.ledger.parts.size == 8
}

test "with no hand finishing, the whole shop drifts until it can't make a hinge" {
  var shop = Shop(each(0..5))
  steward.set_all(edit shop, :passes, 0)
  shop.run_for(24 * 60)
  expect shop.stations.all(station => station.readings.last() is some(error) and error > 500)
}

test "a penniless shop that's as loose as can be is brought back by hand" {
  var shop = Shop(each(0..5))
  for edit station in shop.stations {
    for slot in Slot.all { station.machine.wear_by(slot, parts.max_error) }
  }

  steward.set_all(edit shop, :tolerance, parts.max_error)
  steward.set_all(edit shop, :passes, 12)
  for tool in Tool.all { shop.request_rebuild(tool) }

  // The first six parts take 39 days, and the machines that are mended first wear as they wait.
  shop.run_for(24 * 120)
  expect shop.stations.all(station => station.readings.last() is some(error) and error < 300)
  expect shop.books.money > 0
}

// Keeps its own list of what's installed, from the news alone, to check the ledger against.
fn run_audited_hour(edit shop: Shop, edit installed: [[Serial; 2]; 3]) {
  known = shop.ledger.parts.size
  shop.run_hour()
  for part in shop.ledger.parts[known..] {
    :cut(maker) = part.origin else panic("a part came from nowhere")
    expect [maker.setup.screw.serial, maker.setup.bearing.serial] == installed[Int(maker.tool)]
  }

  for item in shop.news.filter(item => item.hour == shop.hour) {
    :fitted(place, serial) = item.event else continue
    part = shop.ledger.parts[serial]
    expect part.kind == :machine_part(place.slot)
    expect part.origin is :cut(maker) and maker.tool != place.tool
    expect installed.all(serials => not serials.has(serial))
    installed[Int(place.tool)][Int(place.slot)] = serial
  }
}

test "whatever the player does, the records are true" (seed: Int, moves: List<Move>) {
  var shop = Shop(seed)
  var installed: [[Serial; 2]; 3] = [[0, 1], [2, 3], [4, 5]]
  for move in moves {
    match move {
      :wait(hours) => for _ in 0..hours { run_audited_hour(edit shop, edit installed) }
      :turn(tool, dial, direction) => shop.turn(tool, dial, direction)
      :toggle(tool, good) => shop.toggle_good(tool, good)
      :inspect(tool) => shop.request_inspection(tool)
      :rebuild(tool) => shop.request_rebuild(tool)
    }

    expect Set.of(shop.spares.queue.map(spare => spare.place)).size == shop.spares.queue.size
  }

  expect shop.books.money == Good.all.sum(good => shop.books.tally(good).sold * good.price)
}

test "an upgrade is paid for, and takes effect" {
  var shop = Shop(1)
  expect not shop.can_buy(:hands)
  while shop.books.money < 250 { shop.run_hour() }
  before = shop.books.money
  shop.buy(:hands)
  expect shop.books.money == before - 250 and shop.bench().hands == 2
}

// Runs a shop for 150 days on good orders, and buys whatever it can.
fn well_run(seed: Int, inspection_interval: Size) -> Shop {
  var shop = Shop(seed)
  steward.set_good_orders(edit shop, passes: 6)
  steward.set_all(edit shop, :inspection_interval, inspection_interval)
  steward.run_days(edit shop, 150)
  shop
}

test "good orders reach a clock, and each clock part is in the ledger" {
  shop = well_run(each(0..5), 24)
  expect shop.clocks() > 0
  for good in Good.all.filter(good => good.is_clock_part()) {
    tally = shop.books.tally(good)
    recorded = shop.ledger.parts.count(part => part.kind == :clock_part(good))
    expect recorded == tally.sold + tally.scrapped
  }
}

fn Shop.scrap(self) -> Int { Good.all.sum(good => @books.tally(good).scrapped) }

test "rare inspections make far more scrap" {
  seed = each(0..5)
  expect well_run(seed, 240).scrap() > 2 * well_run(seed, 24).scrap()
}

// Starts the lathe on a job at a reading of 400, and ends that job with this much unseen wear.
fn Shop.cut_on_worn_lathe(edit self, job: Job, wear: Microns) {
  @stations[0].machine.inspect()
  while @station(:lathe).machine.activity is not :idle { @work(:lathe) }
  @stations[0].machine.start(job)
  @stations[0].machine.wear_by(:bearing, wear)
  while @station(:lathe).machine.activity is not :idle { @work(:lathe) }
}

test "a piece is paid for at its tolerance, and is scrap a micron past it" {
  var good = Shop(1), bad = Shop(1)
  good.cut_on_worn_lathe(:for_sale(:hinge), 100)
  expect good.books.money == 2 and good.news.last()?.event == :first_sale(:hinge)
  bad.cut_on_worn_lathe(:for_sale(:hinge), 101)
  expect bad.books.money == 0 and bad.news.last()?.event == :scrapped(:lathe, :hinge, 501)
}

test "a replacement inherits wear that no inspection has seen, and its record shows that" {
  var shop = Shop(1)
  place = Place { tool: :drill, slot: :screw }
  shop.spares.move_to(place, :cutting)
  shop.cut_on_worn_lathe(:replacement(place, 400), 17)
  setup = Setup { screw: Installed(0, 170), bearing: Installed { ..Installed(1, 230), error: 247 } }
  expect shop.ledger.parts[6].origin == :cut(Maker { tool: :lathe, setup, hour: 0 })
  expect shop.ledger.parts[6].error == 417 and shop.station(:lathe).machine.reading() == 400
}

test "a replacement is cut at a reading that equals its Cut within, and not one above it" {
  (tolerance, maker): (Microns, Tool?) = each((300, some(Tool.grinder)), (299, none))
  var shop = Shop(1)
  shop.stations[0].orders.tolerance = tolerance
  shop.run_for(4)
  expect shop.station(:grinder).machine.reading() == 300
  expect shop.maker_for(Place { tool: :lathe, slot: :screw }) == maker
}

test "an inspection orders a part at the wear limit, and not a micron short of it" {
  (worn, other) = each((Slot.screw, Slot.bearing), (Slot.bearing, Slot.screw))
  var shop = Shop(1)
  shop.stations[1].orders.wear_limit = 12
  shop.stations[1].machine.wear_by(worn, 12)
  shop.stations[1].machine.wear_by(other, 11)
  shop.run_for(4)
  expect shop.spares.queue.map(spare => spare.place) == [Place { tool: :drill, slot: worn }]
}

test "an upgrade can be bought with exactly its price, and the best has no next" {
  var shop = Shop(1)
  for _ in 0..49 { _ = shop.books.deliver(:hinge, 1, 500) }
  expect not shop.can_buy(:oil)
  _ = shop.books.deliver(:hinge, 1, 500)
  shop.buy(:oil)
  expect shop.books.money == 0 and shop.levels == Levels { oil: 1 }

  for _ in 0..100 { _ = shop.books.deliver(:arbor, 1, 24) }
  for _ in 0..2 { shop.buy(:oil) }
  expect shop.books.money == 13_000 and not shop.can_buy(:oil)
}

test "a clock takes twelve good pieces of each kind" {
  var shop = Shop(1)
  for _ in 0..12 {
    expect shop.books.deliver(:arbor, 24, 24) and shop.books.deliver(:wheel, 24, 24)
  }

  for error in 14..=25 { _ = shop.books.deliver(:pinion, error, 24) }
  expect shop.clocks() == 0
  expect shop.books.deliver(:pinion, 24, 24) and shop.clocks() == 1
}

data Wear { microns: Size, knocks: List<Int> }

// What 50,000 hours of cutting do to the drill, if it's put back as it was after each.
fn measured_wear(oil: Level, error: Microns) -> Wear {
  var shop = Shop(1), wear = Wear { microns: 0, knocks: [] }
  shop.levels.oil = oil
  half = error / 2
  screw = Installed(shop.ledger.record(:machine_part(:screw), :came_with_shop(half)), half)
  bearing = Installed(shop.ledger.record(:machine_part(:bearing), :came_with_shop(half)), half)
  var drill = Machine(:drill, Setup { screw, bearing })
  drill.inspect()
  while drill.activity is not :idle { _ = drill.work(0) }
  drill.start(:replacement(Place { tool: :lathe, slot: :screw }, error))
  for _ in 0..50_000 {
    shop.stations[1].machine = drill
    shop.news.clear()
    shop.wear(:drill)
    gained = error_of_its_work(shop.station(:drill).machine) - error
    if shop.news.is_empty() { wear.microns += gained }
    if shop.news.size == 1 { wear.knocks.push(gained) }
  }

  wear
}

test "the oils let through 80, 60 and 40 percent of the wear, and don't soften knocks" {
  (oil, percent): (Level, Int) = each((1, 80), (2, 60), (3, 40))
  tallow = measured_wear(0, 600)
  oiled = measured_wear(oil, 600)
  expect (100 * oiled.microns / tallow.microns - percent).abs() <= 1

  // A knock is 5 to 25, and each part may also wear by one in that hour.
  expect oiled.knocks.size > 100 and oiled.knocks.min() == 5
  expect oiled.knocks.max() is some(hardest) and 25 <= hardest <= 27
}

test "a looser machine wears faster" {
  expect measured_wear(0, 600).microns > 2 * measured_wear(0, 60).microns
}

fn Shop.turn_all_the_way(edit self, dial: Dial, direction: Direction) {
  for _ in 0..20 { @turn(:lathe, dial, direction) }
  @copy_to_all(:lathe, dial)
}

// Uses only what the keys can do, and buys nothing. Returns whether every machine has come to read
// better than the best of them did on the first day.
fn Shop.is_brought_back(edit self) -> Bool {
  @turn_all_the_way(:tolerance, :up)
  @turn_all_the_way(:passes, :up)
  @turn_all_the_way(:wear_limit, :up)
  ruined_at = @hour
  for tool in Tool.all { @request_inspection(tool) }

  for _ in 0..200 {
    @run_for(24)
    var true_count = 0
    for tool in Tool.all {
      last = @station(tool).machine.inspection else continue
      if last.hour <= ruined_at { continue }
      if last.found.error() < 300 { true_count += 1 } else { @request_rebuild(tool) }
    }

    if true_count == 3 { return true }
  }

  false
}

test "a shop that's ruined at any moment of any game can be brought back" (
  seed: Int,
  moves: List<Move>,
  damage: List<(Tool, Slot, Microns)>,
  is_total: Bool,
) {
  var twins = Twins(seed)
  for move in moves { twins.play(move) }

  var shop = twins.shop
  for (tool, slot, amount) in damage { shop.stations[Int(tool)].machine.wear_by(slot, amount) }
  if is_total {
    for edit station in shop.stations {
      for slot in Slot.all { station.machine.wear_by(slot, parts.max_error) }
    }
  }

  expect shop.is_brought_back()
}

test "a dial is turned for one machine alone, and copied without the others" {
  (tool, dial) = (each(Tool.all), each(Dial.all))
  var shop = Shop(1), turned = Orders {}
  turned.turn(dial, :down)
  shop.turn(tool, dial, :down)
  for other in Tool.all {
    expect shop.station(other).orders == if other == tool { turned } else { Orders {} }
  }

  for copied in Dial.all.filter(other => other != dial) { shop.copy_to_all(tool, copied) }
  expect shop.stations.count(station => station.orders == turned) == 1
  shop.copy_to_all(tool, dial)
  expect shop.stations.all(station => station.orders == turned)
}

fn Shop.sold(self) -> List<Size> {
  [Good.arbor, :wheel, :pinion][..].map(good => @books.tally(good).sold)
}

test "good orders make three clocks by day 131" {
  shop = on_day_131()
  expect shop.books.money == 29_355 and shop.clocks() == 3 and shop.sold() == [52, 47, 50]
}

test "a commission needs a first clock" {
  shop = with_figures(1, 1_000_000, Tally { sold: 11 })
  expect shop.refusal(each(Design.all)) == :no_first_clock
}

test "a commission takes its outlay, and lapses when its days are up" {
  (design, outlay, days) = each(
    (Design.mantel, 2000, 16),
    (Design.longcase, 6000, 18),
    (Design.regulator, 20_000, 22),
    (Design.chronometer, 75_000, 40),
  )
  expect with_a_clock(outlay - 1).refusal(design) == :too_dear

  // These machines are too loose to make anything.
  var shop = with_a_clock(outlay, reading: 600)
  shop.run_for(5)
  shop.take_commission(design)
  shop.run_for(24 * days - 1)
  expect Design.all.all(other => shop.refusal(other) == :already_open)
  shop.run_hour()
  expect shop.commissions.open is none and shop.books.money == 0
  expect shop.news == [News { hour: 5 + 24 * days, event: :lapsed(design) }]
}

test "giving up is a lapse, and the outlay isn't returned" {
  var shop = with_a_clock(10_000)
  shop.take_commission(:longcase)
  shop.give_up()
  expect shop.books.money == 4000 and shop.news.last()?.event == :lapsed(:longcase)
  expect shop.refusal(:mantel) is none
}

fn Shop.counts(self) -> List<Int> {
  @commissions.open?.pieces.map(serials => serials.size) else []
}

test "a piece for a commission is set aside at its tolerance, and is scrap a micron past it" {
  (design, tolerance) = each(
    (Design.mantel, 18),
    (Design.longcase, 14),
    (Design.regulator, 11),
    (Design.chronometer, 9),
  )
  var good = with_a_clock(design.outlay, reading: tolerance)
  good.take_commission(design)
  if each(true, false) { good.toggle_good(:lathe, :arbor) }
  good.run_hour()
  expect good.station(:lathe).machine.activity is :cutting(:commissioned(_))
  expect good.station(:lathe).machine.activity.hours() == 14

  var bad = copy good
  end_job(edit good, :lathe, tolerance)
  expect good.books.money == 180 and good.books.tally(:arbor) == Tally { sold: 21 }
  expect good.counts() == [1, 0, 0] and good.ordinary_pieces(:lathe) == 20

  end_job(edit bad, :lathe, tolerance + 1)
  expect bad.books.money == 0 and bad.books.tally(:arbor) == Tally { sold: 20, scrapped: 1 }
  expect bad.counts() == [0, 0, 0]
    and bad.news.last()?.event == :scrapped_for(design, :lathe, tolerance + 1)
}

test "a machine that reads over the commission's tolerance, or has its twelve, works as ever" {
  (reading, made) = each((15, 0), (14, 12))
  var shop = with_a_clock(6000, reading: reading)
  shop.take_commission(:longcase)
  make_pieces(edit shop, :lathe, made)
  shop.run_hour()
  expect shop.station(:lathe).machine.activity == :cutting(:for_sale(:arbor))
  end_job(edit shop, :lathe, 24)
  expect shop.counts() == [made, 0, 0] and shop.ordinary_pieces(:lathe) == 21
}

test "a job that was under way before the commission was taken isn't for it" {
  var shop = with_a_clock(2000)
  shop.run_hour()
  shop.take_commission(:mantel)
  end_job(edit shop, :lathe, 8)
  expect shop.counts() == [0, 0, 0] and shop.ordinary_pieces(:lathe) == 21
}

test "a job outlives its commission, keeps its tolerance, and doesn't count toward the next" {
  (next, (error, sold)) = (each(Design.mantel, Design.regulator), each((11, 1), (12, 0)))
  var shop = with_a_clock(20_000 + next.outlay)
  shop.take_commission(:regulator)
  shop.run_hour()
  shop.give_up()
  shop.take_commission(next)
  end_job(edit shop, :drill, error)
  expect shop.books.money == 180 * sold and shop.books.tally(:wheel).scrapped == 1 - sold
  expect shop.counts() == [0, 0, 0] and shop.ordinary_pieces(:drill) == 20 + sold
}

test "a regulator that's taken on day 131 lapses, and its pieces go to ordinary clocks" {
  var shop = on_day_131()
  shop.take_commission(:regulator)
  shop.run_for(24 * 22 - 1)
  expect shop.counts() == [6, 7, 8]
  shop.run_hour()
  expect shop.hour == 24 * 152 and shop.commissions.open is none
  expect shop.books.money == 20_515 and shop.clocks() == 5
}

test "a mantel clock that's taken on day 131 is delivered on day 140" {
  var shop = on_day_131()
  expect shop.refusal(:chronometer) == :too_dear
  shop.take_commission(:mantel)
  expect shop.books.money == 27_355 and shop.refusal(:mantel) == :already_open
  while shop.commissions.open is not none { shop.run_hour() }
  expect shop.hour == 24 * 139 + 4 and shop.books.money == 40_015
  expect shop.sold() == [64, 59, 63] and shop.clocks() == 3
  expect shop.commissions.delivered is [clock]
    and clock.design == :mantel
    and clock.hour == shop.hour
    and clock.pieces[0].first() == 310
    and clock.pieces[2].last() == 355
}

test "a last piece that's at the tolerance in the deadline's hour earns the fee, once" {
  (design, fee) = each(
    (Design.mantel, 6000),
    (Design.longcase, 16_000),
    (Design.regulator, 45_000),
    (Design.chronometer, 160_000),
  )
  var shop = at_the_last_pinion(design, design.tolerance)
  shop.run_hour()
  expect shop.books.money == 180 + fee and shop.clocks() == 1
  expect shop.news.map(item => item.event) == [Event.delivered(design)]
  shop.run_for(100)
  expect shop.books.money == 180 + fee and shop.commissions.delivered.size == 1
}

test "a last piece that's a micron over earns nothing, and the lapse finishes an ordinary clock" {
  design = each(Design.all)
  var shop = at_the_last_pinion(design, design.tolerance + 1)
  shop.run_hour()
  expect shop.books.money == 0 and shop.commissions.delivered.is_empty()
  expect shop.news.map(item => item.event)
    == [Event.scrapped_for(design, :grinder, design.tolerance + 1), :lapsed(design), :clock(2)]
}

test "a last piece that's an hour late earns no fee, and goes to an ordinary clock" {
  var shop = at_the_last_pinion(:mantel, 9, hours_late: 1)
  shop.run_for(2)
  expect shop.books.money == 180 and shop.commissions.delivered.is_empty()
  expect Tool.all.all(tool => shop.ordinary_pieces(tool) == 32)
}

fn Shop.activity(self, tool: Tool) -> machine.Activity { @station(tool).machine.activity }

test "a replacement waits for a busy machine that has its twelve, though a free one reads better" {
  var shop = with_screw_waiting()
  shop.run_for(2)
  expect shop.counts() == [12, 10, 7] and shop.activity(:drill) is :cutting(:commissioned(_))
  if each(true, false) { stop_goods(edit shop) }
  shop.run_for(3)
  expect shop.activity(:lathe) == :cutting(:for_sale(:arbor))
  shop.run_hour()
  expect shop.activity(:lathe) == :cutting(:replacement(grinder_screw, 500))
}

test "a machine takes on a waiting replacement in the hour of its twelfth piece, unless it's scrap" {
  error = each(11, 12)
  var shop = with_screw_waiting(arbors: 11, hours_left: (1, 10))
  expect shop.maker_for(grinder_screw) == :drill
  shop.stations[0].machine.wear_by(:screw, error - 10)
  shop.run_hour()
  expect shop.ledger.parts.last()?.error == error
  if error == 11 {
    expect shop.activity(:lathe) == :cutting(:replacement(grinder_screw, 500))
  } else {
    expect shop.spares.wanted() == [grinder_screw] and shop.maker_for(grinder_screw) == :drill
  }
}

test "the only machine that has its twelve has its own parts cut by one that's short" {
  var shop = with_regulator([12, 9, 7], [8, 10, 9])
  shop.request_rebuild(:lathe)
  shop.run_hour()
  expect shop.activity(:grinder)
    == :cutting(:replacement(Place { tool: :lathe, slot: :screw }, 500))
}

test "a replacement goes by the readings again in the hour that the commission lapses" {
  var shop = with_screw_waiting()
  shop.hour = 24 * 22 - 2
  for edit station in shop.stations { station.orders.inspection_interval = 24 * 30 }
  shop.run_for(2)
  expect shop.commissions.open is none
  expect shop.activity(:drill) == :cutting(:replacement(grinder_screw, 500))
}

test "a longcase clock that's taken on day 131 of seed 2 is delivered on day 144 13:00" {
  var shop = on_day_131(seed: 2)
  expect shop.books.money == 26_687
  steward.set_all(edit shop, :wear_limit, 1)
  steward.set_all(edit shop, :passes, 8)
  stop_goods(edit shop)
  shop.take_commission(:longcase)
  while shop.commissions.open is not none { shop.run_hour() }
  expect shop.commissions.delivered is [clock] and clock.hour == 24 * 143 + 13
  expect shop.books.money == 43_707
}
