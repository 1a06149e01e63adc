// Helpers for any test that imports shop.stet, as in `shop.with_a_clock(2000)`. They aren't in
// testing/ because they need the shop's private fields and methods.
import ./books { Tally }
import ./testing/steward

// Ready-made shops

// A new shop, but for its date, its money and the tally that it has for every good.
pub fn with_figures(day: Size, money: Size, tally: Tally = Tally {}) -> Shop {
  Shop { ..Shop(1), hour: 24 * (day - 1), books: books.with_figures(money, tally) }
}

pub fn with_supplies(seed: Int, levels: Levels) -> Shop { Shop { ..Shop(seed), levels } }

// A shop with every supply, whose machines are free and have just read this error.
pub fn with_readings(error: Microns, wear_limit: Size = 3) -> Shop {
  var shop = with_supplies(1, Levels { hands: 3, abrasive: 3, oil: 3 })
  steward.set_all(edit shop, :passes, 5)
  steward.set_all(edit shop, :wear_limit, wear_limit)
  for tool in Tool.all { set_reading(edit shop, tool, error) }
  shop
}

// A shop that has sold 20 of each clock part, and so has one clock, and has this much money.
pub fn with_a_clock(money: Size, reading: Microns = 8, wear_limit: Size = 3) -> Shop {
  Shop {
    ..with_readings(reading, wear_limit),
    books: books.with_figures(money, Tally { sold: 20 }),
  }
}

// A shop that has been run on good orders until day 131 00:00. By then it has made a few clocks,
// and can afford a commission.
pub fn on_day_131(seed: Int = 1) -> Shop {
  var shop = Shop(seed)
  steward.set_good_orders(edit shop)
  steward.run_days(edit shop, 130)
  shop
}

// A shop with one clock, an hour before its commission's deadline. That lacks only the pinion
// that's about to end with this error. The shop has no money, and its goods are stopped.
pub fn at_the_last_pinion(design: Design, error: Microns, hours_late: Size = 0) -> Shop {
  var shop = with_a_clock(design.outlay)
  stop_goods(edit shop)
  shop.take_commission(design)
  for tool in Tool.all {
    make_pieces(edit shop, tool, if tool is :grinder { 11 } else { 12 })
  }

  shop.books.pay(shop.books.money)
  shop.assign(:grinder)
  for _ in 0..13 - hours_late { shop.work(:grinder) }
  wear_part(edit shop, :grinder, :screw, error - 8)
  shop.hour = 24 * design.days - 1
  shop
}

// A shop with a regulator open, whose free machines have this many pieces and these readings.
pub fn with_regulator(counts: [Size; 3], readings: [Microns; 3]) -> Shop {
  var shop = with_a_clock(20_000)
  shop.take_commission(:regulator)
  for at, tool in Tool.all {
    make_pieces(edit shop, tool, counts[at])
    set_reading(edit shop, tool, readings[at])
  }

  shop
}

pub const grinder_screw = Place { tool: :grinder, slot: :screw }

// The grinder has 7 pinions for a regulator, and its inspection has just ordered a screw. The drill
// has 9 wheels and reads 8 µm. The hours are what's left of the lathe's job and the drill's.
pub fn with_screw_waiting(
  arbors: Size = 12,
  lathe_reading: Microns = 10,
  cut_within: Microns = 500,
  hours_left: (Size, Size) = (6, 2),
) -> Shop {
  var shop = with_regulator([arbors, 9, 7], [lathe_reading, 8, 8])
  shop.start_next_job(:lathe, hours_left.0)
  shop.start_next_job(:drill, hours_left.1)
  shop.stations[2].orders.tolerance = cut_within
  wear_part(edit shop, :grinder, :screw, 3)
  shop.request_inspection(:grinder)
  shop.start_next_job(:grinder, 0)
  expect shop.spares.wanted() == [grinder_screw]
  shop
}

// Running and rigging a shop

pub fn run_for(edit shop: Shop, hours: Size) {
  for _ in 0..hours { shop.run_hour() }
}

// Moves the date on with no work done. Inspections become monthly, so that none falls due.
pub fn skip_to(edit shop: Shop, hour: Size) {
  shop.hour = hour
  for edit station in shop.stations { station.orders.inspection_interval = 24 * 30 }
}

pub fn wear_part(edit shop: Shop, tool: Tool, slot: Slot, amount: Microns) {
  shop.stations[Int(tool)].machine.wear_by(slot, amount)
}

// Gives an idle machine unworn parts with this error between them, and inspects it.
pub fn set_reading(edit shop: Shop, tool: Tool, error: Microns) {
  (half, rest) = (error / 2, error - error / 2)
  screw = Installed(shop.ledger.record(:machine_part(:screw), :came_with_shop(half)), half)
  bearing = Installed(shop.ledger.record(:machine_part(:bearing), :came_with_shop(rest)), rest)
  var renewed = Machine(tool, Setup { screw, bearing })
  renewed.inspect()
  while renewed.activity is not :idle { _ = renewed.work(shop.hour) }
  shop.stations[Int(tool)].machine = renewed
}

// Has a free machine begin to fit a screw with this error.
pub fn fit_new_screw(edit shop: Shop, tool: Tool, error: Microns) {
  serial = shop.ledger.record(:machine_part(:screw), :came_with_shop(error))
  shop.stations[Int(tool)].machine.fit(:screw, Installed(serial, error))
}

pub fn stop_goods(edit shop: Shop) {
  for edit station in shop.stations { station.orders.stopped_goods = Set.of(Good.all) }
}

// Adds an item of news for each hour that passes, in which nothing else happens.
pub fn add_news(edit shop: Shop, events: [Event]) {
  for event in events {
    shop.hour += 1
    shop.report(event)
  }
}

pub fn error_of_its_work(take cutter: Machine) -> Microns {
  loop {
    if cutter.work(0) is :made(_, setup) { return setup.error() }
  }
}

// Ends a machine's job at once with this real error, which is no less than its reading.
pub fn end_job(edit shop: Shop, tool: Tool, error: Microns) {
  unseen = error - error_of_its_work(shop.station(tool).machine)
  if unseen > 0 { wear_part(edit shop, tool, :screw, unseen) }
  while shop.station(tool).machine.activity is not :idle { shop.work(tool) }
}

// Has a free machine make this many pieces, with no time passing and no wear.
pub fn make_pieces(edit shop: Shop, tool: Tool, count: Size) {
  for _ in 0..count {
    shop.assign(tool)
    end_job(edit shop, tool, 1)
  }
}

// Has a free machine start its next job and do all but this much, with no time passing and no wear.
fn Shop.start_next_job(edit self, tool: Tool, hours_left: Size) {
  @assign(tool)
  for _ in hours_left..@station(tool).machine.activity.hours() { @work(tool) }
}
