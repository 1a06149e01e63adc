import ./orders { Dial, Direction }
import ./testing/heeding { advice_makes_a_clock, follow }

test "the foreman's advice takes a new shop to its first clock" {
  var workshop = Shop(each(0..10))
  expect advice_makes_a_clock(edit workshop, 150)
}

test "it also brings back a shop that was left on any orders" (
  seed: Int,
  turns: List<(Tool, Dial, Direction)>,
  stopped: [[Bool; 9]; 3],
) {
  var workshop = Shop(seed)
  for tool in Tool.all {
    for good in Good.all {
      if stopped[Int(tool)][Int(good)] { workshop.toggle_good(tool, good) }
    }
  }

  // Each turn is three steps, so that the ends of the dials are tried often.
  for (tool, dial, direction) in turns {
    for _ in 0..3 { workshop.turn(tool, dial, direction) }
  }

  for _ in 0..24 * 60 { workshop.run_hour() }
  expect advice_makes_a_clock(edit workshop, 500)
}

test "a player who settles for four passes still hears what's more pressing" {
  var workshop = Shop(1)
  for tool in Tool.all { workshop.turn(tool, :passes, :up) }
  expect advice(workshop) == :finish_more(:lathe)

  for _ in 0..3 { workshop.turn(:drill, :tolerance, :down) }
  workshop.request_rebuild(:drill)
  for _ in 0..5 { workshop.run_hour() }
  expect advice(workshop) == :loosen_tolerance(:drill)
}

test "the foreman gets a shop going again once its hinges are all stopped" {
  var workshop = Shop(1)
  for tool in Tool.all { workshop.toggle_good(tool, :hinge) }
  expect advice_makes_a_clock(edit workshop, 150)
}

test "the foreman doesn't let a stopped clock part hold up the clock" {
  (tool, good) =
    each((Tool.lathe, Good.arbor), (Tool.drill, Good.wheel), (Tool.grinder, Good.pinion))
  var workshop = Shop(1)
  workshop.toggle_good(tool, good)
  expect advice_makes_a_clock(edit workshop, 150)
}

test "the foreman doesn't let a shop scrape by on its cheapest goods" {
  var workshop = Shop(0)
  for tool in Tool.all {
    for good in [Good.axle, :lock, :shears, :valve, :gauge] { workshop.toggle_good(tool, good) }
  }

  expect advice_makes_a_clock(edit workshop, 150)
}

test "he doesn't mention a stopped good that its machine couldn't make anyway" {
  var workshop = Shop(1)
  for _ in 0..2 { workshop.turn(:lathe, :passes, :up) }
  workshop.copy_to_all(:lathe, :passes)
  workshop.toggle_good(:lathe, :axle)
  for _ in 0..5 { workshop.run_hour() }
  expect advice(workshop) is none

  workshop.toggle_good(:drill, :hinge)
  expect advice(workshop) == :resume(:drill, :hinge)
}

test "the foreman doesn't condemn a machine that has just been given new parts" {
  var workshop = Shop(1)
  for _ in 0..3 { workshop.turn(:lathe, :passes, :down) }
  workshop.copy_to_all(:lathe, :passes)
  while workshop.hour < 831 {
    if workshop.hour > 24 * 30 and advice(workshop) is some(given) { follow(edit workshop, given) }
    workshop.run_hour()
  }

  expect workshop.station(:grinder).machine.activity == :fitting(:bearing)
  expect advice(workshop) != :rebuild(:grinder)
  for _ in 0..5 { workshop.run_hour() }
  expect workshop.station(:grinder).readings.last_items(2) == [568, 344]
}

test "he asks for a wear limit as low as 3, and no lower" {
  reading = each(8..=39)
  expect advice(shop.with_readings(reading, wear_limit: 5)) == :replace_sooner(:lathe)
  expect advice(shop.with_readings(reading, wear_limit: each(1, 2, 3))) is none
}

test "the wear limit that he settles for grows with the reading" {
  (wear_limit, reading) = each((5, 40), (20, 190))
  expect advice(shop.with_readings(reading - 1, wear_limit)) == :replace_sooner(:lathe)
  expect advice(shop.with_readings(reading, wear_limit)) is none
}

// Lowers a machine's inspections from every 48 hours.
fn inspect_every_12_hours(edit workshop: Shop, tool: Tool) {
  for _ in 0..3 { workshop.turn(tool, :inspection_interval, :down) }
}

// A regulator is open, all goods are stopped, and the lathe has made this many arbors.
fn on_a_regulator(arbors: Size, lathe_reading: Int) -> Shop {
  var workshop = shop.with_a_clock(20_000, wear_limit: 1)
  shop.stop_goods(edit workshop)
  workshop.take_commission(:regulator)
  shop.make_pieces(edit workshop, :lathe, arbors)
  shop.set_reading(edit workshop, :lathe, lathe_reading)
  workshop
}

// The same, with the inspections that he asks for.
fn taking_care(arbors: Size, lathe_reading: Int) -> Shop {
  var workshop = on_a_regulator(arbors, lathe_reading)
  for tool in Tool.all { inspect_every_12_hours(edit workshop, tool) }
  workshop
}

test "he says to rebuild a machine that's too loose for the pieces that it's short of" {
  expect advice(on_a_regulator(each(0, 5, 11), 12)) == :rebuild_for(:regulator, :lathe)
  expect advice(taking_care(5, 11)) is none and advice(taking_care(12, 12)) is none
}

test "he doesn't while its new parts are on their way, or are yet to be inspected" {
  var workshop = on_a_regulator(5, 12), uninspected_hours = 0
  workshop.request_rebuild(:lathe)
  while not workshop.spares.queue.is_empty() or workshop.station(:lathe).machine.reading() is none {
    expect advice(workshop) != :rebuild_for(:regulator, :lathe)
    if workshop.spares.queue.is_empty() { uninspected_hours += 1 }
    workshop.run_hour()
  }

  expect uninspected_hours == 5
}

test "that comes before the machine's other upkeep, and after hand passes" {
  var workshop = on_a_regulator(5, 12)
  for _ in 0..4 { workshop.turn(:lathe, :wear_limit, :up) }
  expect advice(workshop) == :rebuild_for(:regulator, :lathe)
  for _ in 0..2 { workshop.turn(:drill, :passes, :down) }
  expect advice(workshop) == :finish_more(:drill)
}

test "stopped goods and a wear limit of 3 are judged by whether a commission is open" {
  var workshop = taking_care(5, 8)
  expect advice(workshop) is none
  for _ in 0..2 { workshop.turn(:lathe, :wear_limit, :up) }
  expect advice(workshop) == :replace_sooner(:lathe)
  workshop.give_up()
  expect advice(workshop) == :resume(:lathe, :arbor)
}

test "he counts a commission's scrap as a reason to inspect more often" {
  var workshop = on_a_regulator(5, 8)
  workshop.run_hour()
  shop.end_job(edit workshop, :drill, 12)
  expect advice(workshop) == :inspect_sooner(:drill)
}

test "only the two finest clocks need closer inspections, and then stopped goods" {
  (design, needs_care) = each(
    (Design.mantel, false),
    (Design.longcase, false),
    (Design.regulator, true),
    (Design.chronometer, true),
  )
  var workshop = shop.with_a_clock(design.outlay, wear_limit: 1)
  workshop.take_commission(design)

  // It's the same for a lathe that has its twelve, and is too loose for most goods.
  if each(false, true) {
    shop.make_pieces(edit workshop, :lathe, 12)
    shop.set_reading(edit workshop, :lathe, 500)
  }

  for tool in Tool.all {
    expect advice(workshop) == if needs_care { Advice.inspect_for_clock(tool) } else { none }
    inspect_every_12_hours(edit workshop, tool)
  }

  for tool in Tool.all {
    expect advice(workshop) == if needs_care { Advice.stop_goods(tool) } else { none }
    follow(edit workshop, :stop_goods(tool))
  }

  expect advice(workshop) is none
}

test "any one of a machine's own goods counts, whatever it reads, and no other good does" {
  (tool, good) = (each(Tool.all), each(Good.all))
  var workshop = taking_care(0, 8)
  shop.set_reading(edit workshop, tool, each(8, 600))
  workshop.request_rebuild(tool)
  workshop.toggle_good(tool, good)
  expect advice(workshop) == if goods.suits(good, tool) { Advice.stop_goods(tool) } else { none }
}

test "his advice delivers a mantel clock, and then a longcase clock" {
  var workshop = shop.on_day_131()
  for design in [Design.mantel, :longcase] {
    workshop.take_commission(design)
    while workshop.commissions.open is not none {
      if advice(workshop) is some(given) { follow(edit workshop, given) }
      workshop.run_hour()
    }

    expect workshop.commissions.delivered.last()?.design == design
  }
}

// A ready shop that heeds him every hour, and takes this commission once it has the outlay.
fn advice_delivers(design: Design, seed: Int) -> Bool {
  var workshop = shop.on_day_131(seed)
  while workshop.commissions.taken == 0 or workshop.commissions.open is not none {
    if workshop.refusal(design) is none { workshop.take_commission(design) }
    if advice(workshop) is some(given) { follow(edit workshop, given) }
    workshop.run_hour()
  }

  not workshop.commissions.delivered.is_empty()
}

test "his advice delivers each kind of clock in at least two shops out of three" {
  design = each(Design.all)
  var delivered = 0
  for seed in 0..30 {
    if advice_delivers(design, seed) { delivered += 1 }
  }

  expect delivered >= 20
}
