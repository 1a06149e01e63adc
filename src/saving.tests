import system { FakeDisk }
import ./books { Tally }
import ./goods { Good }
import ./ledger { Maker, Part }
import ./machine { Inspection, Machine, Place }
import ./orders { Orders }
import ./parts { Installed, Setup }
import ./shop { News }
import ./spares { Spare }
import ./testing/saves
import ./upgrades { Levels }

with Fs, Disk, FileInfo, FileControl = FakeDisk.new()

test "a shop that's loaded carries on exactly as it would have" (seed: Int, hours: u8) {
  home = lock("shop")
  expect load(home) is none

  var original = Shop(seed)
  original.toggle_good(:drill, :lock)
  for _ in 0..hours { original.run_hour() }
  save(home, original)
  var loaded = load(home) else panic("it wasn't saved")
  for _ in 0..200 {
    original.run_hour()
    loaded.run_hour()
  }

  expect bytes.encode(loaded) == bytes.encode(original)
}

test "a file that's cut short or has a changed byte is refused" {
  home = lock("shop")
  save(home, Shop(1))
  whole = io.read("shop/workshop.save")
  for at in 0..whole.size {
    var changed = copy whole
    changed[at] ^= 1
    for contents in [changed, copy whole[..at]] {
      io.save("shop/workshop.save", contents)
      expect load(home) fails Problem.damaged
    }
  }
}

test "a file with a good checksum is refused if it doesn't hold a shop" {
  home = lock("shop")
  body = bytes.encode(Shop(1))[..40]
  io.save("shop/workshop.save", saves.with_checksum(body))
  expect load(home) fails Problem.damaged
}

test "a save is refused if a machine's part isn't the one in its ledger" {
  home = lock("shop")
  whole = bytes.encode(Shop(1))
  lathe = Machine(:lathe, Setup { screw: Installed(0, 170), bearing: Installed(1, 230) })
  forged = Machine(:lathe, Setup { screw: Installed(0, 170), bearing: Installed(1, 229) })
  body = whole.replace(bytes.encode(lathe), bytes.encode(forged))
  expect body != whole and body.size == whole.size
  io.save("shop/workshop.save", saves.with_checksum(body))
  expect load(home) fails Problem.damaged
}

// The figures that these tests expect of an old save are the ones that its own build had.
fn opened(contents: [u8]) -> Shop {
  home = lock("shop")
  io.save("shop/workshop.save", contents)
  load(home) else panic("it's missing")
}

test "an earlier build's young shop opens as it was" {
  workshop = opened(saves.young)
  [lathe, drill, grinder] = workshop.stations
  expect workshop.hour == 273 and workshop.books.money == 236
  expect workshop.books.tally(:hinge) == Tally { sold: 88, scrapped: 0 }
  expect lathe.machine.activity == :fitting(:bearing) and lathe.machine.hours_done == 1
  expect lathe.machine.inspection is none and lathe.readings.last_items(3) == [257, 273, 252]
  expect drill.machine.activity is :inspecting and drill.is_inspection_requested
  expect drill.orders
    == Orders { inspection_interval: 36, wear_limit: 20, tolerance: 750, passes: 3 }
  expect grinder.machine.activity is :idle and grinder.orders.stopped_goods.keys() == [Good.hinge]
  expect workshop.news.has(News {
    hour: 248,
    event: :knock(Place { tool: :drill, slot: :bearing }),
  })

  expect workshop.news.has(News { hour: 272, event: :scrapped(:lathe, :axle, 263) })
  expect workshop.ledger.parts.size == 12
    and workshop.ledger.parts[1].origin == :came_with_shop(230)
}

test "an earlier build's shop keeps the wear that no inspection had seen" {
  var drill = copy opened(saves.young).station(:drill).machine
  screw = Installed { serial: 8, error_when_new: 128, error: 142 }
  bearing = Installed { serial: 9, error_when_new: 128, error: 143 }
  expect drill.inspection == Inspection { hour: 237, found: Setup { screw, bearing } }
  for hour in 274..=276 { _ = drill.work(hour) }
  expect drill.reading() == 153 + 161
}

test "an earlier build's clockmaker opens as it was" {
  workshop = opened(saves.clockmaker)
  expect workshop.hour == 2615 and workshop.books.money == 31_565 and workshop.clocks() == 3
  expect workshop.levels == Levels { hands: 1, abrasive: 3, oil: 2 }
  expect Good.all.map(good => workshop.books.tally(good).sold)
    == [132, 79, 50, 71, 85, 119, 60, 45, 50]
  expect workshop.stations.map(station => station.machine.activity) == [
    :cutting(:replacement(Place { tool: :grinder, slot: :screw }, 500)),
    :cutting(:for_sale(:wheel)),
    :cutting(:for_sale(:pinion)),
  ]
  expect workshop.spares.queue == [
    Spare { place: Place { tool: :grinder, slot: :bearing }, stage: :ready(301) },
    Spare { place: Place { tool: :drill, slot: :bearing }, stage: :wanted },
    Spare { place: Place { tool: :grinder, slot: :screw }, stage: :cutting },
    Spare { place: Place { tool: :lathe, slot: :screw }, stage: :finishing(308, 1) },
  ]
  expect workshop.news.any(item => item.event == :bought(:abrasive, 3))
  expect workshop.news.any(item => item.event == :first_sale(:arbor))
  expect workshop.news.any(item => item.event == :clock(3))
}

test "an earlier build's ledger is all there" {
  records = opened(saves.clockmaker).ledger.parts
  expect records.size == 309 and records.sum(part => part.generation) == 7585
  expect records.sum(part => part.origin.error()) == 12_036
  expect records.sum(part => part.error) == 6643 and records.sum(part => part.passes) == 565

  screw = Installed { serial: 285, error_when_new: 4, error: 5 }
  bearing = Installed { serial: 293, error_when_new: 4, error: 7 }
  maker = Maker { tool: :drill, setup: Setup { screw, bearing }, hour: 2608 }
  expect records[306]
    == Part { kind: :clock_part(:wheel), origin: :cut(maker), generation: 40, error: 12 }
}

test "an earlier build's shop carries on, and can be saved again" {
  var workshop = opened(if each(true, false) { saves.young } else { saves.clockmaker })
  (money, part_count) = (workshop.books.money, workshop.ledger.parts.size)
  for _ in 0..240 { workshop.run_hour() }
  expect workshop.books.money > money and workshop.ledger.parts.size > part_count
  home = lock("shop")
  save(home, workshop)
  expect load(home)?.ledger.parts == workshop.ledger.parts
}

fn reopened(workshop: Shop) -> Shop {
  home = lock("shop")
  save(home, workshop)
  load(home) else panic("it wasn't saved")
}

test "a commission is the same for being saved halfway, and again once it's delivered" {
  var kept_open = shop.on_day_131()
  kept_open.take_commission(:mantel)
  for _ in 0..24 * 4 { kept_open.run_hour() }
  var closed = reopened(kept_open)
  while kept_open.commissions.open is not none {
    kept_open.run_hour()
    closed.run_hour()
  }

  closed = reopened(closed)
  expect closed.books.money == 40_015 and closed.commissions.delivered.size == 1
  expect bytes.encode(closed) == bytes.encode(kept_open)
}

test "an earlier build's shop has no commissions" {
  workshop = opened(if each(true, false) { saves.young } else { saves.clockmaker })
  expect workshop.commissions.open is none and workshop.commissions.delivered.is_empty()
}

test "an earlier build's commissions open as they were" {
  workshop = opened(saves.with_commissions)
  expect workshop.hour == 3968 and workshop.books.money == 28_235 and workshop.clocks() == 5
  expect workshop.commissions.delivered is [clock]
    and (clock.design, clock.hour) == (:mantel, 3340)
    and (clock.serials()[0], clock.serials()[35]) == (310, 355)
  expect workshop.ledger.parts[310].kind == :commissioned_part(:arbor, :mantel)

  open = workshop.commissions.open else panic("it was open")
  expect open.commission.design == :longcase and open.deadline == 4300
  expect open.pieces == [[474, 477, 481, 484, 487], [475, 486, 488], [476, 480, 483, 485, 489]]
  expect workshop.station(:lathe).machine.activity == :cutting(:commissioned(open.commission))
  for item in [
    News { hour: 3340, event: :delivered(:mantel) },
    News { hour: 3868, event: :lapsed(:regulator) },
    News { hour: 3926, event: :scrapped_for(:longcase, :drill, 27) },
  ] {
    expect workshop.news.has(item)
  }
}

test "in an earlier build's commission, a machine that reaches its twelve cuts the replacements" {
  var workshop = opened(saves.with_commissions)
  while workshop.hour < 4098 { workshop.run_hour() }
  expect workshop.commissions.open?.pieces.map(serials => serials.size) == [12, 10, 11]
  expect workshop.station(:lathe).machine.reading() == 13
  expect workshop.station(:drill).machine.reading() == 8
  expect workshop.maker_for(Place { tool: :grinder, slot: :screw }) == :lathe
}
