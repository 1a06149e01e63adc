// How a shop works on a commission.
import ./books { Tally }
import ./goods { Good }
import ./machine { Activity, Place }
import ./shop {
  Event, News, Shop, at_the_last_pinion, end_job, grinder_screw, make_pieces, on_day_131, run_for,
  skip_to, stop_goods, wear_part, with_a_clock, with_figures, with_regulator, with_screw_waiting,
}
import ./testing/steward

fn Shop.sold(self) -> List<Size> {
  [Good.arbor, :wheel, :pinion][..].map(good => @books.tally(good).sold)
}

fn Shop.counts(self) -> List<Int> {
  @commissions.open?.pieces.map(serials => serials.size) else []
}

fn Shop.activity(self, tool: Tool) -> Activity { @station(tool).machine.activity }

// Taking one, and how it ends

test "a commission needs a first clock" {
  shop = with_figures(1, 1_000_000, Tally { sold: 11 })
  expect shop.refusal(each(Design.all)) == :no_first_clock
}

test "a commission takes its outlay, and lapses when its days are up" {
  (design, outlay, days) = each(
    (Design.mantel, 2000, 16),
    (Design.longcase, 6000, 18),
    (Design.regulator, 20_000, 22),
    (Design.chronometer, 75_000, 40),
  )
  expect with_a_clock(outlay - 1).refusal(design) == :too_dear

  // These machines are too loose to make anything.
  var shop = with_a_clock(outlay, reading: 600)
  run_for(edit shop, 5)
  shop.take_commission(design)
  run_for(edit shop, 24 * days - 1)
  expect Design.all.all(other => shop.refusal(other) == :already_open)
  shop.run_hour()
  expect shop.commissions.open is none and shop.books.money == 0
  expect shop.news == [News { hour: 5 + 24 * days, event: :lapsed(design) }]
}

test "giving up is a lapse, and the outlay isn't returned" {
  var shop = with_a_clock(10_000)
  shop.take_commission(:longcase)
  shop.give_up()
  expect shop.books.money == 4000 and shop.news.last()?.event == :lapsed(:longcase)
  expect shop.refusal(:mantel) is none
}

test "a last piece that's at the tolerance in the deadline's hour earns the fee, once" {
  (design, fee) = each(
    (Design.mantel, 6000),
    (Design.longcase, 16_000),
    (Design.regulator, 45_000),
    (Design.chronometer, 160_000),
  )
  var shop = at_the_last_pinion(design, design.tolerance)
  shop.run_hour()
  expect shop.books.money == 180 + fee and shop.clocks() == 1
  expect shop.news.map(item => item.event) == [Event.delivered(design)]
  run_for(edit shop, 100)
  expect shop.books.money == 180 + fee and shop.commissions.delivered.size == 1
}

test "a last piece that's a micron over earns nothing, and the lapse finishes an ordinary clock" {
  design = each(Design.all)
  var shop = at_the_last_pinion(design, design.tolerance + 1)
  shop.run_hour()
  expect shop.books.money == 0 and shop.commissions.delivered.is_empty()
  expect shop.news.map(item => item.event)
    == [Event.scrapped_for(design, :grinder, design.tolerance + 1), :lapsed(design), :clock(2)]
}

test "a last piece that's an hour late earns no fee, and goes to an ordinary clock" {
  var shop = at_the_last_pinion(:mantel, 9, hours_late: 1)
  run_for(edit shop, 2)
  expect shop.books.money == 180 and shop.commissions.delivered.is_empty()
  expect Tool.all.all(tool => shop.ordinary_pieces(tool) == 32)
}

// Which pieces count

test "a piece for a commission is set aside at its tolerance, and is scrap a micron past it" {
  (design, tolerance) = each(
    (Design.mantel, 18),
    (Design.longcase, 14),
    (Design.regulator, 11),
    (Design.chronometer, 9),
  )
  var good = with_a_clock(design.outlay, reading: tolerance)
  good.take_commission(design)
  if each(true, false) { good.toggle_good(:lathe, :arbor) }
  good.run_hour()
  expect good.station(:lathe).machine.activity is :cutting(:commissioned(_))
  expect good.station(:lathe).machine.activity.hours() == 14

  var bad = copy good
  end_job(edit good, :lathe, tolerance)
  expect good.books.money == 180 and good.books.tally(:arbor) == Tally { sold: 21 }
  expect good.counts() == [1, 0, 0] and good.ordinary_pieces(:lathe) == 20

  end_job(edit bad, :lathe, tolerance + 1)
  expect bad.books.money == 0 and bad.books.tally(:arbor) == Tally { sold: 20, scrapped: 1 }
  expect bad.counts() == [0, 0, 0]
    and bad.news.last()?.event == :scrapped_for(design, :lathe, tolerance + 1)
}

test "a machine that reads over the commission's tolerance, or has its twelve, works as ever" {
  (reading, made) = each((15, 0), (14, 12))
  var shop = with_a_clock(6000, reading: reading)
  shop.take_commission(:longcase)
  make_pieces(edit shop, :lathe, made)
  shop.run_hour()
  expect shop.station(:lathe).machine.activity == :cutting(:for_sale(:arbor))
  end_job(edit shop, :lathe, 24)
  expect shop.counts() == [made, 0, 0] and shop.ordinary_pieces(:lathe) == 21
}

test "a job that was under way before the commission was taken isn't for it" {
  var shop = with_a_clock(2000)
  shop.run_hour()
  shop.take_commission(:mantel)
  end_job(edit shop, :lathe, 8)
  expect shop.counts() == [0, 0, 0] and shop.ordinary_pieces(:lathe) == 21
}

test "a job outlives its commission, keeps its tolerance, and doesn't count toward the next" {
  (next, (error, sold)) = (each(Design.mantel, Design.regulator), each((11, 1), (12, 0)))
  var shop = with_a_clock(20_000 + next.outlay)
  shop.take_commission(:regulator)
  shop.run_hour()
  shop.give_up()
  shop.take_commission(next)
  end_job(edit shop, :drill, error)
  expect shop.books.money == 180 * sold and shop.books.tally(:wheel).scrapped == 1 - sold
  expect shop.counts() == [0, 0, 0] and shop.ordinary_pieces(:drill) == 20 + sold
}

// Who cuts a replacement

test "a replacement waits for a busy machine that has its twelve, though a free one reads better" {
  var shop = with_screw_waiting()
  run_for(edit shop, 2)
  expect shop.counts() == [12, 10, 7] and shop.activity(:drill) is :cutting(:commissioned(_))
  if each(true, false) { stop_goods(edit shop) }
  run_for(edit shop, 3)
  expect shop.activity(:lathe) == :cutting(:for_sale(:arbor))
  shop.run_hour()
  expect shop.activity(:lathe) == :cutting(:replacement(grinder_screw, 500))
}

test "a machine takes on a waiting replacement in the hour of its twelfth piece, unless it's scrap" {
  error = each(11, 12)
  var shop = with_screw_waiting(arbors: 11, hours_left: (1, 10))
  expect shop.maker_for(grinder_screw) == :drill
  wear_part(edit shop, :lathe, :screw, error - 10)
  shop.run_hour()
  expect shop.ledger.parts.last()?.error == error
  if error == 11 {
    expect shop.activity(:lathe) == :cutting(:replacement(grinder_screw, 500))
  } else {
    expect shop.spares.wanted() == [grinder_screw] and shop.maker_for(grinder_screw) == :drill
  }
}

test "the only machine that has its twelve has its own parts cut by one that's short" {
  var shop = with_regulator([12, 9, 7], [8, 10, 9])
  shop.request_rebuild(:lathe)
  shop.run_hour()
  expect shop.activity(:grinder)
    == :cutting(:replacement(Place { tool: :lathe, slot: :screw }, 500))
}

test "a replacement goes by the readings again in the hour that the commission lapses" {
  var shop = with_screw_waiting()
  skip_to(edit shop, 24 * 22 - 2)
  run_for(edit shop, 2)
  expect shop.commissions.open is none
  expect shop.activity(:drill) == :cutting(:replacement(grinder_screw, 500))
}

// Whole commissions

test "good orders make three clocks by day 131" {
  shop = on_day_131()
  expect shop.books.money == 29_355 and shop.clocks() == 3 and shop.sold() == [52, 47, 50]
}

test "a regulator that's taken on day 131 lapses, and its pieces go to ordinary clocks" {
  var shop = on_day_131()
  shop.take_commission(:regulator)
  run_for(edit shop, 24 * 22 - 1)
  expect shop.counts() == [6, 7, 8]
  shop.run_hour()
  expect shop.hour == 24 * 152 and shop.commissions.open is none
  expect shop.books.money == 20_515 and shop.clocks() == 5
}

test "a mantel clock that's taken on day 131 is delivered on day 140" {
  var shop = on_day_131()
  expect shop.refusal(:chronometer) == :too_dear
  shop.take_commission(:mantel)
  expect shop.books.money == 27_355 and shop.refusal(:mantel) == :already_open
  while shop.commissions.open is not none { shop.run_hour() }
  expect shop.hour == 24 * 139 + 4 and shop.books.money == 40_015
  expect shop.sold() == [64, 59, 63] and shop.clocks() == 3
  expect shop.commissions.delivered is [clock]
    and clock.design == :mantel
    and clock.hour == shop.hour
    and clock.pieces[0].first() == 310
    and clock.pieces[2].last() == 355
}

test "a longcase clock that's taken on day 131 of seed 2 is delivered on day 144 13:00" {
  var shop = on_day_131(seed: 2)
  expect shop.books.money == 26_687
  steward.set_all(edit shop, :wear_limit, 1)
  steward.set_all(edit shop, :passes, 8)
  stop_goods(edit shop)
  shop.take_commission(:longcase)
  while shop.commissions.open is not none { shop.run_hour() }
  expect shop.commissions.delivered is [clock] and clock.hour == 24 * 143 + 13
  expect shop.books.money == 43_707
}
