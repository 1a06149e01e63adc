// Whole games, in which the shop is compared hour by hour with the plain model.
import random
import ./commissions { Design }
import ./goods { Good }
import ./model
import ./parts { Serial, Tool }
import ./shop { Shop }
import ./testing/steward
import ./testing/twins { Move, Twins }
import ./upgrades { Levels }

test "whatever the player does, the shop agrees with the model" (
  seed: Int,
  levels: Levels,
  moves: List<Move>,
) {
  var twins = Twins(seed, levels)
  for move in moves { twins.play(move) }
}

// Generated games are short, so they never get as far as these.
test "it agrees all the way to clocks, with a player who meddles" {
  seed = each(0..4)
  var twins = Twins(seed), whims = random.new(seed)
  steward.set_good_orders(edit twins.shop, passes: 6)
  for _ in 0..200 {
    twins.play(:wait(24))
    twins.buy_what_it_can()
    tool = Tool.all[whims.below(3)]
    match whims.below(8) {
      0 => twins.play(:rebuild(tool))
      1 => twins.play(:inspect(tool))
      2 => steward.set(edit twins.shop, tool, :passes, whims.between(5, 8))
      else => {}
    }
  }

  expect twins.shop.clocks() > 1 and twins.shop.station(:lathe).readings.size > 150
}

test "it agrees all the way to ruin" {
  var twins = Twins(each(0..4))
  steward.set_all(edit twins.shop, :inspection_interval, 6)
  steward.set_all(edit twins.shop, :tolerance, parts.max_error)
  steward.set_all(edit twins.shop, :wear_limit, 1)
  steward.set_all(edit twins.shop, :passes, 0)
  for day in 0..100 {
    twins.play(:rebuild(Tool.all[day % 3]))
    twins.play(:wait(24))
  }

  expect twins.shop.stations.all(station => station.readings.last() == 2000)
  expect twins.model.machines.all(model => model.readings.size > 200)
}

// Goes by the ledger, and not by the books or the model.
fn expect_each_good_part_in_one_clock(shop: Shop) {
  clocks = shop.commissions.delivered.map(clock => (clock.design, copy clock.pieces))
    + if shop.commissions.open is some(open) {
      [(open.commission.design, copy open.pieces)]
    } else {
      []
    }

  for tool, good in [Good.arbor, :wheel, :pinion] {
    var unclaimed = Set<Serial>()
    for serial, part in shop.ledger.parts {
      if part.kind == :clock_part(good) and part.error <= 24 { unclaimed.add(serial) }
      if part.kind is :commissioned_part(made, design)
          and made == good
          and part.error <= model.bargain(design).tolerance {
        unclaimed.add(serial)
      }
    }

    for (design, pieces) in clocks {
      for serial in pieces[tool] {
        expect unclaimed.has(serial)
          and shop.ledger.parts[serial].kind == :commissioned_part(good, design)
        unclaimed.swap_remove(serial)
      }
    }

    expect unclaimed.size == shop.ordinary_pieces(Tool.all[tool])
  }
}

test "it agrees through two years of commissions, with a player who meddles" {
  seed = each(0..6)
  var twins = Twins(seed), whims = random.new(seed)
  steward.set_good_orders(edit twins.shop, passes: 6)
  while twins.shop.hour < 24 * 730 {
    twins.play(:wait(u8(whims.below(48))))
    twins.buy_what_it_can()
    tool = Tool.all[whims.below(3)]
    match whims.below(30) {
      0 => twins.give_up()
      1 | 2 => twins.play(:rebuild(tool))
      3 => twins.play(:inspect(tool))
      4 if twins.model.clocks > 0 => twins.play(:toggle(tool, goods.clock_part(tool)))
      5 if twins.model.clocks > 0 =>
        steward.set_all(edit twins.shop, :wear_limit, whims.between(1, 3))
      else => {}
    }

    // This often follows a lapse in the same hour, while its jobs are still under way.
    twins.try_to_take(Design.all[whims.below(4)])
    expect_each_good_part_in_one_clock(twins.shop)
  }

  for serial, part in twins.shop.ledger.parts {
    :cut(maker) = part.origin else continue
    clock =
      twins.model.delivered.first_where(each => each.pieces.any(serials => serials.has(serial)))
    expect twins.shop.commissions.delivery_with(maker.tool, serial)?.hour == clock?.hour
  }

  delivered = twins.model.delivered.size
  expect delivered >= 5 and twins.model.commissions_taken >= delivered + 5
}
