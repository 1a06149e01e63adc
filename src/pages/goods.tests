import ../books { Tally }
import ../testing/figures { figures_up_to, is_in_millions }
import ../testing/player { Player, down, right, squeezed }
import ../testing/saves

test "an order for goods is stopped and resumed" {
  var player = Player()
  expect player.press("2{right}\r").contains("stopped")
  expect player.watch(4s).count("making") == 2
  _ = player.press("\r")
  expect player.watch(1s).count("making") == 3
}

test "enter stops the selected good on the selected machine, and no other" {
  (tool, good) = (each(Tool.all), each(Good.hinge, Good.gauge))
  var player = Player()
  _ = player.press("2{right.repeat(Int(tool))}{down.repeat(Int(good))}\r")
  for other in Tool.all {
    stopped = player.state.shop.station(other).orders.stopped_goods
    expect Good.all.all(listed => stopped.has(listed) == (other == tool and listed == good))
  }
}

test "the goods page shows the terms, the tallies and which machines may take each job" {
  var young = Player(saves.shop_in(saves.young)), old_hand = Player(saves.shop_in(saves.clockmaker))
  screen = squeezed(young.press("2"))
  expect screen.contains("│ Good Tolerance Hours Price Sold Scrap Lathe Drill Grinder │")
  expect screen.contains("│ rough hinge 500 µm 4 $2 88 0 ? able stopped │")
  expect screen.contains("│ door lock 180 µm 6 $10 0 0 ? unable · │")
  expect squeezed(old_hand.press("2")).contains("│ clock wheel 24 µm 14 $180 45 11 · making · │")
}

test "the goods page shortens its tallies from a million up" {
  (count, shown) = each((999_999, "999999"), (1_000_000, "1.0M"), (1_080_146, "1.0M"))
  var player = Player(shop.with_figures(1, 0, Tally { sold: count, scrapped: count }))
  expect squeezed(player.press("2")).contains("│ clock arbor 24 µm 14 $180 {shown} {shown} ?")
}

// By day 9999999, three machines that only made hinges would have made 180 million.
test "every figure on the goods page stands apart, and is right" {
  tally = Tally { sold: each(figures_up_to(9)), scrapped: each(figures_up_to(9)) }
  var player = Player(shop.with_figures(1, 0, tally))
  screen = squeezed(player.press("2"))
  for good in Good.all {
    terms = "{good.title} {good.tolerance} µm {good.hours} ${good.price} "
    (_, some(rest)) = screen.cut_text(terms) else panic("the terms don't stand apart in {screen}")
    for at, count in [tally.sold, tally.scrapped] {
      shown = rest.words().get(at) else panic("a tally is missing")
      expect if count < 1_000_000 { shown == "{count}" } else { is_in_millions(shown, count) }
    }
  }
}
