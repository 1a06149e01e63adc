import ../../machine { Place }
import ../../testing/heeding
import ../../testing/player { Player, down, left, right, up }
import ../../testing/saves

test "the floor shows the goal, the foreman's advice and the news" {
  var player = Player()
  screen = player.watch(4s)
  for text in ["Next: a cart axle", "Errors are inherited", "our first rough hinge"] {
    expect screen.contains(text)
  }

  expect not player.press("++a").contains("Foreman")
}

test "the goal starts at hinges, and has no goods left by the first clock" {
  var workshop = Shop(each(0..10))
  expect next_good(workshop) == :hinge
  expect heeding.advice_makes_a_clock(edit workshop, 150)
  expect next_good(workshop) is none
}

// The foreman

// What the foreman says after these keys are typed.
fn Player.advice(edit self, keys: Str) -> Text? {
  screen = @press(keys)
  copy (try screen.cut_text(" Foreman: ").1).cut('\n').0
}

test "the foreman names each supply that the shop can afford, hands first" {
  var player = Player(saves.shop_in(saves.clockmaker))
  for keys in [" ", "3\r1"] {
    expect player.advice(keys) == "We can afford more hands at the bench. Press 3."
  }

  expect player.advice("3\r1") == "We can afford a better oil. Press 3."
  expect player.state.shop.books.money == 25_065
}

test "the foreman names the machine whose wear limit is too high" {
  var player = Player(saves.shop_in(saves.with_commissions))
  expect player.advice(" ") == `Wear counts for more now. Lower the lathe's "Replace at wear".`
}

test "the foreman names the machine that's making scrap, and moves on once that's seen to" {
  var player = Player(saves.shop_in(saves.young))
  _ = player.press("")
  expect player.press("+a").contains("Foreman: The lathe is making scrap.")
  expect player.press("{down}--").contains("Foreman: We can afford a better oil.")
  screen = player.press("3{up}\r1")
  expect screen.contains("The shop now has rapeseed oil.")
  expect screen.contains("Foreman: The grinder's rough hinges are stopped. Press 2 to resume them.")
  expect not player.press("2{left}\r1").contains("Foreman")
}

test "the foreman asks for a useless machine to be rebuilt, until it's ordered" {
  var player = Player()

  // The lathe gets two parts straight off the grinder.
  _ = player.press("---r")
  _ = player.watch(12s)
  expect player.press("+++++a").contains("Foreman: The lathe can't even make hinges.")
  expect not player.press("r").contains("Foreman")
}

test "the foreman says to press r for a machine that's too loose for the commission" {
  var player = Player(shop.with_a_clock(20_000, reading: 12, wear_limit: 1))
  expect player.press("5{down}{down}\ry1")
    .contains("Foreman: The lathe reads over the commission's 11 µm. Select it and press r.")
  expect player.press("r").contains("Foreman: The drill reads over")
  expect player.press("{right}r")
    .contains("The grinder reads over the commission's 11 µm. Select it and press r.")
}

// Two days into a regulator, with all machines on wear 1.
fn making_a_regulator() -> Player {
  var player = Player(shop.on_day_131(seed: 2))
  _ = player.press("{up}{up}--a5{down}{down}\ry1{up}")
  for _ in 0..48 { player.state.run_hour() }
  expect player.state.shop.stations.map(station => station.machine.reading()) == [9, 9, 8]
  player
}

fn needs_care(name: Str) -> Text {
  "This clock needs care. Lower the {name}'s \"Inspect every\" to 12 h."
}

fn goods_wear(name: Str) -> Text {
  "Goods wear the {name}. Press 2 and stop them all for this clock."
}

// Stops the selected machine's own goods, apart from hinges, and leaves the cursor on those.
fn Player.stop_finer_goods(edit self) {
  for good in Good.all[1..] {
    _ = @press("2{down}")
    if goods.suits(good, @state.tool) { _ = @press("\r") }
  }

  _ = @press("{down}1")
}

test "for a regulator, the foreman asks for closer inspections and then for goods to stop" {
  var player = making_a_regulator()
  expect player.advice("") == needs_care("lathe")
  expect player.advice(each("-", "--")) == needs_care("drill")
  expect player.advice("{right}-") == needs_care("grinder")
  _ = player.press("{right}-a")
  for name in ["lathe", "drill", "grinder"] {
    expect player.advice(right) == goods_wear(name)
    player.stop_finer_goods()
    expect player.advice("") == goods_wear(name)
    _ = player.press("2\r1")
  }

  expect player.advice("") is none

  // His other advice comes first, and afterward he only asks for the goods back.
  expect player.advice("{right}+") == needs_care("lathe")
  expect player.advice("{right}{up}-")
    == "Errors are inherited. Raise the drill's \"Hand passes\" to 5."
  expect player.advice("+xy") == "The lathe's clock arbors are stopped. Press 2 to resume them."
}

// The news

const fitted_part = Event.fitted(Place { tool: :drill, slot: :screw }, 2)
const scrapped_axle = Event.scrapped(:lathe, :axle, 263)
const scrapped_hinge = Event.scrapped(:grinder, :hinge, 501)

test "consecutive scrap is one line, with a count and the latest piece" {
  var player = Player()
  shop.add_news(edit player.state.shop, [
    scrapped_axle,
    fitted_part,
    scrapped_axle,
    scrapped_hinge,
    scrapped_axle,
    scrapped_hinge,
  ])
  expect player.news() == [
    "day 1 06:00 Scrap ×4, last: grinder's rough hinge at 501 µm, over 500.",
    "day 1 02:00 Fitted drill screw #2: 180 → 180 µm, generation 0.",
  ]
}

test "other news ends a run of scrap, and is never counted itself" {
  var player = Player()
  shop.add_news(edit player.state.shop, [scrapped_hinge, scrapped_axle, fitted_part])
  expect player.news()[1] == "day 1 02:00 Scrap ×2, last: lathe's cart axle at 263 µm, over 260."
  shop.add_news(edit player.state.shop, [fitted_part])
  expect player.news().all(line => line.contains("Fitted"))
  shop.add_news(edit player.state.shop, [scrapped_axle])
  expect player.news()[0] == "day 1 05:00 Scrap from the lathe: a cart axle at 263 µm, over 260."
}

test "the longest line of scrap fits beside the longest date" {
  var player = Player(shop.with_figures(9_999_000, 0))
  shop.add_news(edit player.state.shop, List.filled(200, scrapped_hinge))
  expect player.news()
    == ["day 9999008 08:00 Scrap ×200, last: grinder's rough hinge at 501 µm, over 500.", ""]
}

test "news that just fits is whole, and news that doesn't ends in an ellipsis" {
  (columns, ending) = each((68, "generation 58."), (67, "generation 5…"), (66, "generation …"))
  var player = Player(saves.shop_in(saves.with_commissions))
  player.session.resize((columns, 24))
  expect player.press("")
    .lines()
    .has(" day 164 14:00  Fitted drill bearing #478: 10 → 4 µm, {ending}")
}

test "at every width, each line of news is whole or has an ellipsis in the last column" {
  var player = Player(saves.shop_in(each(saves.young, saves.clockmaker, saves.with_commissions)))
  player.session.resize((200, 120))
  whole = player.press("")
  expect whole.count("\n day ") > 5
  for columns in 1..=90 {
    player.session.resize((columns, 120))
    screen = player.press("")
    shown = screen.lines()
    for row, line in whole.lines() {
      if not line.starts_with(" day ") { continue }
      expect if line.char_count() <= columns {
        shown[row] == line
      } else {
        shown[row].strip_suffix("…") is some(start)
          and line.starts_with(start)
          and start.char_count() == columns - 1
      }
    }
  }
}

test "the floor tells of a delivery at the deadline" {
  var player = Player(shop.at_the_last_pinion(:mantel, 18))
  player.state.run_hour()
  expect player.news()[0] == "day 17 00:00 Delivered the mantel clock, for $6,000!"
  expect player.press("").contains("Clock no. 2: 8/12 arbors, 8/12 wheels, 8/12 pinions")
}

test "the floor tells of a lapse, and of the ordinary clock that its pieces finish" {
  var player = Player(shop.at_the_last_pinion(:mantel, 19))
  player.state.run_hour()
  expect player.news() == [
    "day 17 00:00 Clock no. 2 is ticking!",
    "day 17 00:00 The commission for a mantel clock has lapsed.",
  ]
  expect player.press("").contains("Clock no. 3: 8/12 arbors, 8/12 wheels, 7/12 pinions")
}

test "the news and the ledger call a commission's piece scrap, even within 24 µm" {
  var player = Player(shop.with_a_clock(6000, reading: 14))
  _ = player.press("5{down}\ry")
  player.state.run_hour()
  shop.end_job(edit player.state.shop, :lathe, 15)
  expect player.news()[0] == "day 1 01:00 Scrap from the lathe: a clock arbor at 15 µm, over 14."
  expect player.press("4").contains("15 µm as cut, scrapped")
  expect player.press("").contains("Cut for a longcase clock, within 14 µm")
  shop.add_news(edit player.state.shop, [scrapped_axle])
  expect player.news()[0].contains("Scrap ×2")
}
