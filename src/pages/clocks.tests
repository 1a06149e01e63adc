// The question that Enter asks is in dialogs.tests.
import bytes
import ../books { Tally }
import ../parts { Tool }
import ../testing/player { Player, down, end, left, right, squeezed, up }
import ../testing/saves

// Commissions

test "the clocks page shows the terms, and refuses a shop that has no clock" {
  var player = Player()
  screen = squeezed(player.press("5\r"))
  for text in [
    "│ Commission Tolerance Days Outlay Fee │",
    "│ ▶ mantel clock 18 µm 16 $2,000 $6,000 │",
    "│ longcase clock 14 µm 18 $6,000 $16,000 │",
    "│ regulator 11 µm 22 $20,000 $45,000 │",
    "│ chronometer 9 µm 40 $75,000 $160,000 │",
    "You need a first clock",
    "No commission is open.",
  ] {
    expect screen.contains(text)
  }
}

test "enter and y take the selected commission, or the page says why not and nothing changes" {
  var player = Player(shop.on_day_131())
  before = bytes.encode(player.state.shop)
  expect player.press("5{down}{down}{down}\r").contains("isn't enough money")
  expect bytes.encode(player.state.shop) == before

  screen = player.press("{up}{up}{up}\ry")
  expect screen.contains("$27,355") and screen.contains("already open")
  taken = bytes.encode(player.state.shop)
  expect player.press("\r{down}\r").contains("already open")
  expect bytes.encode(player.state.shop) == taken
}

test "a commission that can't be taken asks nothing" {
  var player = Player(match each(shop.Refusal.all) {
    :no_first_clock => Shop(1)
    :already_open => shop.with_regulator([0, 0, 0], [8, 8, 8])
    :too_dear => shop.on_day_131(seed: 2)
  })

  screen = player.press("5{up}")
  expect player.press("\r") == screen and player.press("y") == screen
}

test "the floor and the clocks page show the open commission, its counts and the time left" {
  var player = Player(shop.with_a_clock(6000))
  expect player.press("5{down}\ry").contains("0/12 pinions, 18d 0h left")
  for at, count in [12, 10, 11] {
    shop.make_pieces(edit player.state.shop, Tool.all[at], count)
  }

  player.state.run_hour()
  expect player.press(each("1", "5"))
    .contains("Longcase clock, 14 µm: 12/12 arbors, 10/12 wheels, 11/12 pinions, 17d 23h left")
  expect squeezed(player.press("1"))
    .contains("│ clock arbor ░░░░░░ ││ 14 µm wheel ░░░░░░ ││ 14 µm pinion")
  expect player.press("2").count("making") == 3
}

// Delivered clocks

fn with_mantel_clock() -> Player {
  var player = Player(shop.on_day_131())
  _ = player.press("5\ry")
  while player.state.shop.commissions.open is not none { player.state.run_hour() }
  player
}

test "a delivered clock is listed, and leads to each of its parts in the ledger and back" {
  var player = with_mantel_clock(), shown = List<Text>()
  expect squeezed(player.press("")).contains("│ mantel clock day 140 04:00 17 µm │")
  _ = player.press("{down.repeat(4)}\r")
  for _ in 0..36 {
    screen = player.press("\r")
    expect screen.contains("In the mantel clock of day 140 04:00")
    shown.push(player.part_shown(""))
    expect player.press("s{left}{left}{down}").contains("Its parts")
  }

  expect shown[0] == "#310 arbor" and shown[35] == "#355 pinion" and Set.of(shown).size == 36
  for name in ["arbor", "wheel", "pinion"] {
    expect shown.count(part => part.ends_with(name)) == 12
  }
}

test "every clock is listed, newest first, and the cursor stays on its clock" {
  var player = Player(shop.with_a_clock(100_000))
  for at in 0..20 { player.deliver(Design.all[at % 4], 2 + at % 7) }
  screen = squeezed(player.press("5"))
  expect screen.cut_text("chronometer day 1 20:00 7 µm").1 is some(below)
    and below.contains("regulator day 1 19:00 6 µm")

  _ = player.press(down.repeat(3))
  for at in reverse 0..20 {
    row = "{Design.all[at % 4].title} {widgets.date(at + 1)} {2 + at % 7} µm"
    expect player.highlighted(down).ends_with(row)
  }

  player.deliver(:mantel, 18)
  expect player.highlighted("").ends_with("mantel clock day 1 01:00 2 µm")
  expect player.press("\r{end}\r").contains("In the mantel clock of day 1 01:00")
  expect player.highlighted("{left}{left}{up.repeat(20)}")
    .ends_with("mantel clock day 1 21:00 18 µm")
  expect player.press(up).contains("▶ chronometer") and player.state.shop.commissions.open is none
}

test "the arrows lead from the offers to a part's parent, and Left retraces each step" {
  var player = Player(saves.shop_in(saves.with_commissions))
  expect player.press(" 5").contains("▶ mantel clock")
  on_chronometer = player.press(up)
  expect on_chronometer.contains("▶ chronometer")
  on_clock = player.press(down)
  expect player.highlighted("").ends_with("mantel clock day 140 04:00 17 µm")
  expect player.highlighted(each(right, "\r")).contains("#310 arbor")
  on_piece = player.press(down)
  expect player.part_shown("\r") == "#313 arbor" and player.part_shown("s") == "#285 screw"

  expect player.part_shown(left) == "#313 arbor"
  for screen in [on_piece, on_clock, on_chronometer] { expect player.press(left) == screen }
}

test "with no clock delivered, Down goes from the last offer round to the first" {
  var player = Player(saves.shop_in(saves.clockmaker))
  expect player.press(" 5{up}").contains("▶ chronometer")
  expect player.press(down).contains("▶ mantel clock")
}

test "a Left too many from a clock's parts, and then Enter twice, spends nothing" {
  var player = Player(shop.with_a_clock(100_000))
  player.deliver(:mantel, 8)
  money = player.state.shop.books.money
  _ = player.press("5{down.repeat(4)}\r{left}{left}\r\r")
  expect player.state.shop.books.money == money
}

test "the ledger only goes back to a clock that the player came from" {
  var player = with_mantel_clock()
  expect player.press("{down.repeat(4)}\r\r4{left}").contains("Pedigree")
  expect player.press("5").contains("▶ mantel clock")
}

test "a clock fits the page and the ledger on the last day that the header fits" {
  var player = Player(shop.with_figures(9_999_999, 6000, Tally { sold: 12 }))
  player.deliver(:longcase, 14)
  expect squeezed(player.press("5")).contains("│ longcase clock day 9999999 01:00 14 µm │")
  expect player.press("{down.repeat(4)}\r\r").contains("In the longcase clock of day 9999999 01:00")
}
