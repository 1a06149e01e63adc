// The way here from a delivered clock, and back, is in clocks.tests.
import ../shop
import ../testing/player { Player, down, end, home, left, squeezed, up }
import ../testing/saves

test "the ledger opens at the newest part, and leads to its parents and back" {
  var player = Player()
  _ = player.press("r")
  _ = player.watch(6s)
  screen = player.press("4")
  for text in ["Cut on the grinder, day 1 12:00", "grinder's screw #4", "grinder's bearing #5"] {
    expect screen.contains(text)
  }

  expect player.press("bb").contains("It came with the shop, at 140 µm.")
  expect player.press(left) == screen
  expect player.press(up).contains("Cut on the grinder, day 1 08:00")
}

test "Home and End go to the oldest part and the newest, and the oldest leads nowhere" {
  var player = Player(saves.shop_in(saves.young))
  expect player.part_shown(" 4") == "#11 bearing" and player.part_shown(home) == "#0 screw"
  screen = player.press("")
  expect screen.contains("It came with the shop, at 170 µm.")
  for key in ["s", "b", left] { expect player.press(key) == screen }
  expect player.part_shown(end) == "#11 bearing"
}

test "the ledger shows a part's parents as worn as they were when they made it" {
  var player = Player(saves.shop_in(saves.clockmaker))
  _ = player.press("4")
  screen = squeezed(player.press("{up}{up}"))
  for text in [
    "││ #306 wheel generation 40 │",
    "││ Cut on the drill, day 109 16:00 │",
    "││ 12 µm as cut, fit for a clock │",
    "││ ├ drill's screw #285 4 +1 µm │",
    "││ └ drill's bearing #293 4 +3 µm │",
    // This screw made both parents, and wore in between.
    "││ │ ├ lathe's screw #280 4 +0 µm │",
    "││ ├ lathe's screw #280 4 +1 µm │",
  ] {
    expect screen.contains(text)
  }

  expect player.press("ss").contains("9 µm as cut, 4 µm after 3 passes")
}

test "the ledger calls a clock part scrapped only if it's over 24 µm" {
  (error, fate) = each((24, "fit for a clock"), (25, "scrapped"))
  var player = Player(saves.shop_in(saves.clockmaker))
  _ = player.press("4")
  player.state.serial = player.state.shop.ledger.parts.find_where(
    part => part.kind is :clock_part(_) and part.error == error
  ) else panic("there's no such part")
  expect player.press("").contains("{error} µm as cut, {fate}")
}

test "the ledger says what became of a piece that's in no delivered clock" {
  var player = Player(shop.with_a_clock(12_000))
  _ = player.press("5{down}\ry")
  shop.make_pieces(edit player.state.shop, :drill, 1)
  expect player.press("4").contains("Set aside for the longcase clock")
  screen = player.press("xy5\ry4")
  expect screen.contains("8 µm as cut, fit for a clock")
  expect screen.contains("Cut for a longcase clock that lapsed")
}
