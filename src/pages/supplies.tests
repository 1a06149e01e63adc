import ../testing/player { Player, down, squeezed, up }
import ../testing/saves
import ../upgrades { Levels }

test "an upgrade can only be bought with enough money" {
  var player = Player()
  expect player.press("3{up}\r").contains("Now   tallow")
  while player.state.shop.books.money < 100 { player.state.shop.run_hour() }
  expect player.press("\r\r").contains("Now   rapeseed oil")
}

test "the supplies page sells what it shows, at the price that it shows" {
  var player = Player(saves.shop_in(saves.clockmaker))
  screen = squeezed(player.press("3"))
  for text in [
    "Now an apprentice 2 parts finished at a time │",
    "▶ Next a journeyman 3 parts finished at a time $1,500 │",
    "Now diamond paste finishes a part down to 4 µm │ │ There's nothing better. │",
    "Now mineral oil 60% wear │ │ Next clock oil 40% wear $4,000 │",
  ] {
    expect screen.contains(text)
  }

  _ = player.press("\r{down}\r{down}\r")
  expect player.state.shop.levels == Levels { hands: 2, abrasive: 3, oil: 3 }
  expect player.state.shop.books.money == 31_565 - 1500 - 4000
}
