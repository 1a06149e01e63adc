import ./shop
import ./testing/figures { figures_up_to, is_in_millions }
import ./testing/player { Player, squeezed }

// Returns the header's words after these keys are typed.
fn Player.top_line(edit self, keys: Str) -> Text { squeezed(@press(keys).lines()[0]) }

const full_tabs = "1:Floor 2:Goods 3:Supplies 4:Ledger 5:Clocks ?:Help"
const shorter_tabs = "1:Floor 2:Goods 3:Sup 4:Ledger 5:Clocks ?:Help"
const shortest_tabs = "1:Flr 2:Goods 3:Sup 4:Ledg 5:Clocks ?:Help"

// At 80 columns, that's all the room there is beside the longest figures that have to fit.
expect shortest_tabs.size == 42

test "the header shows money in millions if it has no room for it beside the word paused" {
  (columns, day, money, shown, tabs) = each(
    (80, 1, 0, "$0", full_tabs),
    (80, 131, 29_355, "$29,355", shorter_tabs),
    (80, 6151, 4_262_617, "$4,262,617", shortest_tabs),
    (80, 48_151, 9_999_999, "$9,999,999", shortest_tabs),
    (80, 48_151, 33_889_563, "$33.8M", shortest_tabs),
    (81, 48_151, 33_889_563, "$33,889,563", shortest_tabs),
    (120, 48_151, 33_889_563, "$33,889,563", full_tabs),
    (80, 9_999_999, 9_999_999_999, "$9999.9M", shortest_tabs),
  )
  var player = Player(shop.with_figures(day, money))
  player.session.resize((columns, 24))
  expect player.top_line("") == "{tabs} {shown} day {day} 00:00 1×"
  expect player.top_line(" ") == "{tabs} {shown} day {day} 00:00 paused"
  expect player.state.shop.books.money == money
}

test "a narrow screen doesn't put money in millions if that would be no shorter" {
  (money, shown) = each((999, "$999"), (999_999, "$0.9M"))
  var player = Player(shop.with_figures(1, money))
  player.session.resize((64, 24))
  expect player.top_line("").starts_with("{shortest_tabs} {shown} day 1")
}

test "a screen that's too narrow for the whole header keeps the tabs" {
  var player = Player()
  player.session.resize((each(45..=60), 24))
  expect player.top_line("").starts_with(shortest_tabs)
}

test "the whole header shows, with the money in full wherever that fits" {
  set_time_limit(120s)
  (day, money, columns) = (each(figures_up_to(7)), each(figures_up_to(10)), each(80..=86))
  var player = Player(shop.with_figures(day, money))
  player.session.resize((columns, 24))
  running = player.top_line("ff")
  shown = running.cut('$').1?.cut(' ').0 else panic("there's no money")
  figures = "${money.with_commas()}  day {day} 00:00 paused"
  fitting =
    [full_tabs, shorter_tabs, shortest_tabs].filter(names => " {names}  {figures} ".size <= columns)
  tabs = fitting.first() else shortest_tabs
  expect running == "{tabs} ${shown} day {day} 00:00 16×"
  expect player.top_line(" ") == "{tabs} ${shown} day {day} 00:00 paused"

  expect if fitting.is_empty() {
    is_in_millions(shown, money)
  } else {
    shown == money.with_commas()
  }
}
