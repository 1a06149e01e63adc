import bytes
import ./books { Tally }
import ./commissions { Design }
import ./goods { Good }
import ./machine { Place }
import ./orders { Dial, Orders }
import ./parts { Slot, Tool }
import ./shop { Event, Shop }
import ./testing/player { Player, down, end, left, right, squeezed, up }
import ./testing/saves
import ./upgrades { Levels }

test "the shop works while the player watches" {
  var player = Player()
  expect player.press("").contains("Not inspected")
  screen = player.watch(4s)
  for text in ["day 1 10:00", "$6", "Read 400 µm", "170 +0 wear", "rough hinge"] {
    expect screen.contains(text)
  }
}

test "space pauses, and f changes the speed" {
  var player = Player()
  expect player.press(" ").contains("paused")
  expect player.watch(1s).contains("day 1 00:00")
  expect player.press(" f").contains("4×")
  expect player.watch(1s).contains("day 1 10:00")
  expect player.press("f").contains("16×")
  expect player.watch(1s).contains("day 3 02:00")
  expect player.press("f").contains(" 1×")
}

test "an order is set for one machine, and then for all" {
  var player = Player()
  _ = player.press("{right}+++-")
  expect player.state.shop.bench().passes == [3, 5, 3]
  expect player.press("a{up}-").contains("400 µm")
  expect player.state.shop.bench().passes == [5, 5, 5]
}

test "a rebuild and an inspection can be asked for" {
  var player = Player()
  _ = player.watch(2s)
  expect player.press("r").contains("waits for grinder")
  expect player.press("i").contains("due")
}

test "an order for goods is stopped and resumed" {
  var player = Player()
  expect player.press("2{right}\r").contains("stopped")
  expect player.watch(4s).count("making") == 2
  _ = player.press("\r")
  expect player.watch(1s).count("making") == 3
}

test "the floor's keys act on the selected machine and dial, and on no other" {
  (tool, dial) = (each(Tool.all), each(Dial.all))
  var player = Player(), raised = Orders {}
  raised.turn(dial, :up)

  // The cursor starts on the last dial.
  _ = player.press("{right.repeat(Int(tool))}{down.repeat(Int(dial) + 1)}+=-ir")
  for other in Tool.all {
    station = player.state.shop.station(other)
    expect station.orders == if other == tool { raised } else { Orders {} }
    expect station.is_inspection_requested == (other == tool)
  }

  expect player.state.shop.spares.wanted() == Slot.all.map(slot => Place { tool, slot })
}

test "enter stops the selected good on the selected machine, and no other" {
  (tool, good) = (each(Tool.all), each(Good.hinge, Good.gauge))
  var player = Player()
  _ = player.press("2{right.repeat(Int(tool))}{down.repeat(Int(good))}\r")
  for other in Tool.all {
    stopped = player.state.shop.station(other).orders.stopped_goods
    expect Good.all.all(listed => stopped.has(listed) == (other == tool and listed == good))
  }
}

test "an upgrade can only be bought with enough money" {
  var player = Player()
  expect player.press("3{up}\r").contains("Now   tallow")
  while player.state.shop.books.money < 100 { player.state.shop.run_hour() }
  expect player.press("\r\r").contains("Now   rapeseed oil")
}

test "the ledger opens at the newest part, and leads to its parents and back" {
  var player = Player()
  _ = player.press("r")
  _ = player.watch(6s)
  screen = player.press("4")
  for text in ["Cut on the grinder, day 1 12:00", "grinder's screw #4", "grinder's bearing #5"] {
    expect screen.contains(text)
  }

  expect player.press("bb").contains("It came with the shop, at 140 µm.")
  expect player.press(left) == screen
  expect player.press(up).contains("Cut on the grinder, day 1 08:00")
}

test "the floor shows the goal, the foreman's advice and the news" {
  var player = Player()
  screen = player.watch(4s)
  for text in ["Next: a cart axle", "Errors are inherited", "our first rough hinge"] {
    expect screen.contains(text)
  }

  expect not player.press("++a").contains("Foreman")
}

test "the shop waits while the help is open" {
  var player = Player()
  expect player.press("?").contains("? brings this back")
  expect player.watch(1s).contains("day 1 00:00")
  _ = player.press("\r")
  expect player.watch(1s).contains("day 1 02:00")
}

test "the shop waits while it asks whether to quit" {
  var player = Player()
  _ = player.watch(1s)
  expect player.press("q").contains("isn't saved")
  expect player.watch(1s).contains("day 1 02:00")
}

// Plays by the keys alone until the first clock is done.
fn clockmaker() -> Player {
  var player = Player()
  _ = player.press("+++a{up}{up}----a{up}--a3")
  while player.state.dialog is none {
    expect player.state.shop.hour < 24 * 200
    _ = player.press("{up}\r")
    for _ in 0..24 { player.state.run_hour() }
  }

  player
}

test "the first clock is celebrated, and the shop carries on" {
  var player = clockmaker()
  hour = player.state.shop.hour
  expect player.watch(1s).contains("It ticks!") and player.state.shop.hour > hour
  expect player.press("\r1").contains("Clock no. 2:")
}

test "the first clock's notice and the help say how to find commissions" {
  var player = clockmaker()
  screen = player.press("")
  for text in ["Press Enter and then 5, for commissions", "finer clocks.", "enter carry on"] {
    expect screen.contains(text)
  }

  expect player.press("\r5").contains("Commissions")
  _ = player.press("?")
  expect player.help_text().contains("page 5 offers commissions")
    and player.help_text().contains("Keys 1 to 5")
}

test "q on the first clock's notice saves before it leaves" {
  var player = clockmaker()
  player.state.has_folder = true
  expect player.press("").contains("It ticks!")
  _ = player.press("q")
  expect player.state.stage is :saving_to_quit and not player.session.has_quit()
}

test "no key or size of screen crashes it" (choices: List<u8>, columns: u8, rows: u8) {
  set_time_limit(120s)
  var player = Player()
  player.mash(choices, (columns, rows))
}

fn Player.mash(edit self, choices: [u8], size: (Size, Size)) {
  @session.resize(size)
  _ = @press("")
  for choice in choices {
    events = @session.active_events()
    @session.send_event(events[choice % events.size])

    // The game is proved to wait at these questions, so the shop can't change behind them.
    if @state.dialog is not some(:confirm_take(_) | :confirm_give_up) {
      for _ in 0..5 { @state.run_hour() }
    }

    _ = @press("")
  }
}

test "the floor shows what the last inspection found, and not the wear since" {
  var player = Player(saves.shop_in(saves.young))
  screen = squeezed(player.press(""))

  // The drill's real error is 314.
  expect screen.contains("│ Not inspected ││ Read 285 µm due ││ Read 302 µm 14h ago │")
  expect screen.contains("│ screw ? ││ screw 128 +14 wear ││ screw 160 +0 wear │")
  expect screen.contains("│ bearing ? ││ bearing 128 +15 wear ││ bearing 140 +2 wear │")
}

test "the floor shows each machine's own work and orders, and the newest news first" {
  var player = Player(saves.shop_in(saves.young))
  screen = squeezed(player.press(""))
  for text in [
    "│ fitting bearing ██████ ││ inspection ██░░░░ ││ no job it can take │",
    "│ Inspect every 48 h ││ Inspect every 36 h ││ Inspect every 48 h │",
    "│ Replace at wear 12 µm ││ Replace at wear 20 µm ││ Replace at wear 20 µm │",
    "│ Cut within 500 µm ││ Cut within 750 µm ││ Cut within 500 µm │",
    "│ Hand passes 4 ││ Hand passes 3 ││ Hand passes 3 │",
    "Fitted lathe bearing #11: 302 → 122 µm, generation 3. day 12 08:00 Scrap",
    "Scrap ×3, last: lathe's cart axle at 263 µm, over 260.",
  ] {
    expect screen.contains(text)
  }
}

test "the floor shows how far along each replacement is" {
  var player = Player(saves.shop_in(saves.clockmaker))
  screen = squeezed(player.press(""))
  expect screen.contains("│ grinder screw ████░░ ││ clock wheel")
  expect screen.contains("│ └ bench 0/6: 13 µm ││ ││ └ being cut │ │ bearing")
  expect screen.contains("│ ││ └ waits for lathe ││ └ ready: 4 µm │ │ Inspect")
}

test "the floor says when no machine can meet a Cut within" {
  var player = Player()
  _ = player.press("++a{up}---r")
  screen = player.watch(2s)
  expect screen.count("nothing can cut it") == 2
  expect screen.contains("Foreman: Nothing can cut the lathe's parts.")
}

test "the goods page shows the terms, the tallies and which machines may take each job" {
  var young = Player(saves.shop_in(saves.young)), old_hand = Player(saves.shop_in(saves.clockmaker))
  screen = squeezed(young.press("2"))
  expect screen.contains("│ Good Tolerance Hours Price Sold Scrap Lathe Drill Grinder │")
  expect screen.contains("│ rough hinge 500 µm 4 $2 88 0 ? able stopped │")
  expect screen.contains("│ door lock 180 µm 6 $10 0 0 ? unable · │")
  expect squeezed(old_hand.press("2")).contains("│ clock wheel 24 µm 14 $180 45 11 · making · │")
}

test "the supplies page sells what it shows, at the price that it shows" {
  var player = Player(saves.shop_in(saves.clockmaker))
  screen = squeezed(player.press("3"))
  for text in [
    "Now an apprentice 2 parts finished at a time │",
    "▶ Next a journeyman 3 parts finished at a time $1,500 │",
    "Now diamond paste finishes a part down to 4 µm │ │ There's nothing better. │",
    "Now mineral oil 60% wear │ │ Next clock oil 40% wear $4,000 │",
  ] {
    expect screen.contains(text)
  }

  _ = player.press("\r{down}\r{down}\r")
  expect player.state.shop.levels == Levels { hands: 2, abrasive: 3, oil: 3 }
  expect player.state.shop.books.money == 31_565 - 1500 - 4000
}

test "the ledger shows a part's parents as worn as they were when they made it" {
  var player = Player(saves.shop_in(saves.clockmaker))
  _ = player.press("4")
  screen = squeezed(player.press("{up}{up}"))
  for text in [
    "││ #306 wheel generation 40 │",
    "││ Cut on the drill, day 109 16:00 │",
    "││ 12 µm as cut, fit for a clock │",
    "││ ├ drill's screw #285 4 +1 µm │",
    "││ └ drill's bearing #293 4 +3 µm │",
    // This screw made both parents, and wore in between.
    "││ │ ├ lathe's screw #280 4 +0 µm │",
    "││ ├ lathe's screw #280 4 +1 µm │",
  ] {
    expect screen.contains(text)
  }

  expect player.press("ss").contains("9 µm as cut, 4 µm after 3 passes")
}

test "the ledger calls a clock part scrapped only if it's over 24 µm" {
  (error, fate) = each((24, "fit for a clock"), (25, "scrapped"))
  var player = Player(saves.shop_in(saves.clockmaker))
  _ = player.press("4")
  player.state.serial = player.state.shop.ledger.parts.find_where(
    part => part.kind is :clock_part(_) and part.error == error
  ) else panic("there's no such part")
  expect player.press("").contains("{error} µm as cut, {fate}")
}

test "the foreman names the machine that's making scrap, and moves on once that's seen to" {
  var player = Player(saves.shop_in(saves.young))
  _ = player.press("")
  expect player.press("+a").contains("Foreman: The lathe is making scrap.")
  expect player.press("{down}--").contains("Foreman: We can afford a better oil.")
  screen = player.press("3{up}\r1")
  expect screen.contains("The shop now has rapeseed oil.")
  expect screen.contains("Foreman: The grinder's rough hinges are stopped. Press 2 to resume them.")
  expect not player.press("2{left}\r1").contains("Foreman")
}

test "the foreman asks for a useless machine to be rebuilt, until it's ordered" {
  var player = Player()

  // The lathe gets two parts straight off the grinder.
  _ = player.press("---r")
  _ = player.watch(12s)
  expect player.press("+++++a").contains("Foreman: The lathe can't even make hinges.")
  expect not player.press("r").contains("Foreman")
}

// Returns the header's words after these keys are typed.
fn Player.top_line(edit self, keys: Str) -> Text { squeezed(@press(keys).lines()[0]) }

const full_tabs = "1:Floor 2:Goods 3:Supplies 4:Ledger 5:Clocks ?:Help"
const shorter_tabs = "1:Floor 2:Goods 3:Sup 4:Ledger 5:Clocks ?:Help"
const shortest_tabs = "1:Flr 2:Goods 3:Sup 4:Ledg 5:Clocks ?:Help"

// These leave the figures the room that they had beside four pages.
expect shortest_tabs.size == "1:Floor 2:Goods 3:Supplies 4:Ledger ?:Help".size

test "the header shows money in millions if it has no room for it beside the word paused" {
  (columns, day, money, shown, tabs) = each(
    (80, 1, 0, "$0", full_tabs),
    (80, 131, 29_355, "$29,355", shorter_tabs),
    (80, 6151, 4_262_617, "$4,262,617", shortest_tabs),
    (80, 48_151, 9_999_999, "$9,999,999", shortest_tabs),
    (80, 48_151, 33_889_563, "$33.8M", shortest_tabs),
    (81, 48_151, 33_889_563, "$33,889,563", shortest_tabs),
    (120, 48_151, 33_889_563, "$33,889,563", full_tabs),
    (80, 9_999_999, 9_999_999_999, "$9999.9M", shortest_tabs),
  )
  var player = Player(shop.with_figures(day, money))
  player.session.resize((columns, 24))
  expect player.top_line("") == "{tabs} {shown} day {day} 00:00 1×"
  expect player.top_line(" ") == "{tabs} {shown} day {day} 00:00 paused"
  expect player.state.shop.books.money == money
}

test "a narrow screen doesn't put money in millions if that would be no shorter" {
  (money, shown) = each((999, "$999"), (999_999, "$0.9M"))
  var player = Player(shop.with_figures(1, money))
  player.session.resize((64, 24))
  expect player.top_line("").starts_with("{shortest_tabs} {shown} day 1")
}

test "the goods page shortens its tallies from a million up" {
  (count, shown) = each((999_999, "999999"), (1_000_000, "1.0M"), (1_080_146, "1.0M"))
  var player = Player(shop.with_figures(1, 0, Tally { sold: count, scrapped: count }))
  expect squeezed(player.press("2")).contains("│ clock arbor 24 µm 14 $180 {shown} {shown} ?")
}

// The least and the greatest number of each length, since it's the length that decides what fits.
fn figures_up_to(digits: Size) -> List<Int> {
  List.filled_by(digits, zeros => 10.pow(zeros)).flat_map(least => [least, 10 * least - 1])
}

// Whether this is the number in millions, rounded down to one decimal.
fn is_in_millions(shown: Str, number: Size) -> Bool {
  (whole, some(rest)) = shown.cut('.') else return false
  tenths = (whole + rest.trim_suffix("M")).to_int() else return false
  rest.size == 2 and rest.ends_with("M") and 0 <= number - tenths * 100_000 < 100_000
}

test "the whole header shows, with the money in full wherever that fits" {
  (day, money, columns) = (each(figures_up_to(7)), each(figures_up_to(10)), each(80..=86))
  var player = Player(shop.with_figures(day, money))
  player.session.resize((columns, 24))
  running = player.top_line("ff")
  shown = running.cut('$').1?.cut(' ').0 else panic("there's no money")
  figures = "${money.with_commas()}  day {day} 00:00 paused"
  fitting =
    [full_tabs, shorter_tabs, shortest_tabs].filter(names => " {names}  {figures} ".size <= columns)
  tabs = fitting.first() else shortest_tabs
  expect running == "{tabs} ${shown} day {day} 00:00 16×"
  expect player.top_line(" ") == "{tabs} ${shown} day {day} 00:00 paused"

  expect if fitting.is_empty() {
    is_in_millions(shown, money)
  } else {
    shown == money.with_commas()
  }
}

// By day 9999999, three machines that only made hinges would have made 180 million.
test "every figure on the goods page stands apart, and is right" {
  tally = Tally { sold: each(figures_up_to(9)), scrapped: each(figures_up_to(9)) }
  var player = Player(shop.with_figures(1, 0, tally))
  screen = squeezed(player.press("2"))
  for good in Good.all {
    terms = "{good.title} {good.tolerance} µm {good.hours} ${good.price} "
    (_, some(rest)) = screen.cut_text(terms) else panic("the terms don't stand apart in {screen}")
    for at, count in [tally.sold, tally.scrapped] {
      shown = rest.words().get(at) else panic("a tally is missing")
      expect if count < 1_000_000 { shown == "{count}" } else { is_in_millions(shown, count) }
    }
  }
}

fn Player.on_opening_help() -> Player {
  var player = Player()
  player.state.dialog = :help
  _ = player.press("")
  player
}

test "the help says to press Enter first, and all of it shows at 80 by 24" {
  var player = Player.on_opening_help()
  shown = player.help_text()
  expect shown.starts_with("Climb from rough hinges") and shown.contains("To begin, press Enter")
  expect shown.ends_with("? brings this back. enter carry on") and not shown.contains("…")
  _ = player.press("\r++a")
  expect player.state.dialog is none and player.state.shop.bench().passes == [5, 5, 5]
}

// Returns the words inside the help's box, which is as wide as the screen.
fn Player.help_text(edit self) -> Text {
  screen = @press("")
  (_, some(below_title)) = screen.cut_text("Runs Itself") else panic("the help isn't open")
  (_, some(inside)) = below_title.cut('\n') else panic("it has no first line")
  squeezed(inside.cut_text("╰").0.replace("│", ""))
}

// This goes by the help's own words, so it holds any new wording to what it promises.
test "the keys that the help says to begin with do what it says, in the order that it names them" {
  var player = Player.on_opening_help(), last_key = ""
  shown = player.help_text()
  (_, some(advice)) = shown.cut_text("To begin,") else panic("it doesn't say how to begin")
  for word in advice.cut('.').0.replace(",", "").words() {
    last_key = match word {
      "Enter" => "\r"
      "twice" => last_key
      _ if word.size == 1 and word.to_int() is none => word
      else => continue
    }

    _ = player.press(last_key)
  }

  expect player.state.shop.bench().passes == [5, 5, 5] and player.state.dialog is none
}

const fitted_part = Event.fitted(Place { tool: :drill, slot: :screw }, 2)
const scrapped_axle = Event.scrapped(:lathe, :axle, 263)
const scrapped_hinge = Event.scrapped(:grinder, :hinge, 501)

test "consecutive scrap is one line, with a count and the latest piece" {
  var player = Player()
  shop.add_news(edit player.state.shop, [
    scrapped_axle,
    fitted_part,
    scrapped_axle,
    scrapped_hinge,
    scrapped_axle,
    scrapped_hinge,
  ])
  expect player.news() == [
    "day 1 06:00 Scrap ×4, last: grinder's rough hinge at 501 µm, over 500.",
    "day 1 02:00 Fitted drill screw #2: 180 → 180 µm, generation 0.",
  ]
}

test "other news ends a run of scrap, and is never counted itself" {
  var player = Player()
  shop.add_news(edit player.state.shop, [scrapped_hinge, scrapped_axle, fitted_part])
  expect player.news()[1] == "day 1 02:00 Scrap ×2, last: lathe's cart axle at 263 µm, over 260."
  shop.add_news(edit player.state.shop, [fitted_part])
  expect player.news().all(line => line.contains("Fitted"))
  shop.add_news(edit player.state.shop, [scrapped_axle])
  expect player.news()[0] == "day 1 05:00 Scrap from the lathe: a cart axle at 263 µm, over 260."
}

test "the longest line of scrap fits beside the longest date" {
  var player = Player(shop.with_figures(9_999_000, 0))
  shop.add_news(edit player.state.shop, List.filled(200, scrapped_hinge))
  expect player.news()
    == ["day 9999008 08:00 Scrap ×200, last: grinder's rough hinge at 501 µm, over 500.", ""]
}

test "news that just fits is whole, and news that doesn't ends in an ellipsis" {
  (columns, ending) = each((68, "generation 58."), (67, "generation 5…"), (66, "generation …"))
  var player = Player(saves.shop_in(saves.with_commissions))
  player.session.resize((columns, 24))
  expect player.press("")
    .lines()
    .has(" day 164 14:00  Fitted drill bearing #478: 10 → 4 µm, {ending}")
}

test "at every width, each line of news is whole or has an ellipsis in the last column" {
  var player = Player(saves.shop_in(each(saves.young, saves.clockmaker, saves.with_commissions)))
  player.session.resize((200, 120))
  whole = player.press("")
  expect whole.count("\n day ") > 5
  for columns in 1..=90 {
    player.session.resize((columns, 120))
    screen = player.press("")
    shown = screen.lines()
    for row, line in whole.lines() {
      if not line.starts_with(" day ") { continue }
      expect if line.char_count() <= columns {
        shown[row] == line
      } else {
        shown[row].strip_suffix("…") is some(start)
          and line.starts_with(start)
          and start.char_count() == columns - 1
      }
    }
  }
}

test "the clocks page shows the terms, and refuses a shop that has no clock" {
  var player = Player()
  screen = squeezed(player.press("5\r"))
  for text in [
    "│ Commission Tolerance Days Outlay Fee │",
    "│ ▶ mantel clock 18 µm 16 $2,000 $6,000 │",
    "│ longcase clock 14 µm 18 $6,000 $16,000 │",
    "│ regulator 11 µm 22 $20,000 $45,000 │",
    "│ chronometer 9 µm 40 $75,000 $160,000 │",
    "You need a first clock",
    "No commission is open.",
  ] {
    expect screen.contains(text)
  }
}

test "enter and y take the selected commission, or the page says why not and nothing changes" {
  var player = Player(shop.on_day_131())
  before = bytes.encode(player.state.shop)
  expect player.press("5{down}{down}{down}\r").contains("isn't enough money")
  expect bytes.encode(player.state.shop) == before

  screen = player.press("{up}{up}{up}\ry")
  expect screen.contains("$27,355") and screen.contains("already open")
  taken = bytes.encode(player.state.shop)
  expect player.press("\r{down}\r").contains("already open")
  expect bytes.encode(player.state.shop) == taken
}

test "enter asks about the selected commission, and y pays its outlay once" {
  (design, outlay, time_left) = each(
    (Design.mantel, 2000, "16d 0h left"),
    (Design.longcase, 6000, "18d 0h left"),
    (Design.regulator, 20_000, "22d 0h left"),
    (Design.chronometer, 75_000, "40d 0h left"),
  )
  var player = Player(shop.with_a_clock(200_000))
  screen = player.press("5{down.repeat(Int(design))}y\r")
  for text in [
    "Take the {design.title}?",
    "outlay of ${outlay.with_commas()} is paid now",
    "never returned.",
    "y take it",
    "n go back",
  ] {
    expect screen.contains(text)
  }

  expect player.state.shop.books.money == 200_000
  expect player.press("yy").contains(time_left)
  expect player.state.shop.books.money == 200_000 - outlay
}

test "the shop waits at that question, where other keys do nothing, and a no changes nothing" {
  var player = Player(shop.on_day_131(seed: 2))
  screen_before = player.press("5{down}{down}")
  shop_before = bytes.encode(player.state.shop)
  expect screen_before.contains("$26,687") and screen_before.contains("▶ regulator")
  asking = player.press("\r")
  for key in ["\r", down, up, left, " ", "x", "Y", "f", "?", "1", "\t"] {
    expect player.press(key) == asking
  }

  expect player.watch(2s) == asking
  expect player.press(each("n", "\x1b")) == screen_before
  expect bytes.encode(player.state.shop) == shop_before
  taken = player.press("\ry")
  expect taken.contains("$6,687") and taken.contains("22d 0h left")
  expect player.press("y") == taken
}

test "a commission that can't be taken asks nothing" {
  var player = Player(match each(shop.Refusal.all) {
    :no_first_clock => Shop(1)
    :already_open => shop.with_regulator([0, 0, 0], [8, 8, 8])
    :too_dear => shop.on_day_131(seed: 2)
  })

  screen = player.press("5{up}")
  expect player.press("\r") == screen and player.press("y") == screen
}

test "q at the question of taking asks to quit, and its y pays nothing" {
  var player = Player(shop.on_day_131())
  expect player.press("5\rq").contains("Close the shop for good?")
  _ = player.press("y")
  expect player.session.has_quit() and player.state.shop.commissions.open is none
}

test "the floor and the clocks page show the open commission, its counts and the time left" {
  var player = Player(shop.with_a_clock(6000))
  expect player.press("5{down}\ry").contains("0/12 pinions, 18d 0h left")
  for at, count in [12, 10, 11] {
    shop.make_pieces(edit player.state.shop, Tool.all[at], count)
  }

  player.state.run_hour()
  expect player.press(each("1", "5"))
    .contains("Longcase clock, 14 µm: 12/12 arbors, 10/12 wheels, 11/12 pinions, 17d 23h left")
  expect squeezed(player.press("1"))
    .contains("│ clock arbor ░░░░░░ ││ 14 µm wheel ░░░░░░ ││ 14 µm pinion")
  expect player.press("2").count("making") == 3
}

test "the floor tells of a delivery at the deadline" {
  var player = Player(shop.at_the_last_pinion(:mantel, 18))
  player.state.run_hour()
  expect player.news()[0] == "day 17 00:00 Delivered the mantel clock, for $6,000!"
  expect player.press("").contains("Clock no. 2: 8/12 arbors, 8/12 wheels, 8/12 pinions")
}

test "the floor tells of a lapse, and of the ordinary clock that its pieces finish" {
  var player = Player(shop.at_the_last_pinion(:mantel, 19))
  player.state.run_hour()
  expect player.news() == [
    "day 17 00:00 Clock no. 2 is ticking!",
    "day 17 00:00 The commission for a mantel clock has lapsed.",
  ]
  expect player.press("").contains("Clock no. 3: 8/12 arbors, 8/12 wheels, 7/12 pinions")
}

test "the news and the ledger call a commission's piece scrap, even within 24 µm" {
  var player = Player(shop.with_a_clock(6000, reading: 14))
  _ = player.press("5{down}\ry")
  player.state.run_hour()
  shop.end_job(edit player.state.shop, :lathe, 15)
  expect player.news()[0] == "day 1 01:00 Scrap from the lathe: a clock arbor at 15 µm, over 14."
  expect player.press("4").contains("15 µm as cut, scrapped")
  expect player.press("").contains("Cut for a longcase clock, within 14 µm")
  shop.add_news(edit player.state.shop, [scrapped_axle])
  expect player.news()[0].contains("Scrap ×2")
}

test "the foreman says to press r for a machine that's too loose for the commission" {
  var player = Player(shop.with_a_clock(20_000, reading: 12, wear_limit: 1))
  expect player.press("5{down}{down}\ry1")
    .contains("Foreman: The lathe reads over the commission's 11 µm. Select it and press r.")
  expect player.press("r").contains("Foreman: The drill reads over")
  expect player.press("{right}r")
    .contains("The grinder reads over the commission's 11 µm. Select it and press r.")
}

// Two days into a regulator, with all machines on wear 1.
fn making_a_regulator() -> Player {
  var player = Player(shop.on_day_131(seed: 2))
  _ = player.press("{up}{up}--a5{down}{down}\ry1{up}")
  for _ in 0..48 { player.state.run_hour() }
  expect player.state.shop.stations.map(station => station.machine.reading()) == [9, 9, 8]
  player
}

// What the foreman says after these keys are typed.
fn Player.advice(edit self, keys: Str) -> Text? {
  screen = @press(keys)
  copy (try screen.cut_text(" Foreman: ").1).cut('\n').0
}

fn needs_care(name: Str) -> Text {
  "This clock needs care. Lower the {name}'s \"Inspect every\" to 12 h."
}

fn goods_wear(name: Str) -> Text {
  "Goods wear the {name}. Press 2 and stop them all for this clock."
}

// Stops the selected machine's own goods, apart from hinges, and leaves the cursor on those.
fn Player.stop_finer_goods(edit self) {
  for good in Good.all[1..] {
    _ = @press("2{down}")
    if goods.suits(good, @state.tool) { _ = @press("\r") }
  }

  _ = @press("{down}1")
}

test "for a regulator, the foreman asks for closer inspections and then for goods to stop" {
  var player = making_a_regulator()
  expect player.advice("") == needs_care("lathe")
  expect player.advice(each("-", "--")) == needs_care("drill")
  expect player.advice("{right}-") == needs_care("grinder")
  _ = player.press("{right}-a")
  for name in ["lathe", "drill", "grinder"] {
    expect player.advice(right) == goods_wear(name)
    player.stop_finer_goods()
    expect player.advice("") == goods_wear(name)
    _ = player.press("2\r1")
  }

  expect player.advice("") is none

  // His other advice comes first, and afterward he only asks for the goods back.
  expect player.advice("{right}+") == needs_care("lathe")
  expect player.advice("{right}{up}-")
    == "Errors are inherited. Raise the drill's \"Hand passes\" to 5."
  expect player.advice("+xy") == "The lathe's clock arbors are stopped. Press 2 to resume them."
}

test "x asks while the shop waits, and declining changes nothing" {
  var player = Player(shop.with_a_clock(30_000))
  _ = player.press("5\ry{each(Page.all).key}")
  screen_before = player.watch(1s)
  shop_before = bytes.encode(player.state.shop)
  expect player.press("x").contains("Give up the mantel clock?")
  _ = player.press("+ar\r{down}x f?2")
  expect player.watch(2s).contains("Give up the mantel clock?")
  expect player.press(each("n", "\x1b")) == screen_before
  expect bytes.encode(player.state.shop) == shop_before
}

test "y gives the commission up, and another can be taken at once" {
  var player = Player(shop.with_a_clock(22_000))
  expect not player.press("5x").contains("Give up")
  expect player.press("{down}{down}\ryxy").contains("No commission is open.")
  expect player.press("{up}{up}\ry").contains("Mantel clock, 18 µm: 0/12 arbors")
  expect player.news()[0] == "day 1 00:00 The commission for a regulator has lapsed."
  expect player.state.shop.books.money == 0
}

test "q at that question asks to quit, and its y doesn't give the commission up" {
  var player = Player(shop.on_day_131())
  expect player.press("5\ryxq").contains("Close the shop for good?")
  _ = player.press("y")
  expect player.session.has_quit() and player.state.shop.commissions.open is not none
}

fn with_mantel_clock() -> Player {
  var player = Player(shop.on_day_131())
  _ = player.press("5\ry")
  while player.state.shop.commissions.open is not none { player.state.run_hour() }
  player
}

test "a delivered clock is listed, and leads to each of its parts in the ledger and back" {
  var player = with_mantel_clock(), shown = List<Text>()
  expect squeezed(player.press("")).contains("│ mantel clock day 140 04:00 17 µm │")
  _ = player.press("{down.repeat(4)}\r")
  for _ in 0..36 {
    screen = player.press("\r")
    expect screen.contains("In the mantel clock of day 140 04:00")
    shown.push(
      squeezed(
        screen.lines()[2].cut_text("││").1?.cut_text("generation").0 else panic("no part is shown")
      )
    )
    expect player.press("s{left}{left}{down}").contains("Its parts")
  }

  expect shown[0] == "#310 arbor" and shown[35] == "#355 pinion" and Set.of(shown).size == 36
  for name in ["arbor", "wheel", "pinion"] {
    expect shown.count(part => part.ends_with(name)) == 12
  }
}

// Delivers a clock in the next hour, from machines with this error.
fn Player.deliver(edit self, design: Design, error: Int) {
  @state.shop.take_commission(design)
  for tool in Tool.all {
    shop.set_reading(edit @state.shop, tool, error)
    shop.make_pieces(edit @state.shop, tool, 12)
  }

  @state.run_hour()
}

test "every clock is listed, newest first, and the cursor stays on its clock" {
  var player = Player(shop.with_a_clock(100_000))
  for at in 0..20 { player.deliver(Design.all[at % 4], 2 + at % 7) }
  screen = squeezed(player.press("5"))
  expect screen.cut_text("chronometer day 1 20:00 7 µm").1 is some(below)
    and below.contains("regulator day 1 19:00 6 µm")

  _ = player.press(down.repeat(3))
  for at in reverse 0..20 {
    row = "{Design.all[at % 4].title} {widgets.date(at + 1)} {2 + at % 7} µm"
    expect player.highlighted(down).ends_with(row)
  }

  player.deliver(:mantel, 18)
  expect player.highlighted("").ends_with("mantel clock day 1 01:00 2 µm")
  expect player.press("\r{end}\r").contains("In the mantel clock of day 1 01:00")
  expect player.highlighted("{left}{left}{up.repeat(20)}")
    .ends_with("mantel clock day 1 21:00 18 µm")
  expect player.press(up).contains("▶ chronometer") and player.state.shop.commissions.open is none
}

test "a Left too many from a clock's parts, and then Enter twice, spends nothing" {
  var player = Player(shop.with_a_clock(100_000))
  player.deliver(:mantel, 8)
  money = player.state.shop.books.money
  _ = player.press("5{down.repeat(4)}\r{left}{left}\r\r")
  expect player.state.shop.books.money == money
}

test "the ledger only goes back to a clock that the player came from" {
  var player = with_mantel_clock()
  expect player.press("{down.repeat(4)}\r\r4{left}").contains("Pedigree")
  expect player.press("5").contains("▶ mantel clock")
}

test "the ledger says what became of a piece that's in no delivered clock" {
  var player = Player(shop.with_a_clock(12_000))
  _ = player.press("5{down}\ry")
  shop.make_pieces(edit player.state.shop, :drill, 1)
  expect player.press("4").contains("Set aside for the longcase clock")
  screen = player.press("xy5\ry4")
  expect screen.contains("8 µm as cut, fit for a clock")
  expect screen.contains("Cut for a longcase clock that lapsed")
}

test "a clock fits the page and the ledger on the last day that the header fits" {
  var player = Player(shop.with_figures(9_999_999, 6000, Tally { sold: 12 }))
  player.deliver(:longcase, 14)
  expect squeezed(player.press("5")).contains("│ longcase clock day 9999999 01:00 14 µm │")
  expect player.press("{down.repeat(4)}\r\r").contains("In the longcase clock of day 9999999 01:00")
}

test "no key or size of screen crashes it once there are commissions" (
  choices: List<u8>,
  columns: u8,
  rows: u8,
) {
  set_time_limit(120s)
  var player = Player(shop.with_a_clock(100_000))
  for _ in 0..2 { player.deliver(:mantel, 8) }
  _ = player.press("5\ry{down.repeat(4)}")
  player.mash(choices, (columns, rows))
}

// The machines that the Floor says the replacements wait for, after these keys are typed.
fn Player.waits_for(edit self, keys: Str = "") -> List<Tool> {
  @press(keys)
    .split_text("waits for ")
    .list()[1..]
    .map(rest => Tool.from_name(rest.cut(' ').0) else panic("it names no machine"))
}

test "the floor names a machine that has its twelve, if its reading meets the Cut within" {
  (cut_within, lathe_reading, maker) =
    each((500, 10, Tool.lathe), (15, 15, Tool.lathe), (15, 16, Tool.drill))
  var player = Player(shop.with_screw_waiting(12, lathe_reading, cut_within))
  expect player.waits_for() == [maker]
}

test "the floor doesn't name one whose new part is yet to be inspected" {
  var player = Player(shop.with_screw_waiting(cut_within: 15, hours_left: (0, 10)))
  shop.fit_new_screw(edit player.state.shop, :lathe, 4)
  for _ in 0..5 {
    expect player.waits_for() == [Tool.drill]
    player.state.run_hour()
  }

  expect player.press("").contains("Read 9 µm") and player.waits_for().is_empty()
  expect squeezed(player.press("")).contains("│ grinder screw █░░░░░ ││ 11 µm wheel")
}

test "the parts that r orders wait for the truer of two machines that have their twelve" {
  (drill_reading, maker) = each((9, Tool.drill), (10, Tool.lathe))
  var player = Player(shop.with_regulator([12, 12, 7], [10, drill_reading, 8]))
  expect player.waits_for("{right}{right}r") == [maker, maker]
}

test "they wait for the only one that has its twelve, though the lathe reads as well or better" {
  var player = Player(shop.with_regulator([11, 12, 7], [each(9, 10), 10, 8]))
  expect player.waits_for("{right}{right}r") == [Tool.drill, :drill]
}

test "giving up sends a waiting replacement to the truer machine at once" {
  var player = Player(shop.with_screw_waiting())
  expect player.waits_for(" ") == [Tool.lathe]
  expect player.waits_for("xy") == [Tool.drill]
}

test "giving up leaves a replacement on the machine that has started it" {
  var player = Player(shop.with_screw_waiting())
  for _ in 0..6 { player.state.run_hour() }
  expect player.press("xy").contains("being cut") and player.state.shop.commissions.open is none
  for _ in 0..4 { player.state.run_hour() }
  expect player.state.shop.ledger.parts.last()?.kind == :machine_part(:screw)
  expect player.press("4").contains("Cut on the lathe, day 1 10:00")
}
