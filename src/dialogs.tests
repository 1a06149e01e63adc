import bytes
import system { FakeDisk }
import ./app { Page }
import ./saving
import ./testing/player { Player, down, left, squeezed, up }
import ./testing/saves

// The help

fn Player.on_opening_help() -> Player {
  var player = Player()
  player.state.dialog = :help
  _ = player.press("")
  player
}

// Returns the words inside the help's box, which is as wide as the screen.
fn Player.help_text(edit self) -> Text {
  screen = @press("")
  (_, some(below_title)) = screen.cut_text("Runs Itself") else panic("the help isn't open")
  (_, some(inside)) = below_title.cut('\n') else panic("it has no first line")
  squeezed(inside.cut_text("╰").0.replace("│", ""))
}

test "the shop waits while the help is open" {
  var player = Player()
  expect player.press("?").contains("? brings this back")
  expect player.watch(1s).contains("day 1 00:00")
  _ = player.press("\r")
  expect player.watch(1s).contains("day 1 02:00")
}

test "the help says to press Enter first, and all of it shows at 80 by 24" {
  var player = Player.on_opening_help()
  shown = player.help_text()
  expect shown.starts_with("Climb from rough hinges") and shown.contains("To begin, press Enter")
  expect shown.ends_with("? brings this back. enter carry on") and not shown.contains("…")
  _ = player.press("\r++a")
  expect player.state.dialog is none and player.state.shop.bench().passes == [5, 5, 5]
}

// This goes by the help's own words, so it holds any new wording to what it promises.
test "the keys that the help says to begin with do what it says, in the order that it names them" {
  var player = Player.on_opening_help(), last_key = ""
  shown = player.help_text()
  (_, some(advice)) = shown.cut_text("To begin,") else panic("it doesn't say how to begin")
  for word in advice.cut('.').0.replace(",", "").words() {
    last_key = match word {
      "Enter" => "\r"
      "twice" => last_key
      _ if word.size == 1 and word.to_int() is none => word
      else => continue
    }

    _ = player.press(last_key)
  }

  expect player.state.shop.bench().passes == [5, 5, 5] and player.state.dialog is none
}

test "other keys do nothing on the help, and once it's closed the shop runs at the normal speed" {
  var player = Player.on_opening_help()
  (screen, shop_before) = (player.press(""), bytes.encode(player.state.shop))
  for key in ["2", "+", "f", "x", "?", "n"] { expect player.press(key) == screen }
  expect bytes.encode(player.state.shop) == shop_before
  var never_asked = Player()
  expect player.press(each(" ", "\x1b", "\r")) == never_asked.press("")
  expect squeezed(player.watch(1s)).contains("day 1 02:00 1×")
}

// The first clock

// Plays by the keys alone until the first clock is done.
fn clockmaker() -> Player {
  var player = Player()
  _ = player.press("+++a{up}{up}----a{up}--a3")
  while player.state.dialog is none {
    expect player.state.shop.hour < 24 * 200
    _ = player.press("{up}\r")
    for _ in 0..24 { player.state.run_hour() }
  }

  player
}

test "the first clock is celebrated, and the shop carries on" {
  var player = clockmaker()
  hour = player.state.shop.hour
  expect player.watch(1s).contains("It ticks!") and player.state.shop.hour > hour
  expect player.press("\r1").contains("Clock no. 2:")
}

test "the first clock's notice and the help say how to find commissions" {
  var player = clockmaker()
  screen = player.press("")
  for text in ["Press Enter and then 5, for commissions", "finer clocks.", "enter carry on"] {
    expect screen.contains(text)
  }

  expect player.press("\r5").contains("Commissions")
  _ = player.press("?")
  expect player.help_text().contains("page 5 offers commissions")
    and player.help_text().contains("Keys 1 to 5")
}

test "q on the first clock's notice saves before it leaves"
    with Fs, Disk, FileInfo, FileControl = FakeDisk.new() {
  var player = clockmaker()
  player.home = saving.lock("shop")
  expect player.press("").contains("It ticks!")
  _ = player.press("q")
  expect player.session.has_quit()
  expect bytes.encode(saves.shop_in(Fs.files["shop/workshop.save"]))
    == bytes.encode(player.state.shop)
}

// Quitting

test "the shop waits while it asks whether to quit" {
  var player = Player()
  _ = player.watch(1s)
  expect player.press("q").contains("isn't saved")
  expect player.watch(1s).contains("day 1 02:00")
}

// Taking a commission

test "enter asks about the selected commission, and y pays its outlay once" {
  (design, outlay, time_left) = each(
    (Design.mantel, 2000, "16d 0h left"),
    (Design.longcase, 6000, "18d 0h left"),
    (Design.regulator, 20_000, "22d 0h left"),
    (Design.chronometer, 75_000, "40d 0h left"),
  )
  var player = Player(shop.with_a_clock(200_000))
  screen = player.press("5{down.repeat(Int(design))}y\r")
  for text in [
    "Take the {design.title}?",
    "outlay of ${outlay.with_commas()} is paid now",
    "never returned.",
    "y take it",
    "n go back",
  ] {
    expect screen.contains(text)
  }

  expect player.state.shop.books.money == 200_000
  expect player.press("yy").contains(time_left)
  expect player.state.shop.books.money == 200_000 - outlay
}

test "the shop waits at the question of taking, where other keys do nothing, and a no changes nothing" {
  var player = Player(shop.on_day_131(seed: 2))
  screen_before = player.press("5{down}{down}")
  shop_before = bytes.encode(player.state.shop)
  expect screen_before.contains("$26,687") and screen_before.contains("▶ regulator")
  asking = player.press("\r")
  for key in ["\r", down, up, left, " ", "x", "Y", "f", "?", "1", "\t"] {
    expect player.press(key) == asking
  }

  expect player.watch(2s) == asking
  expect player.press(each("n", "\x1b")) == screen_before
  expect bytes.encode(player.state.shop) == shop_before
  taken = player.press("\ry")
  expect taken.contains("$6,687") and taken.contains("22d 0h left")
  expect player.press("y") == taken
}

test "q at the question of taking asks to quit, and its y pays nothing" {
  var player = Player(shop.on_day_131())
  expect player.press("5\rq").contains("Close the shop for good?")
  _ = player.press("y")
  expect player.session.has_quit() and player.state.shop.commissions.open is none
}

// Giving one up

test "x asks while the shop waits, and declining changes nothing" {
  var player = Player(shop.with_a_clock(30_000))
  _ = player.press("5\ry{each(Page.all).key}")
  screen_before = player.watch(1s)
  shop_before = bytes.encode(player.state.shop)
  expect player.press("x").contains("Give up the mantel clock?")
  _ = player.press("+ar\r{down}x f?2")
  expect player.watch(2s).contains("Give up the mantel clock?")
  expect player.press(each("n", "\x1b")) == screen_before
  expect bytes.encode(player.state.shop) == shop_before
}

test "y gives the commission up, and another can be taken at once" {
  var player = Player(shop.with_a_clock(22_000))
  expect not player.press("5x").contains("Give up")
  expect player.press("{down}{down}\ryxy").contains("No commission is open.")
  expect player.press("{up}{up}\ry").contains("Mantel clock, 18 µm: 0/12 arbors")
  expect player.news()[0] == "day 1 00:00 The commission for a regulator has lapsed."
  expect player.state.shop.books.money == 0
}

test "q at the question of giving up asks to quit, and its y doesn't give the commission up" {
  var player = Player(shop.on_day_131())
  expect player.press("5\ryxq").contains("Close the shop for good?")
  _ = player.press("y")
  expect player.session.has_quit() and player.state.shop.commissions.open is not none
}
