import ./shop { Shop }

// Runs the view with no terminal.
type Player { state: App, session: ui.Session }

fn Player.new() -> Player {
  var player = Player { state: App { shop: Shop(1) }, session: ui.Session.new((80, 24)) }
  _ = player.press("")
  player
}

// Returns the text on the screen after these keys are typed.
fn Player.press(edit self, keys: Str) -> Text {
  @session.send_keys(keys)
  @session.render((edit provider) => with ui.View = edit provider { show(edit @state) }).text()
}

fn Player.watch(edit self, time: Duration) -> Text {
  for _ in 0..time.ms() / 25 {
    @session.advance(25ms)
    _ = @press("")
  }

  @press("")
}

const up = "\x1b[A"
const left = "\x1b[D"
const right = "\x1b[C"

test "the shop works while the player watches" {
  var player = Player()
  expect player.press("").contains("Not inspected")
  screen = player.watch(4s)
  for text in ["day 1 10:00", "$6", "Read 400 µm", "170 +0 wear", "rough hinge"] {
    expect screen.contains(text)
  }
}

test "space pauses, and f changes the speed" {
  var player = Player()
  expect player.press(" ").contains("paused")
  expect player.watch(1s).contains("day 1 00:00")
  expect player.press(" f").contains("4×")
  expect player.watch(1s).contains("day 1 10:00")
}

test "an order is set for one machine, and then for all" {
  var player = Player()
  _ = player.press("{right}+++-")
  expect player.state.shop.bench().passes == [3, 5, 3]
  expect player.press("a{up}-").contains("400 µm")
  expect player.state.shop.bench().passes == [5, 5, 5]
}

test "a rebuild and an inspection can be asked for" {
  var player = Player()
  _ = player.watch(2s)
  expect player.press("r").contains("waits for grinder")
  expect player.press("i").contains("due")
}

test "an order for goods is stopped and resumed" {
  var player = Player()
  expect player.press("2{right}\r").contains("stopped")
  expect player.watch(4s).count("making") == 2
  _ = player.press("\r")
  expect player.watch(1s).count("making") == 3
}

test "an upgrade can only be bought with enough money" {
  var player = Player()
  expect player.press("3{up}\r").contains("Now   tallow")
  while player.state.shop.books.money < 100 { player.state.shop.run_hour() }
  expect player.press("\r\r").contains("Now   rapeseed oil")
}

test "the ledger opens at the newest part, and leads to its parents and back" {
  var player = Player()
  _ = player.press("r")
  _ = player.watch(6s)
  screen = player.press("4")
  for text in ["Cut on the grinder, day 1 12:00", "grinder's screw #4", "grinder's bearing #5"] {
    expect screen.contains(text)
  }

  expect player.press("bb").contains("It came with the shop, at 140 µm.")
  expect player.press(left) == screen
  expect player.press(up).contains("Cut on the grinder, day 1 08:00")
}

test "the floor shows the goal, the foreman's advice and the news" {
  var player = Player()
  screen = player.watch(4s)
  for text in ["Next: a cart axle", "Errors are inherited", "our first rough hinge"] {
    expect screen.contains(text)
  }

  expect not player.press("++a").contains("Foreman")
}

test "the shop waits while the help is open" {
  var player = Player()
  expect player.press("?").contains("? brings this back")
  expect player.watch(1s).contains("day 1 00:00")
  _ = player.press("\r")
  expect player.watch(1s).contains("day 1 02:00")
}

// Plays by the keys alone until the first clock is done.
fn clockmaker() -> Player {
  var player = Player()
  _ = player.press("+++a{up}{up}----a{up}--a3")
  while player.state.dialog is none {
    expect player.state.shop.hour < 24 * 200
    _ = player.press("{up}\r")
    for _ in 0..24 { player.state.run_hour() }
  }

  player
}

test "the first clock is celebrated, and the shop carries on" {
  var player = clockmaker()
  hour = player.state.shop.hour
  expect player.watch(1s).contains("It ticks!") and player.state.shop.hour > hour
  expect player.press("\r1").contains("Clock no. 2:")
}

test "no key or size of screen crashes it" (choices: List<u8>, columns: u8, rows: u8) {
  set_time_limit(120s)
  var player = Player()
  player.session.resize((columns, rows))
  _ = player.press("")
  for choice in choices {
    events = player.session.active_events()
    player.session.send_event(events[choice % events.size])
    for _ in 0..5 { player.state.run_hour() }
    _ = player.press("")
  }
}
