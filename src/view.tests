// The keys that work on every page. Each page's own tests are beside it, in pages/.
import ./shop
import ./testing/player { Player, down }

test "the shop works while the player watches" {
  var player = Player()
  expect player.press("").contains("Not inspected")
  screen = player.watch(4s)
  for text in ["day 1 10:00", "$6", "Read 400 µm", "170 +0 wear", "rough hinge"] {
    expect screen.contains(text)
  }
}

test "space pauses, and f changes the speed" {
  var player = Player()
  expect player.press(" ").contains("paused")
  expect player.watch(1s).contains("day 1 00:00")
  expect player.press(" f").contains("4×")
  expect player.watch(1s).contains("day 1 10:00")
  expect player.press("f").contains("16×")
  expect player.watch(1s).contains("day 3 02:00")
  expect player.press("f").contains(" 1×")
}

test "no key or size of screen crashes it" (choices: List<u8>, columns: u8, rows: u8) {
  set_time_limit(120s)
  var player = Player()
  player.mash(choices, (columns, rows))
}

fn Player.mash(edit self, choices: [u8], size: (Size, Size)) {
  @session.resize(size)
  _ = @press("")
  for choice in choices {
    events = @session.active_events()
    @session.send_event(events[choice % events.size])

    // The game is proved to wait at these questions, so the shop can't change behind them.
    if @state.dialog is not some(:confirm_take(_) | :confirm_give_up) {
      for _ in 0..5 { @state.run_hour() }
    }

    _ = @press("")
  }
}

test "no key or size of screen crashes it once there are commissions" (
  choices: List<u8>,
  columns: u8,
  rows: u8,
) {
  set_time_limit(120s)
  var player = Player(shop.with_a_clock(100_000))
  for _ in 0..2 { player.deliver(:mantel, 8) }
  _ = player.press("5\ry{down.repeat(4)}")
  player.mash(choices, (columns, rows))
}
