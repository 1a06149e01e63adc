// Plays the game by its keys, with no terminal, and reads the screen.
import extra/term_ui as ui
import extra/tui { Frame }
import ../app { App }
import ../commissions { Design }
import ../parts { Tool }
import ../save_rules
import ../saving { LockedFolder }
import ../shop { Shop }

pub const up = "\x1b[A"
pub const down = "\x1b[B"
pub const left = "\x1b[D"
pub const right = "\x1b[C"
pub const home = "\x1b[H"
pub const end = "\x1b[F"

pub data Player { state: App, session: ui.Session, home: LockedFolder? = none }

// Starts on the Floor, at 80 by 24, with no help open and no folder.
pub fn Player.new(take workshop: Shop = Shop(1)) -> Player {
  var player = Player { state: App { shop: workshop }, session: ui.Session.new((80, 24)) }
  _ = player.press("")
  player
}

fn Player.frame_after(edit self, keys: Str) -> Frame {
  @session.send_keys(keys)
  @session.render((edit provider) => with ui.View = edit provider {
    save_rules.run_pass(edit @state, @home)
  })
}

// Returns the text on the screen after these keys are typed.
pub fn Player.press(edit self, keys: Str) -> Text { @frame_after(keys).text() }

// Returns just the words that are highlighted.
pub fn Player.highlighted(edit self, keys: Str) -> Text {
  squeezed(ui.highlighted_text(@frame_after(keys)))
}

pub fn Player.watch(edit self, time: Duration) -> Text {
  for _ in 0..time.ms() / 25 {
    @session.advance(25ms)
    _ = @press("")
  }

  @press("")
}

// Goes to the Floor, and returns its two lines of news.
pub fn Player.news(edit self) -> List<Text> {
  @press("1").lines()[21..23].map(line => squeezed(line))
}

// The part that the Ledger is showing, after these keys are typed.
pub fn Player.part_shown(edit self, keys: Str) -> Text {
  screen = @press(keys)
  squeezed(screen.lines()[2].cut_text("││").1?.cut_text("generation").0 else panic("there's none"))
}

// Delivers a clock in the next hour, from machines with this error.
pub fn Player.deliver(edit self, design: Design, error: Int) {
  @state.shop.take_commission(design)
  for tool in Tool.all {
    shop.set_reading(edit @state.shop, tool, error)
    shop.make_pieces(edit @state.shop, tool, 12)
  }

  @state.run_hour()
}

// Leaves out the padding, so that a test doesn't depend on the widths of columns.
pub fn squeezed(screen: Str) -> Text { screen.words().list().join(" ") }
