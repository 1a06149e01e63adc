// The shop, and the state of the screen that shows it.
import ./commissions { Design }
import ./goods { Good }
import ./orders { Dial }
import ./parts { Serial, Tool }
import ./shop { Shop }
import ./upgrades { Upgrade }

// The header uses the first of the titles that it has room for.
pub table Page | key: Char | titles: [Str; 3]               | keys: Str {
  floor        | '1'       | ["Floor", "Floor", "Flr"]      | "←↑↓→  +/- set  a to all  i inspect  r rebuild"
  goods        | '2'       | ["Goods", "Goods", "Goods"]    | "←↑↓→  enter stop or resume the order"
  supplies     | '3'       | ["Supplies", "Sup", "Sup"]     | "↑↓  enter buy"
  ledger       | '4'       | ["Ledger", "Ledger", "Ledg"]   | "↑↓  s/b to its parent screw/bearing  ← back"
  clocks       | '5'       | ["Clocks", "Clocks", "Clocks"] | "↑↓  enter take or open  ← back  x give up"
}

pub table Speed | factor: Size {
  normal        | 1
  fast          | 4
  fastest       | 16
}

// How long an hour in the shop takes on the screen.
pub fn Speed.beat(self) -> Duration { 400ms / @factor }

pub fn Speed.next(self) -> Speed { Speed.all[(Int(self) + 1) % Speed.all.size] }

pub type Dialog =
  | help
  | first_clock(hour: Size)
  | confirm_quit
  | confirm_take(Design)
  | confirm_give_up

// The view doesn't know whether there's a folder to save to, so q only asks to quit, and
// save_rules.stet answers. Once the save for that has worked, the game is over.
pub type Stage = playing | quit_requested | saved_and_quit

// `clock` is a position among the deliveries, oldest first, so the cursor stays on its clock when
// another is delivered.
pub type ClocksCursor = offer(Design) | delivery(clock: Size) | piece(clock: Size, at: Size)

// Somewhere that Left goes back to from the Ledger.
pub type Stop = part(Serial) | clocks_page(ClocksCursor)

pub data App {
  shop: Shop,
  // The shop's hour at its last good save.
  saved_hour: Size? = none,
  save_failure: Text? = none,
  stage: Stage = :playing,
  speed: Speed = :normal,
  is_paused: Bool = false,
  page: Page = :floor,
  dialog: Dialog? = none,
  // Where the pages' cursors are.
  tool: Tool = :lathe,
  dial: Dial = :passes,
  good: Good = :hinge,
  upgrade: Upgrade = :hands,
  clocks_cursor: ClocksCursor = :offer(:mantel),
  serial: Serial = 0,
  // How the player came to that part in the Ledger, with the latest stop last.
  trail: List<Stop> = [],
}

// The shop waits for a player who is reading, but not for one who has yet to see the first clock.
pub fn App.is_running(self) -> Bool { not @is_paused and @dialog is none | some(:first_clock(_)) }

pub fn App.run_hour(edit self) {
  had_clock = @shop.clocks() > 0
  @shop.run_hour()
  if not had_clock and @shop.clocks() > 0 { @dialog = :first_clock(@shop.hour) }
}

pub fn App.request_quit(edit self) {
  claim identical(@shop, old @shop)

  @stage = :quit_requested
}

// Opens a page by its key. The Clocks page opens among its offers, and the Ledger at its newest
// part.
pub fn App.open(edit self, page: Page) {
  @page = page
  if page is :clocks and @clocks_cursor is not :offer(_) { @clocks_cursor = :offer(:mantel) }
  if page is :ledger {
    @serial = @shop.ledger.parts.size - 1
    @trail.clear()
  }
}

// Goes from the Clocks page to one of a clock's parts.
pub fn App.open_in_ledger(edit self, serial: Serial) {
  @page = :ledger
  @serial = serial
  @trail = [:clocks_page(@clocks_cursor)]
}
