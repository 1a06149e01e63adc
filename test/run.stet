// Types into the built program, PROGRAM, on a terminal of its own, and checks what it draws.
import exec
import net
import settings
import tasks
import extra/tui
import /src/saving
import /src/shop { Shop }
import /src/testing/steward

// This is eight hours of play at the top speed.
const days_in_a_night = 48_000

// Plays the program's output on `screen`, which is a terminal emulator, until that shows `text`.
fn wait_for(terminal: net.Conn, edit screen: tui.Pane, text: Str) {
  deadline = Clock.monotonic() + 30s
  while not screen.frame(0).text().contains(text) {
    output = tasks.limit_waits(deadline - Clock.monotonic(), () => terminal.next()) catch _ { none }
    _ = screen.push(output else panic("it didn't show {text}, but {screen.frame(0).text()}"))
  }
}

// Opens the shop in ./shop, types each step's keys and waits for its text, and then quits.
fn play(steps: [(Str, Str)]) {
  program = settings.program("PROGRAM") else panic("PROGRAM isn't set")
  options = exec.Start {
    input: :terminal,
    output: :terminal,
    rows: 24,
    columns: 80,
    input_permit: exec.any_input(),
  }

  :started(child) = exec.start("{program} shop", options) else panic("it didn't start")
  terminal = Exec.stream(child, :input) else panic("it has no terminal")
  var screen = tui.Pane.new(80, 24, 0)
  for (keys, text) in steps {
    terminal.add(keys.bytes)
    wait_for(terminal, edit screen, text)
  }

  terminal.add("q".bytes)

  // Read to the end, since it can't end while the terminal's buffer is full.
  while tasks.limit_waits(30s, () => terminal.next()) is not none {}
  if not exec.wait_for_end(child) is :exited(0) { panic("it didn't end cleanly") }
}

// Ages the saved shop, whose orders are by now the ones that fill the ledger fastest.
fn leave_overnight(takes_commissions: Bool) {
  home = saving.lock("shop")
  var workshop = saving.load(home) else panic("it wasn't saved")
  for _ in 0..24 * days_in_a_night {
    workshop.run_hour()
    if takes_commissions and workshop.refusal(:mantel) is none { workshop.take_commission(:mantel) }
    _ = steward.buy_what_it_can(edit workshop)
  }

  saving.save(home, workshop)
}

fn main() {
  play([("", "carry on"), ("\r+++a\x1b[A\x1b[A------a\x1b[A---a", "12 h"), ("ff", "Fitted")])
  leave_overnight(takes_commissions: false)
  play([("", "Clock no."), (" ", ":00 paused"), ("4", "Made by these")])

  // A second night delivers thousands of clocks. This goes to the last part of the oldest.
  leave_overnight(takes_commissions: true)
  play([
    (" ", "Mantel clock, 18 µm"),
    ("5x", "Give up the mantel clock?"),
    ("y", "No commission is open"),
    ("\r", "Take the mantel clock?"),
    ("y", "16d 0h left"),
    ("\x1b[B\x1b[B\x1b[B\x1b[B\x1b[F\r\x1b[F\r", "In the mantel clock of day 480"),
  ])
}
