// Runs the game on the terminal, until the player quits or a signal ends it.
import screen_io { ScreenIo }
import terminal
import extra/term_ui as ui
import ./app { App }
import ./display
import ./save_rules
import ./saving { LockedFolder }

// How long the program has to finish after a signal such as SIGTERM.
const time_to_stop = 5s

// Gives the terminal back when the game ends. Fails if there's no terminal to take.
pub fn take_over_terminal(edit state: App, home: read LockedFolder?) -> ui.Ending {
  // The proof of main's rule about locking and reading rests on this, here and in `run_event_loop`.
  claim before saving.save(_, _) { home is not none }

  (ending, received) = terminal.full_screen(time_to_stop, screen => with ScreenIo = screen.io() {
    run_event_loop(edit state, home, screen)
  })

  // If a signal stopped the program, it exits by that signal once main has returned.
  if received is some(signal) { Signals.exit_with_signal(signal) }
  ending
}

// The last save is made here, while the game still has the terminal.
fn run_event_loop(edit state: App, home: read LockedFolder?, screen: terminal.Screen) -> ui.Ending {
  claim before saving.save(_, _) { home is not none }

  // However the view ends, the last save is of the shop as it's left, unless q has made that save.
  claim home is none
    or state.stage is :saved_and_quit
    or (last saving.save(_, saved) returned _ and identical(saved, state.shop))
    or (saving.save failed _ and state.save_failure is not none)

  // Any other output would wait for a frozen terminal even after a signal, and hold up that save.
  claim never uses Stdout except [
    display.send,
    display.Interruptible.wait_for_resize,
    ScreenIo.suspend,
  ]

  // `ui.run` would copy the whole ledger at every event.
  options = ui.Options { uses_mouse: false, uses_alt: false }
  ending = with ScreenIo = display.Interruptible { screen } {
    ui.run_without_undo(options, (edit provider) => with ui.View = edit provider {
      save_rules.run_pass(edit state, home)
    })
  }

  save_rules.make_last_save(edit state, home)
  ending
}
