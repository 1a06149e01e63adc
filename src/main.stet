// workshop [FOLDER]
//
// Runs an idle workshop on the terminal until the player quits.
import cli
import io
import screen_io { ScreenIo }
import system
import terminal
import extra/term_ui as ui
import ./app { App }
import ./dialogs
import ./display
import ./save_rules
import ./saving { LockedFolder }
import ./shop { Shop }

// An idle workshop whose machines make each other's replacement parts.
data Options {
  folder: cli.File?,  // keep the shop here, and carry on from it next time
}

Options is cli.Cli { folder as "FOLDER" }

// How long the program has to finish after a signal such as SIGTERM.
const time_to_stop = 5s

// Nothing else writes a file, or saves a shop.
claim never uses files except [saving.lock, saving.load, saving.save]
claim never uses saving.save except [save_rules.try_to_save]
claim never uses save_rules.try_to_save except [run_and_save]

// Nothing else quits the game.
claim never uses ui.quit except [save_rules.run_pass]

// Nothing else pays an outlay.
claim never uses Shop.take_commission except [dialogs.show]

// A name can come to mean another folder, so nothing is locked, read or written by its path.
claim never uses files except [
  io.Folder.open_or_create,
  io.Folder.lock,
  io.Folder.read,
  io.Folder.save,
]

// A game only saves to a folder that it has locked and read.
claim before play(_, home) {
  if home is not none { saving.lock returned _ and saving.load returned _ }
}

// A shop is only saved while the game has the terminal, so a run that's refused one saves nothing.
claim before saving.save(_, _) inside terminal.full_screen { true }

fn new_game() -> App { App { shop: Shop(Random.below(1 << 32)), dialog: :help } }

// Runs the view until it ends, and then makes the last save.
fn run_and_save(edit state: App, home: read LockedFolder?, screen: terminal.Screen) -> ui.Ending {
  // However the view ends, the last save is of the shop as it's left, unless q has made that save.
  claim home is none
    or state.stage is :saved_and_quit
    or (last saving.save(_, saved) returned _ and identical(saved, state.shop))
    or (saving.save failed _ and state.save_failure is not none)

  // Any other output would wait for a frozen terminal even after a signal, and hold up that save.
  claim never uses Stdout except [
    display.send,
    display.Interruptible.wait_for_resize,
    ScreenIo.suspend,
  ]

  // `ui.run` would copy the whole ledger at every event.
  options = ui.Options { uses_mouse: false, uses_alt: false }
  ending = with ScreenIo = display.Interruptible { screen } {
    ui.run_without_undo(options, (edit provider) => with ui.View = edit provider {
      save_rules.run_pass(edit state, home)
    })
  }

  save_rules.make_last_save(edit state, home)
  ending
}

// Takes over the terminal for the game, and returns the exit code.
fn play(edit state: App, home: read LockedFolder?) -> u8 {
  (ending, received) = terminal.full_screen(time_to_stop, screen => with ScreenIo = screen.io() {
    run_and_save(edit state, home, screen)
  }) catch e {
    return io.report(1, "workshop: can't use the terminal: {e}")
  }

  // If a signal stopped the program, it exits by that signal once main has returned.
  if received is some(signal) { Signals.exit_with_signal(signal) }
  match ending {
    :quit => 0
    :interrupted => 130  // as a shell reports Ctrl-C
  }
}

fn play_saved(folder: Path) -> u8 {
  // A save that's damaged or unreadable, or that another run has open, is never written over.
  claim before saving.save(_, _) { saving.lock returned _ and saving.load returned _ }
  claim before saving.load(_) { saving.lock(folder) returned _ }

  home = saving.lock(folder)
  var state = match saving.load(home) {
    some(saved) => App { saved_hour: saved.hour, shop: saved }
    none => new_game()
  }

  code = play(edit state, home)
  reason = state.save_failure else return code
  io.report(1, "workshop: can't save the shop: {system.unquoted_line(reason)}")
}

fn main() -> u8 {
  // A run locks one folder at most, so that's the one that it reads and saves to.
  claim saving.lock.calls.size <= 1

  options = cli.read<Options>("workshop") catch e { return cli.report(e) }
  if options.folder is some(folder) {
    return play_saved(folder.path()) catch e { io.report(1, "workshop: can't open the shop: {e}") }
  }

  var state = new_game()
  play(edit state, none)
}
