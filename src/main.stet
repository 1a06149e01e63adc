// workshop [FOLDER]
//
// Runs an idle workshop on the terminal until the player quits.
import cli
import io
import screen_io { ScreenIo }
import system
import terminal
import extra/term_ui as ui
import ./app { App }
import ./dialogs
import ./display
import ./saving { LockedFolder }
import ./shop { Shop }
import ./view

// An idle workshop whose machines make each other's replacement parts.
data Options {
  folder: cli.File?,  // keep the shop here, and carry on from it next time
}

Options is cli.Cli { folder as "FOLDER" }

// How long the program has to finish after a signal such as SIGTERM.
const time_to_stop = 5s
const save_interval = 30s

// Nothing else writes a file, or saves a shop.
claim never uses files except [saving.lock, saving.load, saving.save]
claim never uses saving.save except [try_to_save]
claim never uses try_to_save except [run_and_save]

// Nothing else quits the game.
claim never uses ui.quit except [show_and_save]

// Nothing else pays an outlay.
claim never uses Shop.take_commission except [dialogs.show]

// A name can come to mean another folder, so nothing is locked, read or written by its path.
claim never uses files except [
  io.Folder.open_or_create,
  io.Folder.lock,
  io.Folder.read,
  io.Folder.save,
]

// A game only saves to a folder that it has locked and read.
claim before play(_, home) {
  if home is not none { saving.lock returned _ and saving.load returned _ }
}

// A shop is only saved while the game has the terminal, so a run that's refused one saves nothing.
claim before saving.save(_, _) inside terminal.full_screen { true }

fn new_game() -> App { App { shop: Shop(Random.below(1 << 32)), dialog: :help } }

// Returns whether it worked. The game goes on after a failure, and the next save tries again.
fn try_to_save(edit state: App, home: LockedFolder) -> Bool {
  saving.save(home, state.shop) catch e {
    state.save_failure = "{e}"
    return false
  }

  state.save_failure = none
  state.saved_hour = state.shop.hour
  true
}

fn autosave(edit state: App, home: LockedFolder) {
  claim identical(state.shop, old state.shop)

  // Ctrl-Z can leave the game stuck on a frozen terminal, where a signal couldn't save it.
  var is_due = ui.every("save", save_interval)
  ui.intercept_keys(event => {
    if event is :key(:char('z'), :ctrl) { is_due = true }
    false
  })

  if not is_due { return }
  if try_to_save(edit state, home) and state.dialog is some(:confirm_quit) { state.dialog = none }
}

fn save_and_quit(edit state: App, home: LockedFolder) {
  claim identical(state.shop, old state.shop)

  if try_to_save(edit state, home) {
    state.stage = :saved_and_quit
    ui.quit()
  } else {
    state.stage = :playing
    state.dialog = :confirm_quit
  }
}

// One pass of the view, which runs after every key or timer.
fn show_and_save(edit state: App, home: read LockedFolder?) {
  require state.has_folder == (home is not none)

  // A game with a folder only quits with its shop saved just as it's left, or when the player has
  // been asked and says yes.
  claim home is none
    or not ui.quit called
    or (last saving.save(_, saved) returned _ and identical(saved, state.shop))
    or (old state.dialog is some(:confirm_quit) and ui.is_pressed(:char('y')) returned true)

  // The save on leaving is only skipped after one that worked, with no change to the shop since.
  claim if state.stage is :saved_and_quit and home is not none {
    (last saving.save(_, saved) returned _ and identical(saved, state.shop))
      or (old state.stage is :saved_and_quit and identical(state.shop, old state.shop))
  }

  folder = home else return view.show(edit state)

  // There's no later save, so a pass that comes after the quit mustn't change the shop.
  if state.stage is :saved_and_quit { return }
  autosave(edit state, folder)
  view.show(edit state)
  if state.stage is :saving_to_quit { save_and_quit(edit state, folder) }
}

// Runs the view until it ends, and then makes the last save.
fn run_and_save(edit state: App, home: read LockedFolder?, screen: terminal.Screen) -> ui.Ending {
  // However the view ends, the last save is of the shop as it's left, unless q has made that save.
  claim home is none
    or state.stage is :saved_and_quit
    or (last saving.save(_, saved) returned _ and identical(saved, state.shop))
    or (saving.save failed _ and state.save_failure is not none)

  // Any other output would wait for a frozen terminal even after a signal, and hold up that save.
  claim never uses Stdout except [
    display.send,
    display.Interruptible.wait_for_resize,
    ScreenIo.suspend,
  ]

  state.has_folder = home is not none

  // `ui.run` would copy the whole ledger at every event.
  options = ui.Options { uses_mouse: false, uses_alt: false }
  ending = with ScreenIo = display.Interruptible { screen } {
    ui.run_without_undo(options, (edit provider) => with ui.View = edit provider {
      show_and_save(edit state, home)
    })
  }

  if home is some(folder) and state.stage is not :saved_and_quit {
    // A signal cancels this task.
    _ = as_cleanup(() => try_to_save(edit state, folder))
  }

  ending
}

// Takes over the terminal for the game, and returns the exit code.
fn play(edit state: App, home: read LockedFolder?) -> u8 {
  (ending, received) = terminal.full_screen(time_to_stop, screen => with ScreenIo = screen.io() {
    run_and_save(edit state, home, screen)
  }) catch e {
    return io.report(1, "workshop: can't use the terminal: {e}")
  }

  // If a signal stopped the program, it exits by that signal once main has returned.
  if received is some(signal) { Signals.exit_with_signal(signal) }
  match ending {
    :quit => 0
    :interrupted => 130  // as a shell reports Ctrl-C
  }
}

fn play_saved(folder: Path) -> u8 {
  // A save that's damaged or unreadable, or that another run has open, is never written over.
  claim before saving.save(_, _) { saving.lock returned _ and saving.load returned _ }
  claim before saving.load(_) { saving.lock(folder) returned _ }

  home = saving.lock(folder)
  var state = match saving.load(home) {
    some(saved) => App { saved_hour: saved.hour, shop: saved }
    none => new_game()
  }

  code = play(edit state, home)
  reason = state.save_failure else return code
  io.report(1, "workshop: can't save the shop: {system.unquoted_line(reason)}")
}

fn main() -> u8 {
  // A run locks one folder at most, so that's the one that it reads and saves to.
  claim saving.lock.calls.size <= 1

  options = cli.read<Options>("workshop") catch e { return cli.report(e) }
  if options.folder is some(folder) {
    return play_saved(folder.path()) catch e { io.report(1, "workshop: can't open the shop: {e}") }
  }

  var state = new_game()
  play(edit state, none)
}
