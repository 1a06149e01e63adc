// When the shop is saved, and when q may leave. `home` is the game's folder, if it has one, and
// saving.stet writes the file there.
import extra/term_ui as ui
import ./app { App }
import ./saving { LockedFolder }
import ./view

pub const save_interval = 30s

// Runs the view once, with any save that's due before it and the answer to any q after it. This is
// called after every key or timer.
pub fn run_pass(edit state: App, home: read LockedFolder?) {
  // A game with a folder only quits with its shop saved just as it's left, or when the player has
  // been asked and says yes.
  claim home is none
    or not ui.quit called
    or (last saving.save(_, saved) returned _ and identical(saved, state.shop))
    or (old state.dialog is some(:confirm_quit) and ui.is_pressed(:char('y')) returned true)

  // The save on leaving is only skipped after one that worked, with no change to the shop since.
  claim if state.stage is :saved_and_quit and home is not none {
    (last saving.save(_, saved) returned _ and identical(saved, state.shop))
      or (old state.stage is :saved_and_quit and identical(state.shop, old state.shop))
  }

  // There's no later save, so a pass that comes after the quit mustn't change the shop.
  if state.stage is :saved_and_quit { return }
  if home is some(folder) { autosave(edit state, folder) }
  view.show(edit state)
  if state.stage is :quit_requested { quit_or_ask(edit state, home) }
}

fn autosave(edit state: App, home: LockedFolder) {
  claim identical(state.shop, old state.shop)

  // Ctrl-Z can leave the game stuck on a frozen terminal, where a signal couldn't save it.
  var is_due = ui.every("save", save_interval)
  ui.intercept_keys(event => {
    if event is :key(:char('z'), :ctrl) { is_due = true }
    false
  })

  if not is_due { return }
  if try_to_save(edit state, home) and state.dialog is some(:confirm_quit) { state.dialog = none }
}

// Quits if that would lose no play. Orders that are given before the first hour don't count as
// play.
fn quit_or_ask(edit state: App, home: read LockedFolder?) {
  claim identical(state.shop, old state.shop)

  state.stage = :playing
  if home is some(folder) and try_to_save(edit state, folder) {
    state.stage = :saved_and_quit
    ui.quit()
  } else if home is none and state.shop.hour == 0 {
    ui.quit()
  } else {
    state.dialog = :confirm_quit
  }
}

// Call this once the view has ended, however it ended.
pub fn make_last_save(edit state: App, home: read LockedFolder?) {
  if home is some(folder) and state.stage is not :saved_and_quit {
    // A signal cancels this task.
    _ = as_cleanup(() => try_to_save(edit state, folder))
  }
}

// Returns whether it worked. The game goes on after a failure, and the next save tries again.
fn try_to_save(edit state: App, home: LockedFolder) -> Bool {
  saving.save(home, state.shop) catch e {
    state.save_failure = "{e}"
    return false
  }

  state.save_failure = none
  state.saved_hour = state.shop.hour
  true
}
