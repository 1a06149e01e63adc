// workshop [FOLDER]
//
// The command line, the exit codes, and the claims that cover the whole program.
import cli
import io
import system
import terminal
import extra/term_ui as ui
import ./app { App }
import ./dialogs
import ./full_screen
import ./save_rules
import ./saving { LockedFolder }
import ./shop { Shop }

// An idle workshop whose machines make each other's replacement parts.
data Options {
  folder: cli.File?,  // keep the shop here, and carry on from it next time
}

Options is cli.Cli { folder as "FOLDER" }

// Nothing else writes a file, or saves a shop.
claim never uses files except [saving.lock, saving.load, saving.save]
claim never uses saving.save except [save_rules.try_to_save]
claim never uses save_rules.try_to_save except [full_screen.run_event_loop]

// Nothing else quits the game.
claim never uses ui.quit except [save_rules.run_pass]

// Nothing else pays an outlay.
claim never uses Shop.take_commission except [dialogs.show]

// A name can come to mean another folder, so nothing is locked, read or written by its path.
claim never uses files except [
  io.Folder.open_or_create,
  io.Folder.lock,
  io.Folder.read,
  io.Folder.save,
]

// A game only saves to a folder that it has locked and read. So a save that's damaged or
// unreadable, or that another run has open, is never written over.
claim before saving.save(_, _) { saving.lock returned _ and saving.load returned _ }

// A shop is only saved while the game has the terminal, so a run that's refused one saves nothing.
claim before saving.save(_, _) inside terminal.full_screen { true }

fn main() -> u8 {
  // A run locks one folder at most, so that's the one that it reads and saves to.
  claim saving.lock.calls.size <= 1

  options = cli.read<Options>("workshop") catch e { return cli.report(e) }
  var (state, home) = open_game(options.folder?.path()) catch e {
    return io.report(1, "workshop: can't open the shop: {e}")
  }

  code = exit_code(full_screen.take_over_terminal(edit state, home)) catch e {
    io.report(1, "workshop: can't use the terminal: {e}")
  }

  reason = state.save_failure else return code
  io.report(1, "workshop: can't save the shop: {system.unquoted_line(reason)}")
}

table exit_code(ending: ui.Ending) -> u8 {
  :quit        => 0
  :interrupted => 130  // as a shell reports Ctrl-C
}

// Locks the folder, if the player named one, and carries on from the shop that's in it.
fn open_game(folder: Path?) -> (App, LockedFolder?) {
  claim before saving.load(_) { folder is some(path) and saving.lock(path) returned _ }

  home = saving.lock(folder else return (new_game(), none))
  saved = saving.load(home) else return (new_game(), home)
  (App { saved_hour: saved.hour, shop: saved }, home)
}

fn new_game() -> App { App { shop: Shop(Random.below(1 << 32)), dialog: :help } }
