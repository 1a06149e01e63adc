// Wraps the terminal's ScreenIo, so that a signal ends any wait for the terminal to take output.
import screen_io { ScreenIo }
import tasks
import terminal

// How long taking the screen back may hold up a signal.
const time_to_resume = 500ms

pub data Interruptible { screen: read terminal.Screen }

pub Interruptible is ScreenIo {
  // Of these, only `suspend` can block on the terminal.
  forward size, palette, is_full_screen, hold, release, read, suspend

  fn draw(self, text: Str) -> ScreenIo.draw { send(text) }

  // The view only uses this to turn its modes off, which leaving the full screen does too.
  fn write(self, _text: Str) {}

  // After SIGCONT, the terminal's own wait prints to take the screen back.
  fn wait_for_resize(self) -> ScreenIo.wait_for_resize {
    var deferred = DeferredOutput {}
    needs_redraw = with Stdout = edit deferred { @screen.wait_for_resize() }

    // The view cancels this wait whenever a key or a timer comes.
    if not deferred.bytes.is_empty() {
      _ = tasks.uncanceled(time_to_resume, () => send(deferred.bytes))
    }

    if needs_redraw { :resized } else { :canceled }
  }
}

// A signal may leave part of a frame, on a screen that's about to be left.
fn send(output: [u8]) -> ScreenIo.draw {
  match Stdout.write_unbuffered(output, more_ms: 0) {
    // A terminal that has closed ends the game when its keys are read.
    :done | :failed(_) => :done
    :torn(_) | :canceled => :canceled
    :timed_out => :timed_out
    :malformed => :malformed
  }
}

// Stands in for standard output, and keeps what's written in place of sending it. An ordinary write
// waits for a frozen terminal even after a signal, so these bytes go by `send` afterward.
type DeferredOutput { bytes: List<u8> = [] }

DeferredOutput is Stdout {
  forward write_unbuffered

  fn write(edit self, data: [u8]) { @bytes.extend(data) }
  fn flush(self) -> Stdout.flush { :done }
}
