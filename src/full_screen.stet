// Takes over the terminal for a ride, and puts it back afterward.
import io
import screen_io { ScreenIo }
import system { Stdout }
import tasks
import terminal
import extra/term_ui as ui
import ./deck { Deck }
import ./freeze { FrameLog, Frames, TimedScreen }
import ./interruptible { Held, HeldText, HoldingOutput, ReleasingScreen }
import ./saving { Receipt }
import ./session { Session }
import ./view { App }

// How long the program has to finish after a signal such as SIGTERM.
pub const time_to_stop = 5s

// Runs the view until it ends, and returns the exit code and what `save` returned. Putting the
// terminal back may never end, so `save` runs before that, and while signals are still caught.
pub fn run(edit app: App, phrases: Deck, save: fn(edit Session) -> Receipt?) -> (u8, Receipt?) {
  // This is kept outside, so that it outlasts a failure to put the terminal back.
  var receipt: Receipt? = none
  (ending, received) = terminal.full_screen(time_to_stop, screen => with Held = HeldText {} {
    view_ending = run_view(edit app, phrases, screen)
    receipt = as_cleanup(() => save(edit app.session))
    interruptible.flush()
    view_ending
  }) catch e {
    return (io.report(1, "drill: can't use the terminal: {e}"), receipt)
  }

  // If a signal stopped the program, it exits by that signal once main has returned.
  if received is some(signal) { Signals.exit_with_signal(signal) }
  match ending {
    :quit => (0, receipt)
    :interrupted => (130, receipt)  // as a shell reports Ctrl-C
  }
}

// The list leaves out `Stdout.write` and `Console`, which on a frozen terminal would keep a signal
// from ending the view.
fn run_view(edit app: App, phrases: Deck, screen: terminal.Screen) -> ui.Ending
    uses tasks, settings, Clock, Held, ScreenIo.implement, Signals.received, Stdin,
      Stdout.implement, Stdout.write_unbuffered, Terminal, Terminal.set_input_mode {
  // Before you turn on the mouse or another mode, see `leave_screen` in interruptible.stet.
  options = ui.Options { uses_mouse: false }

  // Output passes from the innermost of these to the outermost.
  // - `TimedScreen` is first, so that it times just the view's frames, and all of each one's wait.
  // - `ReleasingScreen` adds what's held to a frame, before the real screen sends that.
  // - `HoldingOutput` is last, since it has to catch the real screen's own writes too.
  with Stdout = HoldingOutput {} {
    with ScreenIo = screen.io() {
      with ScreenIo = ReleasingScreen {}, Frames = FrameLog {} {
        with ScreenIo = TimedScreen {} {
          ui.run(edit app, options, (edit draft, edit provider) => with ui.View = edit provider {
            is_frozen = Frames.is_frozen(Clock.monotonic())
            view.show(edit draft, phrases, is_frozen, Frames.count_sent())
          })
        }
      }
    }
  }
}
