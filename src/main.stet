// drill PHRASES [--minutes N]
//
// Prompts a player with the tutor's phrases.
import cli
import io
import screen_io { ScreenIo }
import terminal
import extra/term_ui as ui
import ./deck { Deck }
import ./planner { Bounds }
import ./session { Session }
import ./view { App }

// Drills the phrases in PHRASES, a text file whose lines are `situation | call`.
data Options {
  phrases: cli.File,
  minutes: Minutes = 20,  // how long the session lasts
}

Options is cli.Cli { phrases as "PHRASES", minutes as "-m --minutes" }

// One minute is too short for a phrase and its first repeats.
type Minutes = Int where 2 <= it <= 24 * 60

// How long the program has to finish after a signal such as SIGTERM.
const time_to_stop = 5s

// Takes over the terminal, runs the view until it ends, and then puts the terminal back.
fn run_on_screen(edit app: App, phrases: Deck) -> ui.Ending {
  options = ui.Options { uses_mouse: false }
  (ending, received) = terminal.full_screen(time_to_stop, screen => with ScreenIo = screen.io() {
    ui.run(edit app, options, (edit draft, edit provider) => with ui.View = edit provider {
      view.show(edit draft, phrases)
    })
  })

  // If a signal stopped the program, it exits by that signal once main has returned.
  if received is some(signal) { Signals.exit_with_signal(signal) }
  ending
}

fn main() -> u8 {
  options = cli.read<Options>("drill") catch e { return cli.report(e) }
  phrases = deck.parse(io.read_text(options.phrases.path())) catch e {
    return io.report(2, "drill: can't read the phrases: {e}")
  }

  bounds = Bounds { length: 1m * options.minutes, phrase_count: phrases.size }
  var app = App { session: Session.new(bounds) }
  ending = run_on_screen(edit app, phrases) catch e {
    return io.report(1, "drill: can't use the terminal: {e}")
  }

  match ending {
    :quit => 0
    :interrupted => 130  // as a shell reports Ctrl-C
  }
}
