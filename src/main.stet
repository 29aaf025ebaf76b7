// drill PHRASES
//
// Prompts a player with the tutor's phrases.
import cli
import io
import screen_io { ScreenIo }
import terminal
import extra/term_ui as ui
import ./deck { Deck }
import ./view

// Drills the phrases in PHRASES, a text file whose lines are `situation | call`.
data Options { phrases: cli.File }

Options is cli.Cli { phrases as "PHRASES" }

// How long the program has to finish after a signal such as SIGTERM.
const time_to_stop = 5s

// Takes over the terminal, runs the view until it ends, and then puts the terminal back.
fn run_on_screen(edit phrases: Deck) -> ui.Ending {
  (ending, received) = terminal.full_screen(time_to_stop, screen => with ScreenIo = screen.io() {
    ui.run(edit phrases, (edit draft, edit provider) => with ui.View = edit provider {
      view.show(draft)
    })
  })

  // If a signal stopped the program, it exits by that signal once main has returned.
  if received is some(signal) { Signals.exit_with_signal(signal) }
  ending
}

fn main() -> u8 {
  options = cli.read<Options>("drill") catch e { return cli.report(e) }
  var phrases: Deck = deck.parse(io.read_text(options.phrases.path())) catch e {
    return io.report(2, "drill: can't read the phrases: {e}")
  }

  ending = run_on_screen(edit phrases) catch e {
    return io.report(1, "drill: can't use the terminal: {e}")
  }

  match ending {
    :quit => 0
    :interrupted => 130  // as a shell reports Ctrl-C
  }
}
