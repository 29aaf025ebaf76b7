// The middle of the screen, which is meant to be read at a glance from a bike. It has a heading, a
// situation, a call and a countdown, each of which may be empty.
import extra/tui { Frame, Run, Style }
import ./clock_text
import ./deck { Deck, Phrase }
import ./pace { Prompt }
import ./session { Session }

pub data Poster {
  heading: Text = "",
  color: tui.Color = :usual,
  situation: Text = "",
  call: Text = "",
  countdown: Text = "",
}

pub fn of(session: Session, phrases: Deck) -> Poster {
  if session.status is :ready {
    return Poster {
      heading: "READY",
      color: :cyan,
      situation: "Say each call aloud before it appears. Press Space only if you miss it.",
      call: "Press Space to start",
    }
  }

  prompt = session.drill.current else return Poster {}
  var poster = for_prompt(prompt, phrases[prompt.phrase], session.clock)
  if session.answer is :missed { (poster.heading, poster.color) = ("MISSED", :red) }
  poster
}

fn for_prompt(prompt: Prompt, phrase: Phrase, now: Duration) -> Poster {
  Phrase { situation, call } = phrase
  match prompt.stage(now) {
    :resting(left) => Poster {
      heading: "KEEP PEDALING",
      color: :blue,
      countdown: clock_text.minutes_and_seconds(left),
    }
    :studying(_) => Poster { heading: "NEW: SAY IT ALOUD", color: :cyan, situation, call }
    :answering(left) => Poster {
      heading: "CALL IT",
      color: :yellow,
      situation,
      countdown: "{clock_text.seconds(left)}",
    }
    :revealing => Poster { heading: "THE CALL", color: :green, situation, call }
    :blank => Poster {}
  }
}

// One row of the screen, which is drawn centered.
type Row = List<Run>

fn wrapped(text: Str, style: Style, columns: Size) -> List<Row> {
  if text.is_empty() { return [] }
  var rows = tui.wrap([Run { text, style }], columns)
  for edit row in rows { tui.trim_row_end(edit row) }
  rows
}

fn Poster.rows(self, columns: Size) -> List<Row> {
  accent = Style { color: @color, bold: true }
  wrapped(@heading, accent, columns)
    + wrapped(@situation, Style { bold: true }, columns)
    + wrapped(@call, accent, columns)
    + wrapped(@countdown, accent, columns)
}

pub fn Poster.draw(self, edit frame: Frame) {
  for at, row in @rows(frame.columns) {
    frame.put_row((frame.columns - tui.row_width(row)) / 2, at, row)
  }
}
