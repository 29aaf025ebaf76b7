// The middle of the screen, which is meant to be read at a glance from a bike. It has a heading, a
// situation, a call and a countdown, each of which may be empty.
import extra/tui { Frame, Run, Style }
import ./clock_text
import ./deck { Deck }
import ./large_digits
import ./pace { Kind, Prompt }
import ./phrase { Phrase }
import ./session { Session }

pub data Poster {
  heading: Text = "",
  color: tui.Color = :usual,
  situation: Text = "",
  call: Text = "",
  countdown: Text = "",
}

pub fn of(session: Session, phrases: Deck) -> Poster {
  // The words are those of the prompt that a miss would be booked against.
  claim if session.showing() is some(prompt) {
    phrases.get(prompt.phrase) is some(phrase)
      and shows(result, phrase, prompt.kind, session.clock - prompt.start)
  }

  // A rest gives nothing away of the prompt that's next.
  claim if session.showing() is none and session.status is :running | :paused | :finishing {
    result.situation == "" and result.call == ""
  }

  // The player is told of a miss just when one is marked.
  claim (result.heading == "MISSED") == (session.answer is :missed)

  if session.status is :ready {
    return Poster {
      heading: "READY",
      color: :cyan,
      situation: "Say each call aloud before it appears. Press Space only if you miss it.",
      call: "Press Space to start",
    }
  }

  prompt = session.drill.current else return Poster { heading: "NOTHING MORE FITS", color: :blue }
  var poster = for_prompt(prompt, phrases[prompt.phrase], session.clock)
  if session.answer is :missed { (poster.heading, poster.color) = ("MISSED", :red) }
  poster
}

// What a poster has to say when its prompt has been showing for `used`.
spec fn shows(poster: Poster, phrase: Phrase, kind: Kind, used: Duration) -> Bool {
  words = (poster.situation, poster.call, poster.countdown)
  match kind {
    :introduction if used < 7s => words == (phrase.situation, phrase.call, "")
    :repeat(level) if used < level.answer_time =>
      words == (phrase.situation, "", "{clock_text.seconds(level.answer_time - used)}")
    :repeat(level) if used < level.answer_time + 4s => words == (phrase.situation, phrase.call, "")
    else => words == ("", "", "")
  }
}

fn for_prompt(prompt: Prompt, phrase: Phrase, now: Duration) -> Poster {
  Phrase { situation, call } = phrase
  match prompt.stage(now) {
    :resting(left) => Poster {
      heading: "KEEP PEDALING",
      color: :blue,
      countdown: clock_text.minutes_and_seconds(left),
    }
    :studying(_) => Poster { heading: "NEW: SAY IT ALOUD", color: :cyan, situation, call }
    :answering(left) => Poster {
      heading: "CALL IT",
      color: :yellow,
      situation,
      countdown: "{clock_text.seconds(left)}",
    }
    :revealing => Poster { heading: "THE CALL", color: :green, situation, call }
    :blank => Poster {}
  }
}

// One row of the screen, which is drawn centered.
type Row = List<Run>

fn wrapped(text: Str, style: Style, columns: Size) -> List<Row> {
  if text.is_empty() { return [] }
  var rows = tui.wrap([Run { text, style }], columns)
  for edit row in rows { tui.trim_row_end(edit row) }
  rows
}

fn Poster.accent(self) -> Style { Style { color: @color, bold: true } }

// The whole poster in as few rows as possible.
fn Poster.compact(self, columns: Size) -> List<Row> {
  wrapped(@heading, @accent(), columns)
    + wrapped(@situation, Style { bold: true }, columns)
    + wrapped(@call, @accent(), columns)
    + wrapped(@countdown, @accent(), columns)
}

// The poster with space between its parts, and with large digits. A call of one row takes as many
// rows as the digits that it replaces, so the situation doesn't jump at the reveal.
fn Poster.spacious(self, columns: Size) -> List<Row> {
  var rows = wrapped(@heading, @accent(), columns)
  for part in [wrapped(@situation, Style { bold: true }, columns), @banner(columns), @digits()] {
    if not part.is_empty() { rows += [Row()] + part }
  }

  rows
}

// The call, on a band of color across the screen.
fn Poster.banner(self, columns: Size) -> List<Row> {
  if @call.is_empty() { return [] }
  style = Style { ..@accent(), reverse: true }
  margin = List.filled(large_digits.height / 2, Row())
  (margin + wrapped(@call, style, columns) + margin).map(row => {
    spare = max(columns - tui.row_width(row), 0)
    [Run { text: " ".repeat(spare / 2), style }]
      + row
      + [Run { text: " ".repeat(spare - spare / 2), style }]
  })
}

fn Poster.digits(self) -> List<Row> {
  if @countdown.is_empty() { return [] }
  large_digits.rows(@countdown).map(text => [Run { text, style: @accent() }])
}

fn is_within(rows: [Row], frame_columns: Size, frame_rows: Size) -> Bool {
  rows.size <= frame_rows and rows.all(row => tui.row_width(row) <= frame_columns)
}

// Whether every word can be drawn in an area of this size.
pub fn Poster.fits(self, columns: Size, rows: Size) -> Bool {
  is_within(@compact(columns), columns, rows)
}

fn Poster.layout(self, columns: Size, rows: Size) -> List<Row> {
  spacious = @spacious(columns)
  if is_within(spacious, columns, rows) { spacious } else { @compact(columns) }
}

// Whether it would be drawn just as large in an area with one row fewer.
pub fn Poster.has_spare_row(self, columns: Size, rows: Size) -> Bool {
  @layout(columns, rows).size < rows
}

pub fn Poster.draw(self, edit frame: Frame) {
  // If the words fit, every row is placed wholly inside the frame, large digits and all.
  claim before Frame.put_row(target, column, line, runs) {
    not @fits(old frame.columns, old frame.rows)
      or (0 <= column
        and column + tui.row_width(runs) <= target.columns
        and 0 <= line < target.rows)
  }

  rows = @layout(frame.columns, frame.rows)
  top = max(frame.rows - rows.size, 0) / 2
  for at, row in rows {
    frame.put_row((frame.columns - tui.row_width(row)) / 2, top + at, row)
  }
}
