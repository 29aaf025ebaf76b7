// These tests run the view with no terminal.
import ./helpers { wait }
import ./large_digits
import ./phrase { Phrase }
import ./planner { Bounds }

// A five-minute session of one phrase, whose first repeat runs from 23s to 35s.
type Bike { app: App, phrases: Deck, screen: ui.Session, frames_sent: Int = 0 }

// The usual screen here is too low for large digits, so the countdown can be read as text.
fn Bike.new(size: (Int, Int) = (80, 8), situation: Str = "Opponent behind") -> Bike {
  Bike {
    app: App { session: Session.new(Bounds { length: 5m, phrase_count: 1 }) },
    phrases: [Phrase { situation, call: "¡Atrás!" }],
    screen: ui.Session.new(size),
  }
}

fn Bike.look(edit self) -> Text {
  frame = @screen.render((edit provider) => with ui.View = edit provider {
    show(edit @app, @phrases, is_frozen: false, frames_sent: @frames_sent)
  })

  @frames_sent += 1
  frame.text()
}

// Types the keys, lets the time pass, and returns the words on the screen.
fn Bike.ride(edit self, keys: Str, time: Duration = 0s) -> Text {
  @screen.send_keys(keys)
  var text = @look()
  for _ in 0..time / tick {
    @screen.advance(tick)
    text = @look()
  }

  text.words().list().join(" ")
}

const help = "space missed it p pause q finish + = longer - shorter"

test "each stage of a phrase has its screen" {
  var bike = Bike.new()
  expect bike.ride("", 9s).contains("5:00 left READY")
  expect bike.ride(" ")
    == "0 of 1 phrase 5:00 left NEW: SAY IT ALOUD Opponent behind ¡Atrás! {help}"
  expect bike.ride("", 8s) == "1 of 1 phrase 4:52 left KEEP PEDALING 0:15 {help}"
  expect bike.ride("", 15s) == "1 of 1 phrase 4:37 left CALL IT Opponent behind 7 {help}"
  expect bike.ride("", 6900ms) == "1 of 1 phrase 4:31 left CALL IT Opponent behind 1 {help}"
  expect bike.ride("", 100ms) == "1 of 1 phrase 4:30 left THE CALL Opponent behind ¡Atrás! {help}"
  expect bike.ride("", 4s) == "1 of 1 phrase 4:26 left {help}"
  expect bike.ride("", 1s).contains("KEEP PEDALING 0:30")
}

test "Space marks a miss without hurrying the prompt, and the phrase is back after 15s" {
  var bike = Bike.new()
  _ = bike.ride(" ", 25s)
  expect bike.ride(" ").contains("MISSED Opponent behind 5 ")
  expect bike.ride("", 5s).contains("MISSED Opponent behind ¡Atrás!")
  expect bike.ride("", 5s).contains("KEEP PEDALING 0:15")
  expect bike.ride("", 15s).contains("CALL IT Opponent behind 7 ")
}

test "p holds the countdown where it is" {
  var bike = Bike.new(), key = each("p", "P")
  _ = bike.ride(" ", 25s)
  expect bike.ride(key, 20s).starts_with("PAUSED 4:35 left CALL IT Opponent behind 5 ")
  expect bike.ride(key, 1s).contains("4:34 left CALL IT Opponent behind 4 ")
}

test "q quits once the prompt is over" {
  var bike = Bike.new()
  _ = bike.ride(" ", 25s)
  expect bike.ride("q", 9900ms).starts_with("LAST ONE") and not bike.screen.has_quit()
  _ = bike.ride("", 100ms)
  expect bike.screen.has_quit()
}

test "p takes back a q, and the session then goes on past the prompt" {
  var bike = Bike.new()
  _ = bike.ride(" ", 25s)
  expect bike.ride("qp", 20s).starts_with("PAUSED 4:35 left CALL IT Opponent behind 5 ")
  expect bike.ride("p", 10s).contains("KEEP PEDALING 0:30") and not bike.screen.has_quit()
}

test "of any four keys, only a q after a q or in a pause cuts a prompt short" {
  // `in_effect` is the p or the q that hasn't been taken back.
  var bike = Bike.new(), in_effect = ""
  _ = bike.ride(" ", each(1s, 23s))
  for _ in 0..4 {
    key = each(" ", "p", "q")
    is_shown = bike.ride(key).contains("Opponent behind")
    is_stopped = key == "q" and not in_effect.is_empty()
    expect bike.screen.has_quit() == is_stopped
    if is_stopped { return }
    expect is_shown
    if key != " " {
      in_effect = if key == in_effect { "" } else { key }
    }
  }
}

test "after any keys, Space still marks the miss and the call is still hidden" {
  var bike = Bike.new()
  _ = bike.ride(" ", 25s)
  expect not bike.ride(each("p", "q", "qp", "pp", "qpp", "\r\tx\x1b[A", "\x1b")).contains("¡")
  shown = bike.ride(" ", 4900ms)
  expect shown.contains("MISSED Opponent behind") and not shown.contains("¡")
}

test "a full-size screen has large digits, and the situation stays put at the reveal" {
  var bike = Bike.new((80, 24))
  _ = bike.ride(" ", 23s)
  asked = bike.look().lines().map(line => Text(line.trim()))
  expect asked[6..15] == ["CALL IT", "", "Opponent behind", "", "██████", "██", "██", "██", "██"]

  _ = bike.ride("", 7s)
  revealed = bike.look().lines().map(line => Text(line.trim()))
  expect revealed[6..15] == ["THE CALL", "", "Opponent behind", "", "", "", "¡Atrás!", "", ""]
}

test "the session waits while the window is too small for the prompt" {
  var bike = Bike.new((40, 6), situation: "An opponent is behind you. ".repeat(6) + "Quick!")
  expect bike.ride(" ", 30s).contains("5:00 left Enlarge the window to go on.")
  bike.screen.resize((80, 8))
  expect bike.ride("", 1s).contains("4:59 left NEW") and bike.look().contains("Quick!")
}

type Columns = Int where 0 <= it <= 60
type Rows = Int where 0 <= it <= 20

test "at any size, the clock runs only if the whole phrase is shown" (
  columns: Columns,
  rows: Rows,
  repeats: Rows,
) {
  situation = "Behind 後ろ ".repeat(repeats) + "end"
  var bike = Bike.new((columns, rows), situation)
  shown = bike.ride(" ", 200ms).replace(" ", "")
  if bike.app.session.clock > 0s { expect shown.contains("{situation.replace(" ", "")}¡Atrás!") }
  if columns >= 40 and rows >= 14 { expect bike.app.session.clock == 200ms }
}

test "a repeat waits while the window is too small for it, whatever was pressed" {
  var bike = Bike.new(situation: "An opponent is behind you. ".repeat(6) + "Quick!")
  time = each(25s, 31s)
  _ = bike.ride(" ", time)
  bike.screen.resize((40, 6))
  expect bike.ride(each("", " ", "q"), 20s).contains("Enlarge the window to go on.")
  bike.screen.resize((80, 8))
  expect bike.ride("", 100ms).contains("Quick!") and bike.app.session.clock == time + 100ms
}

fn without_spaces(text: Str) -> Text { text.words().list().join("") }

// Whether this is on the screen in large digits, with every cell in its place.
fn has_large(screen: Str, countdown: Str) -> Bool {
  drawn = screen.lines().filter(line => line.contains("█"))
  wanted = large_digits.rows(countdown)
  any margin in 0..80 {
    drawn.map(line => Text(line)) == wanted.map(row => " ".repeat(margin) + row.trim_end())
  }
}

type Words = Int where 0 <= it <= 12

test "at any size, a repeat's time passes only if all of its text is shown" (
  columns: Columns,
  rows: Rows,
  situation_words: Words,
  call_words: Words,
) {
  situation = "Behind 後ろ ".repeat(situation_words) + "you"
  call = "¡Atrás! ".repeat(call_words) + "¡Ya!"
  for time in [25s, 31s] {
    var bike = Bike.new((columns, rows))
    bike.phrases = [Phrase { situation, call }]
    _ = bike.ride(" ")
    wait(edit bike.app.session, time)
    shown = without_spaces(bike.ride("", 200ms))
    if columns >= 40 and rows >= 14 { expect bike.app.session.clock == time + 200ms }
    if bike.app.session.clock == time { continue }

    if time == 31s {
      expect shown.contains(without_spaces(situation + call))
    } else {
      expect shown.contains(without_spaces(situation)) and not shown.contains("¡")
      expect shown.contains("you5") or has_large(bike.look(), "5")
    }
  }
}

// Generated sizes seldom land on the very row where the timeline appears, or on a window so narrow
// that a wide character doesn't fit.
test "a long phrase is whole or waiting, at every height and in the narrowest windows" {
  situation = "後ろ Behind ".repeat(each(1, 9))
  for columns in [3, 4, 5, 12, 13] {
    for rows in 0..64 {
      var bike = Bike.new((columns, rows), situation)
      shown = without_spaces(bike.ride(" ", 100ms))
      expect (bike.app.session.clock > 0s) == shown.contains(without_spaces("{situation}¡Atrás!"))
    }
  }
}

test "the large digits count down a rest and a repeat, second by second" {
  var bike = Bike.new((80, 24))
  _ = bike.ride(" ", 8s)
  for left in reverse 1..=15 {
    expect has_large(bike.look(), "0:{left.zero_pad(2)}")
    _ = bike.ride("", 1s)
  }

  for left in reverse 1..=7 {
    expect has_large(bike.look(), "{left}")
    _ = bike.ride("", 1s)
  }
}

test "a countdown is in ordinary type if the large digits don't fit" {
  var bike = Bike.new((22, 24))
  bike.phrases = [Phrase { situation: "a", call: "b" }]
  shown = bike.ride(" ", 9500ms)
  expect shown.contains("KEEP PEDALING 0:14 ") and not shown.contains("█")
}

// Large, "0:14" is 26 columns wide and "5" is 6. The screen has a margin of 1 on each side.
test "at every width, a countdown is whole, and is large just if there's room" {
  (time, countdown, needed) = each((9500ms, "0:14", 28), (25s, "5", 8))
  for columns in 6..=50 {
    var bike = Bike.new((columns, 24), situation: "a")
    _ = bike.ride(" ")
    wait(edit bike.app.session, time)
    shown = bike.look()
    if columns >= needed {
      expect has_large(shown, countdown)
    } else {
      expect shown.lines().any(line => line.trim() == countdown) and not shown.contains("█")
    }
  }
}

test "a miss rearranges the timeline at once" {
  var bike = Bike.new((62, 24))

  // A column is 5s. The repeats are at 23s, 65s, 136s and 266s, and then 23s, 50s, 92s and 163s.
  expect bike.ride(" ", 25s)
    .contains("+···•••······••············••························••·····")
  expect bike.ride(" ").contains("+···•••···!!······••············••··························")
}

test "a window with no room for a single column can still show the blank" {
  var bike = Bike.new()
  _ = bike.ride(" ", 7s)
  bike.screen.resize((2, 40))
  _ = bike.ride("", 1s)
  expect bike.app.session.clock == 8s
}

// The times are of an introduction, a blank, a rest, a countdown and a call.
test "every stage can be drawn in the smallest windows, and the clock runs unless it says why not" {
  time = each(0s, 7s, 8s, 23s, 30s)
  for side in 0..6 {
    for length in 0..80 {
      for size in [(side, length), (length, side)] {
        var bike = Bike.new(size)
        _ = bike.ride(" ")
        wait(edit bike.app.session, time)
        shown = bike.ride("", 100ms)
        if size.0 >= 40 and size.1 >= 3 {
          expect shown.contains("Enlarge") == (bike.app.session.clock == time)
        }
      }
    }
  }
}

test "Space doesn't mark a repeat that the window has never had room for" {
  var bike = Bike.new(situation: "An opponent is behind you. ".repeat(6) + "Quick!")
  _ = bike.ride(" ", 20s)
  bike.screen.resize((40, 6))
  expect bike.ride("", 10s).contains("4:37 left Enlarge the window to go on.")
  _ = bike.ride(" ")
  bike.screen.resize((80, 8))
  expect bike.ride("", 100ms).contains("CALL IT")
}

test "a change of length rearranges the timeline at once" {
  var bike = Bike.new((62, 24))

  // A column is 5s, and then 4s. The repeat at 266s no longer fits.
  expect bike.ride(" ", 25s)
    .contains("+···•••······••············••························••·····")
  expect bike.ride("-").contains("++···•••········•••···············••························")
}

test "the length can change in a prompt, a rest or a pause, and nothing else on the screen does" {
  var bike = Bike.new()
  _ = bike.ride(" ", each(1s, 10s, 25s, 31s, 34500ms))
  before = bike.ride(each("", " ", "p", " p"))
  (keys, minutes) = each(("+", 5), ("=", 5), ("-", 3), ("++=-", 6))
  expect before.count(" 4:") == 1 and bike.ride(keys) == before.replace(" 4:", " {minutes}:")
}

test "a refusal is shown for two seconds, whether or not the clock is running" {
  var bike = Bike.new((each(40, 80), 8))
  (keys, label) = each(("", ""), (" ", ""), (" p", "PAUSED "))
  expect bike.ride("---{keys}-").starts_with("{label}Can't shorten 2:00 left")
  expect bike.ride("", 1900ms).contains("Can't shorten")
  expect not bike.ride("", 100ms).contains("Can't")
}

test "a press that's carried out clears a refusal" {
  var bike = Bike.new()
  expect bike.ride("----+").starts_with("0 of 1 phrase 3:00 left")
}

test "in the last prompt, the keys do nothing and aren't offered, until p takes the q back" {
  var bike = Bike.new((each(40, 80), 8))
  _ = bike.ride("--- ", 1s)
  before = bike.ride("q")
  expect bike.ride(each("+", "=", "-")) == before and not before.contains("longer")
  expect bike.ride("p+").starts_with("PAUSED 2:59 left")
}

test "a pause says so if nothing more fits, and resuming then ends the session" {
  var bike = Bike.new()
  _ = bike.ride(" ", 150s)
  expect bike.ride("p-", 5s).starts_with("PAUSED 1:30 left NOTHING MORE FITS")
  expect bike.ride("+").starts_with("PAUSED 2:30 left KEEP PEDALING 1:56")
  expect not bike.screen.has_quit()
  _ = bike.ride(each("-p", "-q"))
  expect bike.screen.has_quit()
}

// The help for Space, p and q takes one row, and the status line another.
test "the help for the length is shown whole, but never in a row that the prompt needs" {
  for columns in 40..=64 {
    for rows in 5..=18 {
      var bike = Bike.new((columns, rows))
      _ = bike.ride(" ")
      wait(edit bike.app.session, 25s)
      shown = bike.ride("p")
      expect shown.contains("CALL IT Opponent behind")
      expect has_large(bike.look(), "5") == (rows >= 11)
      expect shown.contains("+ = longer - shorter") == (columns >= 60 or rows is not (5 | 11))
    }
  }
}

// The times are of an introduction, a countdown and a call. The tightest window is the lowest that
// shows the prompt whole, and any key has to fit its changes into that.
test "unless it stops the ride, no key hides a prompt that the window was showing whole" {
  (time, words) = each((1s, "Opponentbehind¡Atrás!"), (25s, "Opponentbehind5"), (31s, "¡Atrás!"))
  for columns in 3..=64 {
    var bike = Bike.new()
    _ = bike.ride("--- ")
    wait(edit bike.app.session, time)
    for rows in 0..64 {
      bike.screen.resize((columns, rows))
      if without_spaces(bike.look()).contains(words) { break }
    }

    // These reach every status, both with a miss and without, and a refusal.
    for key in [
      "", "p", "-", "p", "q", "p", "+", "p", " ", "p", "-", "-", "p", "=", "x", "q", " ",
    ] {
      expect without_spaces(bike.ride(key)).contains(words)
    }

    // The prompt runs to its end, unless its call needs more room than its countdown did.
    _ = bike.ride("", 10s)
    expect bike.screen.has_quit() or (time == 25s and bike.app.session.clock == 30s)
  }
}

test "a prompt can have every row but those of the status line and the key help" {
  for columns in 3..=64 {
    for rows in 2..=16 {
      var bike = Bike.new((columns, rows))
      is_whole = without_spaces(bike.ride(" ")).contains("Opponentbehind¡Atrás!")
      expect is_whole == poster.of(bike.app.session, bike.phrases).fits(columns - 2, rows - 2)
    }
  }
}

test "the key help keeps its row in a window that has none for the prompt" {
  var bike = Bike.new((40, 2))
  expect bike.ride("") == "0 of 1 phrase 5:00 left space start q quit"
}
