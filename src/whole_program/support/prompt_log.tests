// A list of the prompts that a ride shows, for rides with the sample numbers.
import server/scenarios { HostProcess }
import /src/clock_text
import ./monitor { Monitor }
import ./samples { number_lines }

// The session's time, from the time that the status line says is left.
fn time_on(shown: Str, length: Duration) -> Text {
  for second in 0..=length.seconds() {
    left = clock_text.minutes_and_seconds(length - 1s * second)
    if shown.contains(" {left} left") { return clock_text.minutes_and_seconds(1s * second) }
  }

  panic("there's no clock")
}

// Watches until the session ends, or until `last` is shown. Notes each prompt's situation, its
// start and its time to answer.
pub fn prompts_of(program: HostProcess, minutes: Int, last: Str? = none) -> List<Text> {
  var monitor = Monitor(program), seen = List<Text>(), is_blank = true
  monitor.resize(80, 8)
  while program.wait_for_exit(100ms) is none {
    shown = monitor.look()
    lines = shown.lines().map(line => line.trim())
    situation =
      lines.first_where(line => number_lines.any(phrase => phrase.starts_with("{line} |")))
    if is_blank and situation is some(name) {
      countdown = lines.first_where(line => line.to_int() is not none)
      to_answer = if countdown is some(left) { "{left}s" } else { "new" }
      seen.push("{name} {time_on(shown, 1m * minutes)} {to_answer}")
      if name == last { break }
    }

    is_blank = situation is none
  }

  seen
}
