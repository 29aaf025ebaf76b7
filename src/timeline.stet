// The session's plan as one row, on which the player can see the remaining minutes rearrange.
import extra/term_ui as ui
import extra/tui { Run, Style }
import ./drill { Turn }
import ./session { Session }

pub const height = 3

// What happens during one column's share of the session. If several things do, the last of them in
// this table is shown.
table Mark | symbol: Str | meaning: Str        | color: tui.Color {
  rest     | "·"         | "rest"              | :blue
  repeat   | "•"         | "repeat"            | :green
  new      | "+"         | "new"               | :cyan
  comeback | "!"         | "back after a miss" | :red
}

fn column_at(time: Duration, length: Duration, columns: Size) -> Int { time * columns / length }

fn marks(plan: [Turn], length: Duration, columns: Size) -> List<Mark> {
  require columns > 0

  var row = List.filled(columns, Mark.rest), last_missed = Set<Size>()
  for turn in plan {
    prompt = turn.prompt
    mark: Mark = match prompt.kind {
      :introduction => :new
      :repeat(_) => if last_missed.has(prompt.phrase) { :comeback } else { :repeat }
    }

    first = column_at(prompt.start, length, columns)
    for column in first..max(column_at(prompt.end(), length, columns), first + 1) {
      if Int(mark) > Int(row[column]) { row[column] = mark }
    }

    if turn.answer is :missed {
      last_missed.add(prompt.phrase)
    } else {
      _ = last_missed.swap_remove(prompt.phrase)
    }
  }

  row
}

pub fn show(session: Session, columns: Size) {
  if columns == 0 { return }

  length = session.drill.bounds.length
  now = column_at(session.clock, length, columns)
  var runs = List<Run>()
  for column, mark in marks(session.plan, length, columns) {
    style = if column < now {
      Style { dim: true }
    } else {
      Style { color: mark.color, bold: true, reverse: column == now }
    }

    runs.push(Run { text: mark.symbol, style })
  }

  ui.styled_text(runs, wraps: false)
  ui.styled_text(legend(session), wraps: false)
  ui.separator()
}

fn legend(session: Session) -> List<Run> {
  muted = Style { dim: true }
  planned = Set.of(session.plan.map(turn => turn.prompt.phrase)).size
  var runs: List<Run> = [
    Run { text: "Plan: {planned.with_noun("phrase", "phrases")}", style: muted },
  ]
  for mark in reverse Mark.all {
    runs.push(Run { text: "   {mark.symbol} ", style: Style { color: mark.color, bold: true } })
    runs.push(Run { text: mark.meaning, style: muted })
  }

  runs
}
