// The picture that a program has drawn on its terminal.
import tasks
import extra/tui
import server/scenarios { HostProcess }

// It reads only the output that's new, so keep one if you look many times.
pub type Monitor { program: HostProcess, pane: tui.Pane, bytes_seen: Size = 0 }

// A simulated terminal starts with 80 columns and 24 rows.
pub fn Monitor.new(program: HostProcess) -> Monitor {
  Monitor { program, pane: tui.Pane.new(80, 24, 0) }
}

pub fn Monitor.resize(edit self, columns: tui.Dimension, rows: tui.Dimension) {
  @program.resize(columns, rows)
  @pane.resize(columns, rows)
}

pub fn Monitor.look(edit self) -> Text {
  output = @program.terminal_output()
  _ = @pane.push(output.bytes[@bytes_seen..])
  @bytes_seen = output.size
  @pane.frame(0).text()
}

pub fn screen(program: HostProcess) -> Text {
  var monitor = Monitor(program)
  monitor.look()
}

// Types the keys, and returns the screen once they have acted.
pub fn screen_after(program: HostProcess, keys: Str) -> Text {
  program.type_text(keys)
  _ = tasks.sleep(10ms)
  screen(program)
}
