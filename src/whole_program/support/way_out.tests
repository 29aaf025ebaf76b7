// The ways in which a ride can end.
import server/scenarios { HostProcess }

// The exit code is the one for a ride that was saved.
pub table WayOut | keys: Str | exit_code: Int {
  runs_out       | ""        | 0
  q              | "q"       | 0
  q_twice        | "qq"      | 0
  q_in_pause     | "pq"      | 0
  ctrl_c         | "\x03"    | 130
  terminated     | ""        | 143
  hung_up        | ""        | 129
  input_closed   | ""        | 130
}

pub type EarlyWayOut = WayOut where it is not :runs_out
pub const early_ways_out: List<WayOut> = WayOut.all.filter(way => way is not :runs_out)

// A signal's code is kept even if a save fails.
pub fn WayOut.exit_code_if_unsaved(self) -> Int {
  if self is :terminated | :hung_up { @exit_code } else { 1 }
}

pub fn leave_by(way: WayOut, program: HostProcess) {
  program.type_text(way.keys)
  act_from_outside(way, program)
}

// Does the part of a way out that isn't typed, if it has one.
pub fn act_from_outside(way: WayOut, program: HostProcess) {
  match way {
    :terminated => program.signal(:term)
    :hung_up => program.signal(:hup)
    :input_closed => program.close_input()
    :runs_out | :q | :q_twice | :q_in_pause | :ctrl_c => {}
  }
}
