// A terminal that can stop taking output, as a console does while Scroll Lock is on. One behind a
// connection that has stalled first takes as much as its buffer has room for.
import system { Stdout }
import tasks

pub shared port Freezer = Intake { freeze, freeze_after, thaw, accept }

// How many more bytes the terminal will take, or none while it takes them all.
pub data Intake { room: Size? = none }

pub fn Intake.freeze(edit self) { @room = 0 }
pub fn Intake.freeze_after(edit self, room: Size) { @room = room }
pub fn Intake.thaw(edit self) { @room = none }

// Returns how many of these bytes the terminal takes now.
pub fn Intake.accept(edit self, count: Size) -> Size {
  room = @room else return count
  accepted = min(count, room)
  @room = room - accepted
  accepted
}

pub data FreezableOutput {}

pub FreezableOutput is Stdout {
  forward flush

  // This blocks every task, so that nothing more happens before the program is killed.
  fn write(self, data: [u8]) {
    if Freezer.accept(data.size) < data.size { tasks.quit(137) }
    Stdout.write(data)
  }

  // A write that has begun gets `more_ms` to finish after a cancel.
  fn write_unbuffered(self, data: [u8], more_ms: Int) -> Stdout.write_unbuffered {
    var sent = wait_for_room(data.size)
    if 0 < sent < data.size {
      sent += tasks.uncanceled(Duration.from_ms(more_ms), () => wait_for_room(data.size - sent))
    }

    if sent == data.size { return Stdout.write_unbuffered(data, more_ms) }
    if sent == 0 { :canceled } else { :torn(sent) }
  }
}

// Returns how many of these bytes were taken before any cancel.
fn wait_for_room(count: Size) -> Size {
  var sent = Freezer.accept(count)
  while sent < count and tasks.sleep(10ms) is :woke { sent += Freezer.accept(count - sent) }
  sent
}
