// Until the ride is saved, no write may wait for a frozen terminal in a way that a signal can't
// end.
//
// The real screen writes in two ways. A frame waits only until a signal comes, but a plain write
// blocks every task. So `HoldingOutput`, beneath the real screen, holds plain writes back, and
// `ReleasingScreen`, above it, sends them with the next frame.
import screen_io { ScreenIo }
import system { Stdout }

// After a signal, a frame that's half sent gets this long to finish. It comes out of the time
// that's left for saving the ride.
const time_to_finish_frame = 250ms

// Gives the shell its own screen back, with the colors, wrapping and cursor that it expects.
//
// At Ctrl-Z this stands in for the real screen's reset, so it has to keep up with every terminal
// mode that's turned on. If you turn on another, such as the mouse, and term_ui doesn't turn that
// off itself at Ctrl-Z, do so here.
const leave_screen = "\x1b[0m\x1b[?7h\x1b[?25h\x1b[?1049l"
const enter_screen = "\x1b[?1049h"

pub shared port Held = HeldText { add, take_all }

pub data HeldText { text: Text = "" }

fn HeldText.add(edit self, text: Str) { @text += text }

fn HeldText.take_all(edit self) -> Text { replace(edit @text, "") }

// Writes what's still held. On a frozen terminal this blocks every task, so save the ride first.
pub fn flush() { Stdout.write(Held.take_all()) }

pub data HoldingOutput {}

pub HoldingOutput is Stdout {
  fn write(self, data: [u8]) { Held.add(data.utf8_lossy()) }

  fn flush(self) -> Stdout.flush { :done }

  fn write_unbuffered(self, data: [u8], more_ms: Int) -> Stdout.write_unbuffered {
    Stdout.write_unbuffered(data, min(more_ms, time_to_finish_frame.ms()))
  }
}

pub data ReleasingScreen {}

pub ReleasingScreen is ScreenIo {
  forward size, palette, is_full_screen, hold, release, read, wait_for_resize, write

  fn draw(self, text: Str) -> ScreenIo.draw { ScreenIo.draw(Held.take_all() + text) }

  fn suspend(self) -> ScreenIo.suspend {
    // The real screen makes way for the shell with a plain write, which is held until the program
    // has been resumed. That's too late for the shell, so make way now, as a frame.
    match @draw(leave_screen) {
      :done => {}
      :canceled => return :canceled
      :timed_out => return :timed_out
      :malformed => return :malformed
    }

    // On resuming, that held write is still sent, and then the one that comes back to our screen.
    // It's meant to start from our screen, so go there first, or it would act on the shell's.
    Held.add(enter_screen)
    ScreenIo.suspend()
  }
}
