// Stands between term_ui and the terminal, which can stop taking output, as a console does under
// Scroll Lock. term_ui's timers carry on regardless, so the view has to be told. And until the ride
// is saved, no write may wait for the terminal in a way that a signal can't end.
import screen_io { ScreenIo }
import system { Stdout }

// A frame that takes longer than this to be accepted was held up by a freeze.
const slowest_frame = 250ms

// Keys that are typed during a freeze are read only after it, so it counts as lasting this much
// longer. They were meant for the old screen.
const thaw_time = 100ms

// `leave_screen` also puts back the colors, wrapping and cursor that a shell expects.
const leave_screen = "\x1b[0m\x1b[?7h\x1b[?25h\x1b[?1049l"
const enter_screen = "\x1b[?1049h"

pub shared port Display = Output {
  is_frozen,
  frames_sent,
  begin_frame,
  end_frame,
  hold_back,
  take_held,
}

pub data Output {
  frame_begun: MonotonicTime? = none,
  freeze_ended: MonotonicTime? = none,
  frame_count: Int = 0,
  held: Text = "",
}

// Whether the player may be looking at something older than the last frame.
pub fn Output.is_frozen(self, now: MonotonicTime) -> Bool {
  @frame_begun is not none or (@freeze_ended is some(ended) and now < ended + thaw_time)
}

pub fn Output.frames_sent(self) -> Int { @frame_count }

fn Output.begin_frame(edit self, now: MonotonicTime) { @frame_begun = now }

fn Output.end_frame(edit self, now: MonotonicTime) {
  if @frame_begun.take() is some(begun) and now - begun > slowest_frame { @freeze_ended = now }
  @frame_count += 1
}

fn Output.hold_back(edit self, text: Str) { @held += text }

fn Output.take_held(edit self) -> Text { replace(edit @held, "") }

// Writes what was held back. On a frozen terminal this blocks every task.
pub fn flush() { Stdout.write(Display.take_held()) }

// The output for the real screen to use, which a signal can always interrupt. A plain write would
// block every task, so it's held back to go with the next frame.
pub data InterruptibleOutput {}

pub InterruptibleOutput is Stdout {
  fn write(self, data: [u8]) { Display.hold_back(data.utf8_lossy()) }

  fn flush(self) -> Stdout.flush { :done }

  // After a signal, a frame that's half sent gets only a moment to finish.
  fn write_unbuffered(self, data: [u8], more_ms: Int) -> Stdout.write_unbuffered {
    Stdout.write_unbuffered(data, min(more_ms, slowest_frame.ms()))
  }
}

// Passes calls on to the real screen, and keeps `Display` up to date.
pub data WatchedScreen {}

pub WatchedScreen is ScreenIo {
  forward size, palette, is_full_screen, hold, release, read, wait_for_resize, write

  // What the real screen writes to make way for the shell is held back until after the suspension.
  // So this leaves the screen first, and goes back to it just ahead of that.
  fn suspend(self) -> ScreenIo.suspend {
    match ScreenIo.draw(Display.take_held() + leave_screen) {
      :done => Display.hold_back(enter_screen)
      :canceled => return :canceled
      :timed_out => return :timed_out
      :malformed => return :malformed
    }

    ScreenIo.suspend()
  }

  fn draw(self, text: Str) -> ScreenIo.draw {
    Display.begin_frame(Clock.monotonic())
    outcome = ScreenIo.draw(Display.take_held() + text)
    Display.end_frame(Clock.monotonic())
    outcome
  }
}
