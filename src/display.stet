// Stands between term_ui and the terminal, which can stop taking output, as a console does under
// Scroll Lock. term_ui's timers carry on regardless, so the view has to be told.
import screen_io { ScreenIo }

// A frame that takes longer than this to be accepted was held up by a freeze.
const slowest_frame = 250ms

// Keys that are typed during a freeze are read only after it, so it counts as lasting this much
// longer. They were meant for the old screen.
const thaw_time = 100ms

pub shared port Display = Output { is_frozen, begin_frame, end_frame }

pub data Output { frame_begun: MonotonicTime? = none, freeze_ended: MonotonicTime? = none }

// Whether the player may be looking at something older than the last frame.
pub fn Output.is_frozen(self, now: MonotonicTime) -> Bool {
  @frame_begun is not none or (@freeze_ended is some(ended) and now < ended + thaw_time)
}

fn Output.begin_frame(edit self, now: MonotonicTime) { @frame_begun = now }

fn Output.end_frame(edit self, now: MonotonicTime) {
  if @frame_begun.take() is some(begun) and now - begun > slowest_frame { @freeze_ended = now }
}

// Passes calls on to the real screen, and keeps `Display` up to date.
pub data WatchedScreen {}

pub WatchedScreen is ScreenIo {
  forward size, palette, is_full_screen, hold, release, write, read, wait_for_resize, suspend

  fn draw(self, text: Str) -> ScreenIo.draw {
    Display.begin_frame(Clock.monotonic())
    outcome = ScreenIo.draw(text)
    Display.end_frame(Clock.monotonic())
    outcome
  }
}
