// Notices when the terminal stops taking output, as a console does under Scroll Lock. term_ui's
// timers carry on regardless, so the view has to be told.
import screen_io { ScreenIo }

// A frame that takes longer than this to be accepted was held up by a freeze.
const slowest_frame = 250ms

// Keys that are typed during a freeze are read only after it, so it counts as lasting this much
// longer. They were meant for the old screen.
const thaw_time = 100ms

// `TimedScreen` writes to this, and the view reads it.
pub shared port Frames = FrameLog { is_frozen, count_sent, begin, end }

pub data FrameLog {
  frame_begun: MonotonicTime? = none,
  freeze_ended: MonotonicTime? = none,
  frame_count: Int = 0,
}

// Whether the player may be looking at something older than the last frame.
pub fn FrameLog.is_frozen(self, now: MonotonicTime) -> Bool {
  @frame_begun is not none or (@freeze_ended is some(ended) and now < ended + thaw_time)
}

pub fn FrameLog.count_sent(self) -> Int { @frame_count }

fn FrameLog.begin(edit self, now: MonotonicTime) { @frame_begun = now }

fn FrameLog.end(edit self, now: MonotonicTime) {
  if @frame_begun.take() is some(begun) and now - begun > slowest_frame { @freeze_ended = now }
  @frame_count += 1
}

// Passes every call on to the screen beneath it, and times each frame.
pub data TimedScreen {}

pub TimedScreen is ScreenIo {
  forward size, palette, is_full_screen, hold, release, read, wait_for_resize, write, suspend

  fn draw(self, text: Str) -> ScreenIo.draw {
    Frames.begin(Clock.monotonic())
    outcome = ScreenIo.draw(text)
    Frames.end(Clock.monotonic())
    outcome
  }
}
