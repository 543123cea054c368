// What the page's animations share.

pub fn is_welcome() -> Bool { not Window.matches_media("(prefers-reduced-motion: reduce)") }

pub data Frames { last: F64? = none }

// Waits for a frame, and returns the seconds since the one before. A hidden tab gets no frames, so
// a long gap counts as a short one, and the animation goes on from where it was left.
pub fn Frames.next(edit self) -> F64 {
  now = await Window.next_frame()
  gap = now - (@last else now)
  @last = now
  min(gap, 100.0) / 1000.0
}
