// Time, for animations.

// Waits for the next frame, and returns how many seconds have passed since the last. A hidden tab
// gets no frames, so a long gap counts as a short one.
pub fn seconds_to_next_frame(edit last_frame: F64) -> F64 {
  now = await Window.next_frame()
  min(now - replace(edit last_frame, now), 100.0) / 1000.0
}

pub fn prefers_stillness() -> Bool { Window.matches_media("(prefers-reduced-motion: reduce)") }
