// Waits for the next frame, and returns the seconds since the one at `last_frame`.
pub fn seconds_to_next_frame(edit last_frame: F64) -> F64 {
  now = await Window.next_frame()

  // A hidden tab gets no frames, so the gap is limited.
  seconds = min(now - last_frame, 250.0) / 1000.0
  last_frame = now
  seconds
}
