// Tells the second half of a double click or tap from a fresh press. Stet does that for controls
// that wait for a click, but not for those that follow the pointer, and only if the browser counts
// the two clicks as a pair.
import ./geometry/point { Point }

pub const longest_gap = 500ms
pub const widest_drift_pixels = 24.0

// The place is in the window, and not in the page, which may have scrolled or changed since.
pub data Release { place: Point, time_ms: F64, is_by_finger: Bool }

var last_release: Release? = none

// The whole page has to report to this, since the first half may have been on anything.
pub fn note_release(event: PointerEvent) {
  @last_release = Release {
    place: place_of(event),
    time_ms: event.time_stamp,
    is_by_finger: event.touch,
  }

  await_second_half()
}

action await_second_half() {
  restart if running

  await sleep(longest_gap)
}

// The latest release, if it's so recent that a second half could still follow.
pub fn first_half() -> Release? {
  if await_second_half.running { @last_release } else { none }
}

pub fn is_second_half(press: PointerEvent) -> Bool {
  first = @last_release else return false
  press.time_stamp - first.time_ms < F64(longest_gap.ms())
    and place_of(press).distance_to(first.place) < widest_drift_pixels
}

fn place_of(event: PointerEvent) -> Point { Point(event.client_x, event.client_y) }
