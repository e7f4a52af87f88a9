// Tells the second half of a double click or tap from a fresh press. Stet does that for controls
// that wait for a click, but not for those that follow the pointer, and only if the browser counts
// the two clicks as a pair.
//
// A second half can land in three places, and none of their guards can reach the other two:
// - On a new stage, or one that a dialog has uncovered, `Shield` takes it.
// - On a yard that was already there, `BarrierControl` passes it over.
// - In a dialog, which lies above the shield, `SingleClickButton` does.
import ./geometry/point { Point }

pub const longest_gap = 500ms
pub const widest_drift_pixels = 24.0

// The place is in the window, and not in the page, which may have scrolled or changed since.
pub data Release { place: Point, time_ms: F64, is_by_finger: Bool }

pub var last_release: Release? = none

// The whole page has to report to this, since the first half may have been on anything.
pub fn note_release(event: PointerEvent) {
  @last_release = Release {
    place: place_of(event),
    time_ms: event.time_stamp,
    is_by_finger: event.touch,
  }
}

// This goes by when the events happened, since a busy page may hear them late.
pub fn is_second_half(press: PointerEvent) -> Bool {
  first = @last_release else return false
  press.time_stamp - first.time_ms < F64(longest_gap.ms())
    and place_of(press).distance_to(first.place) < widest_drift_pixels
}

fn place_of(event: PointerEvent) -> Point { Point(event.client_x, event.client_y) }
