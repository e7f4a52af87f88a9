// Small helpers for drawing in SVG.
import ../geometry/point { Point, point_of }
import ../geometry/pose { Pose }
import ../rules/footprint { Footprint }

// The value for a `points` attribute.
pub fn points(polygon: [Point]) -> Text {
  polygon.map(place => "{place.x.round_to(3)},{place.y.round_to(3)}").join(" ")
}

pub fn footprint_points(footprint: Footprint) -> Text { points(footprint.corners.map(point_of)) }

// The value for a `viewBox` attribute, for a drawing that has (0, 0) at its middle.
pub fn view_box(width: F64, height: F64) -> Text {
  "{-width / 2.0} {-height / 2.0} {width} {height}"
}

// Where the pointer is, in a drawing of this width that has (0, 0) at its middle.
pub fn pointer_place(event: PointerEvent, width: F64) -> Point {
  Point(event.x - event.width / 2.0, event.y - event.height / 2.0).times(width / event.width)
}

// The value for a `transform` attribute.
pub fn transform(pose: Pose) -> Text {
  "translate({pose.at.x.round_to(3)} {pose.at.y.round_to(3)}) rotate({pose.degrees.round_to(2)})"
}
