// What tests ask about an outline that may have dents, as the wrapper's hem does.
import ./point { Point }
import ./polygon { edges }

pub fn area(outline: [Point]) -> F64 { edges(outline).sum(((from, to)) => from.cross(to)) / 2.0 }

// Whether a place is inside an outline, or within `slack` of its edge. It counts the edges that
// cross a ray to the east.
pub fn holds(outline: [Point], place: Point, slack: F64) -> Bool {
  var is_inside = false
  for (from, to) in edges(outline) {
    (back, ahead) = (from.minus(place), to.minus(place))
    is_beside = back.cross(ahead).abs() <= slack * from.distance_to(to) and back.dot(ahead) <= 0.0
    if is_beside or back.length() <= slack { return true }
    if (back.y > 0.0) != (ahead.y > 0.0)
        and back.toward(ahead, back.y / (back.y - ahead.y)).x > 0.0 {
      is_inside = not is_inside
    }
  }

  is_inside
}
