// The possible outline as it's drawn: a soft wrapper, pressed flat wherever a barrier has been.
import ../rules/touch { Touch }
import ./point { Point }
import ./polygon { clip }

// A barrier's line, as a unit step toward where it came from and its distance from the middle.
pub data Cut { outward: Point, distance: F64 }

pub fn cut_of(touch: Touch) -> Cut {
  outward = Point(F64(touch.direction.x), F64(touch.direction.y))
  Cut {
    outward: outward.times(1.0 / outward.length()),
    distance: F64(touch.reach) / outward.length(),
  }
}

pub const loose_wrapper: List<Point> = List.filled_by(120, i => hem_at(F64(i) * 3.0))

// The hem weaves outside the farthest pegs, such as (5, 4), but inside the nearest grid points that
// have no peg, such as (6, 3) and (7, 0). No corner can be at those.
fn hem_at(degrees: F64) -> Point {
  radians = degrees.to_radians()
  ripple = 0.16 * (8.0 * radians).cos() + 0.06 * (5.0 * radians + 1.0).sin()
  Point(6.62 + ripple, 0.0).turned(degrees)
}

pub fn pressed_wrapper(cuts: [Cut]) -> List<Point> {
  var outline = loose_wrapper
  for cut in cuts { outline = clip(outline, cut.outward, cut.distance) }

  outline
}
