import ../rules/compass { Bearing, nearest_notch }
import ../rules/footprint { Footprint }
import ../rules/grid { Peg, all_pegs }
import ../rules/survey { Survey }
import ./point { point_of }
import ./polygon { area, edges }

// The hem has ripples, so this counts the edges that cross a ray to the east.
fn holds(outline: [Point], place: Point) -> Bool {
  var is_inside = false
  for (from, to) in edges(outline) {
    (back, ahead) = (from.minus(place), to.minus(place))
    if back.cross(ahead).abs() < 1e-9 and back.dot(ahead) < 1e-9 { return true }
    if (back.y > 0.0) != (ahead.y > 0.0)
        and back.toward(ahead, back.y / (back.y - ahead.y)).x > 0.0 {
      is_inside = not is_inside
    }
  }

  is_inside
}

test "the drawn wrapper holds just the possible pegs, and never grows" (
  pegs: List<Peg>,
  aims: [(Bearing, Bool); 6],
) {
  house = Footprint.around(pegs) else return
  var survey = Survey(house, 18), outline = loose_wrapper
  for (bearing, is_notched) in aims {
    _ = survey.touch_from(if is_notched { nearest_notch(F64(bearing)) } else { bearing })
    pressed = pressed_wrapper(survey.touches.map(cut_of))
    expect area(pressed) <= area(outline) + 1e-9
    outline = pressed
  }

  expect all_pegs().filter(peg => holds(outline, point_of(peg))) == survey.possible()
}
