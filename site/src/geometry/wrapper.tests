import ../rules/compass { Bearing, nearest_notch }
import ../rules/footprint { Footprint }
import ../rules/grid { Peg, all_pegs, pegs_at }
import ../rules/jobs { job_numbered }
import ../rules/survey { Survey }
import ./outlines { area, holds }
import ./point { point_of }

// These reach well past the lawn, row by row from the north, as the pegs are listed.
fn grid_points_under(outline: [Point], slack: F64) -> List<Point> {
  grid = List.filled_by(21 * 21, i => Point(F64(i % 21 - 10), F64(i / 21 - 10)))
  grid.filter(place => holds(outline, place, slack))
}

// The proofs only consider corners on pegs, so the wrapper mustn't seem to hide any other point.
test "the loose wrapper covers just the grid points that have pegs, and clears the others" {
  expect grid_points_under(loose_wrapper, 0.1) == all_pegs().map(point_of)
}

test "the grid points under the drawn wrapper are just the possible pegs, and it never grows" (
  pegs: List<Peg>,
  aims: [(Bearing, Bool); 6],
) {
  house = Footprint.around(pegs) else return
  var survey = Survey(house, 18), outline = loose_wrapper
  for (bearing, is_notched) in aims {
    _ = survey.touch_from(if is_notched { nearest_notch(F64(bearing)) } else { bearing })
    pressed = pressed_wrapper(survey.touches.map(cut_of))
    expect area(pressed) <= area(outline) + 1e-9
    outline = pressed
  }

  expect grid_points_under(outline, 1e-9) == survey.possible().map(point_of)
}

test "a flag's line has no other grid point under the wrapper, where the corner could be instead" {
  var survey = Survey(job_numbered(6).hidden_house(), 1)
  expect survey.touch_from(236) and survey.proved() == pegs_at([(-5, 3)])

  // The barrier's line goes on through (-3, 6).
  expect not holds(pressed_wrapper(survey.touches.map(cut_of)), Point(-3.0, 6.0), 1e-9)
}
