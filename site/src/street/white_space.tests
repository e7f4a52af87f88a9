import ../rules/jobs { job_numbered }
import ./planner { street_for }

fn speck(x: F64, y: F64) -> List<Point> { [Point(x, y), Point(x + 0.001, y), Point(x, y + 0.001)] }

test "the white space's edge is within 0.15 of where a load starts to snag" {
  street = street_for(job_numbered(each(1, 4, 7)))
  edge = street.white_space.outline()
  expect edge.size > 100
  for i, place in edge {
    outward = if i < edge.size / 2 { -0.15 } else { 0.15 }
    expect street.snags(speck(place.x, place.y - outward)).is_empty()
    expect not street.snags(speck(place.x, place.y + outward)).is_empty()
  }
}

test "a load meets the white space if any part of it is in there, even with no corner" {
  space = street_for(job_numbered(1)).white_space
  expect space.meets(speck(0.1, 0.0)) and space.meets(speck(-8.5, 0.0))
  expect space.meets([Point(0.1, -9.0), Point(0.2, 9.0), Point(0.1, 9.0)])
  expect space.meets([Point(-40.0, -9.0), Point(40.0, -9.0), Point(0.0, 40.0)])
  for (x, y) in [(0.0, 3.5), (0.0, -3.5), (8.0, 2.0), (9.1, 0.0), (-9.1, 0.0)] {
    expect not space.meets(speck(x, y))
  }
}
