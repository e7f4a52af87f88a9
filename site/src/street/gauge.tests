import ../rules/jobs { job_numbered }
import ./planner { street_for }

fn speck(x: F64, y: F64) -> List<Point> { [Point(x, y), Point(x + 0.001, y), Point(x, y + 0.001)] }

test "the clear space's edge is within 0.15 of where a load starts to snag" {
  street = street_for(job_numbered(each(1, 4, 7)))
  edge = clear_space(street)
  expect edge.size > 100
  for i, place in edge {
    outward = if i < edge.size / 2 { -0.15 } else { 0.15 }
    expect street.snags(speck(place.x, place.y - outward)).is_empty()
    expect not street.snags(speck(place.x, place.y + outward)).is_empty()
  }
}
