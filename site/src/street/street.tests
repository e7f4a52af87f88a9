import ../geometry/point { point_of }
import ../rules/footprint { Footprint }
import ../rules/grid { Peg }
import ../rules/jobs { job_numbered }
import ./obstacle { Kind }
import ./planner { street_for }

fn standing(kind: Kind, x: F64, y: F64) -> Obstacle {
  Obstacle { kind, pose: Pose { at: Point(x, y), degrees: 0.0 } }
}

test "a load snags on just what's in its way, nearest first" {
  route = List.filled_by(200, i => Pose { at: Point(F64(i) * step_length, 0.0), degrees: 0.0 })
  obstacles = [
    standing(:cottage, 30.1, 3.9), standing(:tree, 20.0, -3.6), standing(:lamp, 10.0, 1.0),
  ]
  crate = [Point(-2.0, -2.0), Point(2.0, -2.0), Point(2.0, 2.0), Point(-2.0, 2.0)]

  // The crate meets the lamppost after 7.55, misses the tree by 0.1, and meets the cottage after
  // 26.1.
  snags = Street(route, obstacles).snags(crate)
  expect snags.map(snag => (snag.obstacle.kind, snag.step))
    == [(Kind.lamp, 38), (Kind.cottage, 131)]
}

test "the quick search finds the same step as a look at every step" (
  pegs: List<Peg>,
  grip: Peg,
  degrees: u8,
  which: u8,
) {
  set_time_limit(2m)
  (lane, margin) = (street_for(job_numbered(1)), each(hair, 0.4))
  pose = Pose { at: point_of(grip), degrees: F64(degrees) }
  load =
    pose.carry_all((Footprint.around(pegs)?.corners else pegs[..min(2, pegs.size)]).map(point_of))
  obstacle = lane.obstacles[Int(which) % lane.obstacles.size]
  expect first_step_near(lane.route, load, obstacle, margin)
    == lane.route.find_where(trailer => obstacle.is_near(trailer.carry_all(load), margin))
}
