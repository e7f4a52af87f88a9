import ../geometry/point { point_of }
import ../geometry/polygon { edges }
import ../rules/footprint { Footprint }
import ../rules/grid { Peg, all_pegs }

// A plain model: an obstacle is hit if its middle is inside the load, or if any of many points
// along the load's walls is inside it. The obstacle is first grown by `growth` on every side.
fn is_hit(obstacle: Obstacle, load: [Point], growth: F64) -> Bool {
  walls = edges(load.map(corner => corner.minus(obstacle.pose.at).turned(-obstacle.pose.degrees)))
  if load.size >= 3 and walls.all(((from, to)) => from.cross(to) >= 0.0) { return true }
  for (from, to) in walls {
    for step in 0..400 {
      place = from.toward(to, F64(step) / 400.0)
      out = if obstacle.kind.is_square { max(place.x.abs(), place.y.abs()) } else { place.length() }
      if out <= obstacle.kind.radius + growth { return true }
    }
  }

  false
}

fn expect_hits_as_modeled(load: [Point], kind: Kind, degrees: u8) {
  for peg in all_pegs() {
    obstacle = Obstacle { kind, pose: Pose { at: point_of(peg).times(1.3), degrees: F64(degrees) } }
    if obstacle.is_near(load, 0.0) {
      expect is_hit(obstacle, load, 0.02)
    } else {
      expect not is_hit(obstacle, load, -0.001)
    }
  }
}

test "a load hits an obstacle just when they overlap" (pegs: List<Peg>, kind: Kind, degrees: u8) {
  expect_hits_as_modeled((Footprint.around(pegs) else return).corners.map(point_of), kind, degrees)
}

test "so does a dot, or a line" (from: Peg, to: Peg, kind: Kind, degrees: u8) {
  expect_hits_as_modeled([point_of(from)], kind, degrees)
  expect_hits_as_modeled([point_of(from), point_of(to)], kind, degrees)
}

test "a sliver that lies across a cottage's corner hits it" {
  cottage = Obstacle { kind: :cottage, pose: Pose { at: Point(0.0, 0.0), degrees: 0.0 } }
  expect cottage.is_near([Point(0.0, 3.5), Point(3.5, 0.0), Point(0.0, 3.6)], 0.0)
  expect not cottage.is_near([Point(0.0, 4.1), Point(4.1, 0.0), Point(0.0, 4.2)], 0.0)
}

test "a margin counts from a load's corner to a wall, and from a cottage's corner to a load" {
  cottage = Obstacle { kind: :cottage, pose: Pose { at: Point(0.0, 0.0), degrees: 0.0 } }

  // The first points at the east wall from 0.4 away. The second passes 0.42 from a corner.
  load = each(
    [Point(2.4, 1.5), Point(6.0, 1.0), Point(6.0, 2.0)],
    [Point(0.0, 4.6), Point(4.6, 0.0), Point(6.0, 6.0)],
  )
  expect cottage.is_near(load, 0.45) and not cottage.is_near(load, 0.35)
}
