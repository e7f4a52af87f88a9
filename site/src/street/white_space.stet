// The white space is the room that a street leaves round the trailer. A load with no part in it is
// left behind, but only `snags` decides what a load hits.
import ../geometry/point { Point }
import ../geometry/polygon { overlaps }
import ../geometry/pose { Pose }
import ./obstacle { Obstacle }

const columns = 73
const column_width = 0.25
const half_length = 9.0

// How far a load can reach to each side, at one place along the trailer.
data Gap { x: F64, left: F64 = -half_length, right: F64 = half_length }

// The space that nothing enters during the whole trip, measured as a load is.
pub type WhiteSpace { gaps: List<Gap> }

pub fn WhiteSpace.new(route: [Pose], obstacles: [Obstacle]) -> WhiteSpace {
  var gaps = List.filled_by(columns, i => Gap { x: F64(i) * column_width - half_length })
  for obstacle in obstacles {
    rim = obstacle.rim()
    for trailer in route {
      if trailer.at.distance_to(obstacle.pose.at) > half_length + obstacle.farthest() { continue }
      for place in rim { narrow(edit gaps, trailer.carry_back(place)) }
    }
  }

  // The bends pinch the space shut at each end, and its last sliver is no use to anyone.
  gaps.retain(gap => gap.right - gap.left > 0.5)
  WhiteSpace { gaps }
}

pub fn WhiteSpace.outline(self) -> List<Point> { outline_of(@gaps) }

// Whether any part of a load is in it. The space has dents, but a slice between two gaps has none.
pub fn WhiteSpace.meets(self, load: [Point]) -> Bool {
  for i in 1..@gaps.size {
    if overlaps(outline_of(@gaps[i - 1..=i]), load) { return true }
  }

  false
}

fn outline_of(gaps: [Gap]) -> List<Point> {
  gaps.map(gap => Point(gap.x, gap.left)) + gaps.reversed().map(gap => Point(gap.x, gap.right))
}

fn narrow(edit gaps: List<Gap>, intruder: Point) {
  column = ((intruder.x + half_length) / column_width).round().to_int(0, columns - 1) else return
  edit gap = gaps[column]
  if intruder.y < 0.0 {
    gap.left = max(gap.left, intruder.y)
  } else {
    gap.right = min(gap.right, intruder.y)
  }
}
