// A street, and what happens to a load that's driven down it. A load is an outline that's measured
// from the middle of the trailer, with x toward the truck.
import ../geometry/point { Point }
import ../geometry/polygon { extent }
import ../geometry/pose { Pose }
import ./obstacle { Obstacle }
import ./white_space { WhiteSpace }

// The route has the trailer's pose at every step of this length.
pub const step_length = 0.2

// A load that's square to the road can graze an obstacle exactly. This makes that a hit, where
// rounding could otherwise let an outline through and stop the house inside it.
const hair = 1e-7

pub type Street {
  pub readonly route: List<Pose>,
  pub readonly obstacles: List<Obstacle>,
  pub readonly white_space: WhiteSpace,
}

pub fn Street.new(take route: List<Pose>, take obstacles: List<Obstacle>) -> Street {
  white_space = WhiteSpace(route, obstacles)
  Street { route, obstacles, white_space }
}

pub data Snag { step: Int, obstacle: Obstacle }

// Why a load doesn't arrive. One that's wholly outside the white space is left behind.
pub type Crash = left_behind | hit(Snag)

// Which snag a caller needs. Any is much quicker to find than the one that would stop the trip.
pub type Search = earliest | any_snag

// This alone decides whether a load arrives, for the trip and the forecast alike. None means that
// it does.
pub fn Street.crash_of(self, load: [Point], search: Search = :earliest) -> Crash? {
  claim (result is none) == (@white_space.meets(load) and @snags(load).is_empty())
  claim (result is some(:left_behind)) == not @white_space.meets(load)

  if not @white_space.meets(load) { return :left_behind }
  :hit(try match search {
    :earliest => @snags(load).first()
    :any_snag => @any_snag(load)
  })
}

// All that a load would hit, in the order that it would get there.
pub fn Street.snags(self, load: [Point]) -> List<Snag> {
  found = @obstacles.filter_map(obstacle => {
    first_step_near(@route, load, obstacle, hair).map(step => Snag { step, obstacle })
  })

  found.sorted_by(snag => snag.step)
}

// This stops at the first thing that it finds in the way. A load that has none may still be left
// behind.
pub fn Street.any_snag(self, load: [Point]) -> Snag? {
  claim (result is none) == @snags(load).is_empty()

  for obstacle in @obstacles {
    if first_step_near(@route, load, obstacle, hair) is some(step) {
      return Snag { step, obstacle }
    }
  }

  none
}

// This runs for every side of a load as it's dragged. So it skips the steps that can't bring the
// obstacle within reach, and only looks closely when it's near the box round the load.
pub fn first_step_near(route: [Pose], load: [Point], obstacle: Obstacle, margin: F64) -> Int? {
  near = obstacle.farthest() + margin + hair
  reach = (try load.map(corner => corner.length()).max()) + near
  (least, most) = extent(load)
  var step = 0
  while route.get(step) is some(trailer) {
    gap = trailer.at.distance_to(obstacle.pose.at) - reach
    if gap > 0.0 {
      step += (gap / step_length).floor().to_int_clamped(1, route.size)
      continue
    }

    seen = trailer.carry_back(obstacle.pose.at)
    is_near_box =
      least.x - near <= seen.x <= most.x + near and least.y - near <= seen.y <= most.y + near
    if is_near_box and obstacle.is_near(trailer.carry_all(load), margin) { return step }
    step += 1
  }

  none
}

// The step may be a fraction. Past the end of the route, the road goes straight on.
pub fn Street.pose_at(self, step: F64) -> Pose {
  index = step.floor().to_int_clamped(0, @route.size - 2)
  (from, to, share) = (@route[index], @route[index + 1], step - F64(index))
  Pose {
    at: from.at.toward(to.at, share),
    degrees: from.degrees + (to.degrees - from.degrees) * share,
  }
}
