// Lays out a job's street. It's built round one good trip, so there's always a way through.
import random
import ../geometry/point { Point, origin }
import ../geometry/pose { Pose }
import ../rules/jobs { Job }
import ./obstacle { Kind, Obstacle }
import ./placement { load_of, narrowest_placement }
import ./street { Street, first_step_near, step_length }

// Both ends are left open for this many steps, so that any load can be set down and lifted off.
const open_steps = 60
const steps_between_obstacles = 14
const degrees_per_step = 1.0
const bends = 4

pub fn street_for(job: Job) -> Street {
  var rng = random.new(job.number)
  route = crooked_route(edit rng)
  house = job.hidden_house()
  load = load_of(house, narrowest_placement(house).pose_for(house))
  margin = max(0.35, 0.75 - 0.07 * F64(job.number))

  var obstacles = List<Obstacle>()
  for step in open_steps..route.size - open_steps by steps_between_obstacles {
    for side in [-90.0, 90.0] {
      kind = rng.choice(Kind.all) else panic("there are kinds")
      start = Pose { at: route[step].at, degrees: route[step].degrees + side }
      placed = backed_away(Obstacle { kind, pose: start }, route, load, margin)
      if obstacles.all(other => are_apart(placed, other)) { obstacles.push(placed) }
    }
  }

  Street(route, obstacles)
}

// It heads east on the whole, and swings to each side in turn.
fn crooked_route(edit rng: random.Rng) -> List<Pose> {
  var route: List<Pose> = [Pose { at: origin, degrees: 0.0 }]
  var side = if rng.chance(0.5) { 1.0 } else { -1.0 }
  add_leg(edit route, 0.0, open_steps)
  for _ in 1..bends {
    add_leg(edit route, side * F64(30 + rng.below(30)), 10 + rng.below(25))
    side = -side
  }

  add_leg(edit route, 0.0, open_steps)
  route
}

// Bends round to a heading, and then goes straight.
fn add_leg(edit route: List<Pose>, heading: F64, straight_steps: Int) {
  var pose = route[route.size - 1]
  bend_steps = ((heading - pose.degrees).abs() / degrees_per_step).ceil().to_int_clamped()
  for _ in 0..bend_steps + straight_steps {
    pose.degrees += (heading - pose.degrees).clamp(-degrees_per_step, degrees_per_step)
    pose.at = pose.carry(Point(step_length, 0.0))
    route.push(pose)
  }
}

// Moves an obstacle from the middle of the road until the load clears it by `margin`.
fn backed_away(take obstacle: Obstacle, route: [Pose], load: [Point], margin: F64) -> Obstacle {
  obstacle.pose.at = obstacle.pose.carry(Point(2.2 + obstacle.kind.radius, 0.0))
  while first_step_near(route, load, obstacle, margin) is not none {
    obstacle.pose.at = obstacle.pose.carry(Point(0.1, 0.0))
  }

  obstacle
}

fn are_apart(a: Obstacle, b: Obstacle) -> Bool {
  a.pose.at.distance_to(b.pose.at) > 1.15 * (a.kind.radius + b.kind.radius)
}
