// The barrier can come from any whole degree. At 32 notches it lies exactly along a row of pegs.
import ./touch { Direction }

// Degrees clockwise from north.
pub type Bearing = Int where 0 <= it < 360

pub data Notch { key bearing: Bearing, direction: Direction }

// A barrier that's off the notches passes through just one peg, so it proves a corner outright.
// It's charged as the three touches that could have taken.
pub const odd_angle_cost = 3

// An odd angle's direction is rounded to whole numbers at this length. At 1000, some would round to
// a simple slope such as 5 in 8, and their barriers could pass through two pegs.
const odd_angle_length = 999.0

// These are in clockwise order, from north.
pub const notches: List<Notch> = find_notches()

fn find_notches() -> List<Notch> {
  var found = List<Notch>()
  for x in -3..=3 {
    for y in -3..=3 {
      if x.gcd(y) != 1 { continue }
      bearing = nearest_bearing(degrees_toward(F64(x), F64(y)))
      found.push(Notch { bearing, direction: Direction { x, y } })
    }
  }

  found.sorted_by(notch => notch.bearing)
}

pub fn degrees_toward(x: F64, y: F64) -> F64 { x.atan2(-y).to_degrees() }

pub fn nearest_bearing(degrees: F64) -> Bearing { degrees.round().to_int_clamped().floor_mod(360) }

pub fn nearest_notch(degrees: F64) -> Bearing {
  nearest = notches.max_by(notch => (F64(notch.bearing) - degrees).to_radians().cos())
  nearest?.bearing else panic("there are notches")
}

pub fn notch_after(bearing: Bearing) -> Bearing {
  (notches.first_where(notch => notch.bearing > bearing) else notches[0]).bearing
}

pub fn notch_before(bearing: Bearing) -> Bearing {
  (notches.last_where(notch => notch.bearing < bearing) else notches[notches.size - 1]).bearing
}

pub fn direction_of(bearing: Bearing) -> Direction {
  if notches.first_where(notch => notch.bearing == bearing) is some(notch) {
    return notch.direction
  }

  radians = F64(bearing).to_radians()
  Direction {
    x: (odd_angle_length * radians.sin()).round().to_int_clamped(-1000, 1000),
    y: (-odd_angle_length * radians.cos()).round().to_int_clamped(-1000, 1000),
  }
}

pub fn cost_of(bearing: Bearing) -> Int {
  claim result == 1 or result == 3
  claim (result == 1) == any notch in notches { notch.bearing == bearing }

  if notches.any(notch => notch.bearing == bearing) { 1 } else { odd_angle_cost }
}
