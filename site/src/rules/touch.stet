// A touch is what's learned by sliding the barrier in from one direction.
import ./footprint { Footprint }
import ./grid { Peg }

pub type Step = Int where -1000 <= it <= 1000

// Points from the middle of the yard toward where the barrier starts. The barrier is square to it.
pub data Direction { x: Step, y: Step }

// How far out a peg is in this direction. The unit depends on the direction, which keeps it whole.
pub fn Direction.reach(self, peg: Peg) -> Int { @x * peg.x + @y * peg.y }

// This gives the line where the barrier stopped, but not where along that line the house is.
pub data Touch { direction: Direction, reach: Int }

// Whether a peg is on the barrier's line, or still ahead of it.
pub fn Touch.spares(self, peg: Peg) -> Bool { @direction.reach(peg) <= @reach }

pub fn Touch.meets(self, peg: Peg) -> Bool { @direction.reach(peg) == @reach }

// A barrier would stop just there against this house: it meets a corner, and has passed none.
pub spec fn is_true_of(touch: Touch, house: Footprint) -> Bool {
  (every corner in house.corners { touch.spares(corner) })
    and (any corner in house.corners { touch.meets(corner) })
}

pub fn slide_barrier(house: Footprint, direction: Direction) -> Touch {
  claim result.direction == direction and is_true_of(result, house)

  first_met = house.corners.max_by(corner => direction.reach(corner)) else panic("it has corners")
  Touch { direction, reach: direction.reach(first_met) }
}

// Every point of a house is a weighted average of three of its corners. So a barrier that has
// passed none of the corners has passed no part of a wall or of the floor.
pub proof fn sparing_corners_spares_the_house(
  touch: Touch,
  a: Peg,
  b: Peg,
  c: Peg,
  weights: (u32, u32, u32),
) {
  require touch.spares(a) and touch.spares(b) and touch.spares(c)

  spec x = weights.0 * a.x + weights.1 * b.x + weights.2 * c.x
  spec y = weights.0 * a.y + weights.1 * b.y + weights.2 * c.y
  spec whole = weights.0 + weights.1 + weights.2
  claim touch.direction.x * x + touch.direction.y * y <= touch.reach * whole
}
