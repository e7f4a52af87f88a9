// What follows from the recorded touches. Nothing here is told the real house, so nothing here can
// give it away.
import ./footprint { Footprint, shelters }
import ./grid { Peg, all_pegs }
import ./touch { Touch, is_true_of }

// This house would have given exactly these touches.
pub spec fn explains(house: Footprint, touches: [Touch]) -> Bool {
  every touch in touches { is_true_of(touch, house) }
}

// The pegs in the possible outline, which is the part of the wrapper that no barrier has swept.
pub fn possible_pegs(touches: [Touch]) -> List<Peg> {
  claim every peg: Peg {
    result.has(peg) == (every touch in touches { touch.spares(peg) })
  }

  all_pegs().filter(peg => touches.all(touch => touch.spares(peg)))
}

// The worst case is a string drawn tight round all the possible pegs. The touches have to be those
// of some house, which leaves pegs that aren't all in one line.
pub fn worst_case_of(touches: [Touch]) -> Footprint {
  claim every peg in possible_pegs(touches) { shelters(result, peg) }
  claim every corner in result.corners { possible_pegs(touches).has(corner) }

  possible = possible_pegs(touches)
  string = Footprint.around(possible) else panic("no house could have given these touches")
  if not possible.all(peg => string.covers(peg)) { panic("the string misses a possible peg") }
  string
}

// A barrier always stops at a corner, and a corner always stands on a peg. So if just one possible
// peg is left on a barrier's line, that's a corner.
pub fn proved_corners(touches: [Touch]) -> List<Peg> {
  claim every house: Footprint {
    if explains(house, touches) {
      every peg in result { house.corners.has(peg) }
    }
  }

  possible = possible_pegs(touches)
  prove every house: Footprint {
    if explains(house, touches) {
      every corner in house.corners { possible.has(corner) }
    }
  }

  possible.filter(peg => touches.any(touch => meets_only(touch, peg, possible)))
}

// The corners of a string drawn tight round the flags. With fewer than three, it's a line, a dot or
// nothing.
pub fn flag_string_of(touches: [Touch]) -> List<Peg> {
  claim every peg in result { proved_corners(touches).has(peg) }

  flags = proved_corners(touches)
  Footprint.around(flags)?.corners else flags
}

fn meets_only(touch: Touch, peg: Peg, possible: [Peg]) -> Bool {
  claim every other: Peg {
    if result and possible.has(other) and touch.meets(other) { other == peg }
  }

  touch.meets(peg) and possible.all(other => other == peg or not touch.meets(other))
}

// Three touches that cross at a possible peg always prove it, if they fan out round it.
pub proof fn three_touches_prove_a_corner(
  touches: [Touch],
  first: Touch,
  middle: Touch,
  last: Touch,
  peg: Peg,
) {
  require touches.has(first) and touches.has(middle) and touches.has(last)
  require first.meets(peg) and middle.meets(peg) and last.meets(peg)
  require turn(first, middle) > 0 and turn(middle, last) > 0 and turn(first, last) > 0
  require possible_pegs(touches).has(peg)
  claim proved_corners(touches).has(peg)

  prove every other in possible_pegs(touches) { other == peg or not middle.meets(other) } by {
    if middle.meets(other) { is_pinched(first, middle, last, peg, other) }
  }
}

// It's positive if the second barrier came from less than half a turn clockwise of the first.
pub spec fn turn(from: Touch, to: Touch) -> Int {
  from.direction.x * to.direction.y - from.direction.y * to.direction.x
}

// The outer two barriers sweep all of the middle one's line, apart from where the three cross.
proof fn is_pinched(first: Touch, middle: Touch, last: Touch, peg: Peg, other: Peg) {
  require first.meets(peg) and middle.meets(peg) and last.meets(peg)
  require turn(first, middle) > 0 and turn(middle, last) > 0 and turn(first, last) > 0
  require first.spares(other) and middle.meets(other) and last.spares(other)
  claim other == peg

  spec (dx, dy) = (other.x - peg.x, other.y - peg.y)
  spec past_first = first.direction.x * dx + first.direction.y * dy
  spec past_middle = middle.direction.x * dx + middle.direction.y * dy
  spec past_last = last.direction.x * dx + last.direction.y * dy
  prove past_first <= 0 and past_middle == 0 and past_last <= 0

  // The middle direction is a blend of the outer two.
  prove turn(first, last) * past_middle
    == turn(middle, last) * past_first + turn(first, middle) * past_last

  // So the other peg is on the first line as well as the middle one.
  prove past_first == 0

  // Two lines that aren't parallel cross only once, so the pegs are in the same column.
  prove turn(first, middle) * dx
    == middle.direction.y * past_first - first.direction.y * past_middle

  // For the same reason, they're in the same row.
  prove turn(first, middle) * dy
    == first.direction.x * past_middle - middle.direction.x * past_first
}
