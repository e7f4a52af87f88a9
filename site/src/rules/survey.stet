// The measuring of one hidden house, with a limited number of touches.
import ./compass { Bearing, cost_of, direction_of }
import ./evidence { explains, possible_pegs, proved_corners, worst_case_of }
import ./footprint { Footprint, every_corner_is_needed, shelters }
import ./grid { Peg }
import ./touch { Direction, Touch, slide_barrier }

pub type Survey {
  house: Footprint,
  pub readonly allowance: Size,
  pub readonly spent: Int = 0,
  pub readonly touches: List<Touch> = [],
  // Where each touch was pushed from, which is all that's needed to make it again.
  pub readonly bearings: List<Bearing> = [],
}
  claim explains(@house, @touches)
  claim 0 <= @spent <= @allowance
  // The bearings decide the touches and their cost.
  claim @touches == @bearings.map(bearing => slide_barrier(@house, direction_of(bearing)))
  claim @spent == @bearings.sum(cost_of)
  claim has_no_repeats(@bearings)

pub spec fn has_no_repeats(bearings: [Bearing]) -> Bool {
  every later in 0..bearings.size {
    every earlier in 0..later {
      direction_of(bearings[earlier]) != direction_of(bearings[later])
    }
  }
}

pub type Refusal = already_made | too_few_left

pub fn Survey.new(house: Footprint, allowance: Size) -> Survey {
  claim result.house == house and result.allowance == allowance
  claim result.spent == 0 and result.touches.is_empty()

  Survey { house, allowance }
}

// Claims can name the house, but code that's handed a survey can't read it.
pub spec fn Survey.measured_house(self) -> Footprint { @house }

pub fn Survey.touches_left(self) -> Int { @allowance - @spent }

// Says why the barrier can't be slid in from this bearing, or none if it can.
pub fn Survey.refusal(self, bearing: Bearing) -> Refusal? {
  spec is_repeat = any touch in @touches { touch.direction == direction_of(bearing) }
  claim (result == :already_made) == is_repeat

  // A new touch that can be paid for is never refused.
  claim (result is none) == (not is_repeat and @spent + cost_of(bearing) <= @allowance)

  direction = direction_of(bearing)
  if @touches.any(touch => touch.direction == direction) { return :already_made }
  if cost_of(bearing) > @touches_left() { return :too_few_left }
  none
}

// Returns false, and costs nothing, if the touch is refused.
pub fn Survey.touch_from(edit self, bearing: Bearing) -> Bool {
  claim result == (old @refusal(bearing) is none)
  claim if not result { identical(self, old self) }
  claim @house == old @house and @allowance == old @allowance
  claim if result {
    @touches == old @touches + [slide_barrier(@house, direction_of(bearing))]
      and @spent == old @spent + cost_of(bearing)
      and @bearings == old @bearings + [bearing]
  }

  // The possible outline never grows.
  claim every peg in @possible() { (old @possible()).has(peg) }

  if @refusal(bearing) is not none { return false }
  @touches.push(slide_barrier(@house, direction_of(bearing)))
  @bearings.push(bearing)
  @spent += cost_of(bearing)
  true
}

pub fn Survey.possible(self) -> List<Peg> {
  // The possible outline always contains the real house.
  claim every corner in @house.corners { result.has(corner) }
  claim every peg: Peg {
    if shelters(@house, peg) { result.has(peg) }
  }

  // Only a barrier can rule a peg out, so the outline gives nothing else away.
  claim every peg: Peg {
    result.has(peg) == (every touch in @touches { touch.spares(peg) })
  }

  possible_pegs(@touches)
}

// Those of some pegs that no barrier has swept over.
pub fn Survey.unswept(self, pegs: [Peg]) -> List<Peg> {
  possible = @possible()
  pegs.filter(peg => possible.has(peg))
}

pub fn Survey.proved(self) -> List<Peg> {
  // Nobody is ever told that a peg is a corner when it isn't.
  claim every peg in result { @house.corners.has(peg) }

  // Nor is a real corner flagged while some other house could have given the same touches.
  claim every other: Footprint {
    if explains(other, @touches) {
      every peg in result { other.corners.has(peg) }
    }
  }

  // This makes `three_touches_prove_a_corner` hold for the flags that a player gets.
  claim result == proved_corners(@touches)

  proved_corners(@touches)
}

pub fn Survey.worst_case(self) -> Footprint {
  claim result == worst_case_of(@touches)

  // It holds the real house, and any other that would have given the same touches.
  claim every corner in @house.corners { shelters(result, corner) }
  claim every other: Footprint {
    if explains(other, @touches) {
      every corner in other.corners { shelters(result, corner) }
    }
  }

  worst_case_of(@touches)
}

// The pegs outside a drawing that the house could still cover.
pub fn Survey.pegs_outside(self, drawing: Footprint) -> List<Peg> {
  claim every peg: Peg {
    result.has(peg) == (@possible().has(peg) and not shelters(drawing, peg))
  }

  // Wherever the real house sticks out of a drawing, there's a warning.
  claim every corner in @house.corners { shelters(drawing, corner) or result.has(corner) }

  // "The whole house is certain to be inside your string": it reaches no farther in any direction.
  claim if result.is_empty() {
    every direction: Direction {
      slide_barrier(@house, direction).reach <= slide_barrier(drawing, direction).reach
    }
  }

  @possible().filter(peg => not drawing.covers(peg))
}

// Whether the proved corners leave no room for another.
pub fn Survey.is_complete(self) -> Bool {
  // "That's the whole house": each of its corners has a flag, and nothing else has.
  claim if result {
    every peg: Peg { @proved().has(peg) == @house.corners.has(peg) }
  }

  // "No other corner could be hiding": the touches allow no other house.
  claim every other: Footprint {
    if result and explains(other, @touches) {
      every peg: Peg { other.corners.has(peg) == @house.corners.has(peg) }
    }
  }

  outline = Footprint.around(@proved()) else return false
  if not @pegs_outside(outline).is_empty() { return false }
  prove every other: Footprint {
    if explains(other, @touches) {
      every corner in other.corners { outline.corners.has(corner) }
    }
  } by {
    if explains(other, @touches) {
      prove every corner in other.corners { outline.corners.has(corner) } by {
        every_corner_is_needed(other, outline, corner)
      }
    }
  }

  true
}
