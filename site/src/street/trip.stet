// How a trip turns out. The player loads a drawing, but the real house is what travels.
import ../geometry/point { Point }
import ../geometry/pose { Pose }
import ../rules/assignment { Assignment }
import ../rules/evidence { explains }
import ../rules/footprint { Footprint, shelters }
import ../rules/grid { Peg }
import ./placement { load_of }
import ./street { Crash, Street }

pub table Star | goal: Str {
  delivered    | "Delivered in one piece"
  exact        | "Every corner proved and drawn"
  thrifty      | "Measured within par"
}

// How things stand as a trip sets off. Once a crash has shown the house, the measuring can earn
// nothing more.
pub data Departure { assignment: Assignment, drawing: Footprint, pose: Pose, has_seen_house: Bool }

pub data Trip { pose: Pose, house: List<Point>, crash: Crash?, stars: List<Star> }

pub fn make_trip(street: Street, departure: Departure) -> Trip {
  spec survey = departure.assignment.survey
  spec par = departure.assignment.job.par

  // The house that was measured is the one that travels, and that's tried against the street.
  claim identical(result.pose, departure.pose)
  claim identical(result.house, load_of(survey.measured_house(), result.pose))
  claim (result.crash is none)
    == (street.white_space.meets(result.house) and street.snags(result.house).is_empty())
  claim if result.crash is some(:hit(crash)) {
    every snag in street.snags(result.house) { crash.step <= snag.step }
  }

  spec has_arrived = result.crash is none
  spec is_first_try = has_arrived and not departure.has_seen_house
  claim result.stars.has(:delivered) == has_arrived
  claim result.stars.has(:exact)
    == (is_first_try and every peg: Peg {
      spec is_corner = survey.measured_house().corners.has(peg)
      survey.proved().has(peg) == is_corner and departure.drawing.corners.has(peg) == is_corner
    })

  spec worst_load = load_of(survey.worst_case(), result.pose)
  spec was_certain = street.white_space.meets(worst_load) and street.snags(worst_load).is_empty()
  claim result.stars.has(:thrifty)
    == (is_first_try and survey.spent <= par and (result.stars.has(:exact) or was_certain))

  // A lucky guess never earns par: an outline that cleared the street held every house that the
  // touches allowed, or they had flagged all of this one.
  claim every other: Footprint {
    if result.stars.has(:thrifty) and explains(other, survey.touches) {
      (was_certain and every corner in other.corners { shelters(survey.worst_case(), corner) })
        or (every corner in survey.measured_house().corners { other.corners.has(corner) })
    }
  }

  // It's the number of stars that's saved, so none may be counted twice.
  claim result.stars.size <= if is_first_try { 3 } else if has_arrived { 1 } else { 0 }

  pose = departure.pose
  house = load_of(departure.assignment.job.hidden_house(), pose)
  crash = street.crash_of(house)

  // Whether the player could know, before setting off, that the house would get through.
  is_certain = street.crash_of(load_of(departure.assignment.survey.worst_case(), pose)) is none
  stars = Star.all.filter(star => crash is none and is_earned(star, departure, is_certain))
  Trip { pose, house, crash, stars }
}

fn is_earned(star: Star, departure: Departure, is_certain: Bool) -> Bool {
  if departure.has_seen_house { return star == :delivered }
  match star {
    :delivered => true
    :exact => departure.is_exact()
    :thrifty => departure.assignment.survey.spent <= departure.assignment.job.par
      and (departure.is_exact() or is_certain)
  }
}

fn Departure.is_exact(self) -> Bool {
  house = @assignment.job.hidden_house()
  house.has_same_corners(@drawing.corners) and house.has_same_corners(@assignment.survey.proved())
}
