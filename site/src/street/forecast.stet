// What can be said of a trip before it sets off. The house is somewhere between the string round
// its flags and the worst case. Nothing here is told where, so nothing here can give it away.
import ../geometry/point { point_of }
import ../geometry/pose { Pose }
import ../rules/footprint { Footprint }
import ../rules/grid { Peg }
import ./placement { load_of }
import ./street { Street }

pub table Outlook | label: Str {
  certain         | "Certain"
  risky           | "Risky"
  doomed          | "Sure to crash"
}

pub data Forecast {
  outlook: Outlook,
  // The sides of the worst case that would themselves hit something.
  marked: List<(Peg, Peg)>,
  // The whole worst case is outside the white space, so the house is too.
  is_left_behind: Bool,
}

pub fn forecast_of(
  street: Street,
  pose: Pose,
  worst_case: Footprint,
  flag_string: [Peg],
) -> Forecast {
  spec worst_load = load_of(worst_case, pose)
  claim result.is_left_behind == not street.white_space.meets(worst_load)
  claim (result.outlook == :certain)
    == (not result.is_left_behind and street.snags(worst_load).is_empty())
  claim (result.outlook == :doomed)
    == (result.outlook != :certain
      and (result.is_left_behind or would_hit(street, pose, flag_string)))
  claim every from: Peg {
    every to: Peg {
      result.marked.has((from, to))
        == (worst_case.walls().has((from, to)) and would_hit(street, pose, [from, to]))
    }
  }

  // If a worst case is partly in the white space and hits nothing, then its house is in there too.
  // The roadside sweeps all round that space, and leaves only slivers that no house could hide in.
  crash = street.crash_of(load_of(worst_case, pose), search: :any_snag)
  outlook: Outlook = match crash {
    none => :certain
    some(:left_behind) => :doomed
    some(:hit(_)) => if would_hit(street, pose, flag_string) { :doomed } else { :risky }
  }

  marked = worst_case.walls().filter(((from, to)) => would_hit(street, pose, [from, to]))
  Forecast { outlook, marked, is_left_behind: crash is some(:left_behind) }
}

fn would_hit(street: Street, pose: Pose, string: [Peg]) -> Bool {
  street.any_snag(pose.carry_all(string.map(point_of))) is not none
}
