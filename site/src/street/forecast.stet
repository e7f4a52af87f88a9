// What can be said of a trip before it sets off. The house is somewhere between the string round
// its flags and the worst case. Nothing here is told where, so nothing here can give it away.
import ../geometry/point { point_of }
import ../geometry/pose { Pose }
import ../rules/footprint { Footprint }
import ../rules/grid { Peg }
import ./placement { load_of }
import ./street { Street }

pub table Outlook | label: Str {
  certain         | "Certain"
  risky           | "Risky"
  doomed          | "Sure to crash"
}

// The marked sides are those of the worst case that would themselves hit something.
pub data Forecast { outlook: Outlook, marked: List<(Peg, Peg)> }

pub fn forecast_of(
  street: Street,
  pose: Pose,
  worst_case: Footprint,
  flag_string: [Peg],
) -> Forecast {
  claim (result.outlook == :certain) == street.snags(load_of(worst_case, pose)).is_empty()
  claim (result.outlook == :doomed)
    == (result.outlook != :certain and would_hit(street, pose, flag_string))
  claim every from: Peg {
    every to: Peg {
      result.marked.has((from, to))
        == (worst_case.walls().has((from, to)) and would_hit(street, pose, [from, to]))
    }
  }

  outlook: Outlook = if not would_hit(street, pose, worst_case.corners) {
    :certain
  } else if would_hit(street, pose, flag_string) {
    :doomed
  } else {
    :risky
  }

  marked = worst_case.walls().filter(((from, to)) => would_hit(street, pose, [from, to]))
  Forecast { outlook, marked }
}

fn would_hit(street: Street, pose: Pose, string: [Peg]) -> Bool {
  not street.clears(pose.carry_all(string.map(point_of)))
}
