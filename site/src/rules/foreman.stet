// The foreman sets each job's par by measuring its house. He sees only what a player would.
import ./compass { notches }
import ./footprint { Footprint }
import ./grid { Peg }
import ./survey { Survey }
import ./touch { Direction }

// The touches that he needs to find the whole house, or none if the notches can't find it.
pub fn par_for(house: Footprint) -> Size? { (try foremans_survey(house)).spent }

pub fn foremans_survey(house: Footprint) -> Survey? {
  var survey = Survey(house, notches.size)
  while not survey.is_complete() {
    possible = survey.possible()
    rows = survey.touches.map(touch => possible.filter(peg => touch.meets(peg)))
    untried = notches.filter(notch => survey.refusal(notch.bearing) is none)
    best = try untried.max_by(notch => pegs_at_stake(notch.direction, possible, rows))
    _ = survey.touch_from(best.bearing)
  }

  survey
}

// The most pegs that a touch could rule out. Each row has a corner in it somewhere, so no barrier
// gets past the whole of one.
fn pegs_at_stake(direction: Direction, possible: [Peg], rows: [List<Peg>]) -> Int {
  deepest = rows.filter_map(row => row.map(peg => direction.reach(peg)).min()).max() else 0
  possible.count(peg => direction.reach(peg) > deepest)
}
