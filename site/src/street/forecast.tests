// The forecast's promises, on real streets, as a job is measured.
import random
import ../geometry/outlines { holds }
import ../geometry/point { Point }
import ../rules/compass { Bearing, notches }
import ../rules/foreman { foremans_survey }
import ../rules/grid { all_pegs, pegs_at }
import ../rules/jobs { job_numbered }
import ../work { SavedWork, Work }
import ./obstacle { Obstacle }
import ./placement { Placement, narrowest_placement }
import ./planner { street_for }

const shed_job = job_numbered(1)
const lane = street_for(shed_job)

fn forecast_for(work: Work, street: Street) -> Forecast {
  work.forecast(street) else panic("the crane has no grip")
}

fn push(edit work: Work, bearings: [Bearing]) {
  work.go_to(:measure)
  for bearing in bearings { _ = work.touch_from(bearing) }
}

fn place(edit work: Work, placement: Placement) {
  work.go_to(:load)
  work.set_placement(placement)
}

test "one flag is enough to be sure of a crash" {
  var work = Work(shed_job)
  expect work.forecast(lane) is none
  work.go_to(:load)
  push(edit work, [0, 270])
  expect forecast_for(work, lane).outlook == :risky
  push(edit work, [315])
  expect work.assignment.survey.proved() == pegs_at([(-2, -3)])
  expect forecast_for(work, lane).outlook == :doomed
  place(edit work, Placement { degrees: -90.0 })
  expect forecast_for(work, lane).outlook == :risky
}

test "so is the line between two flags that would each get through" {
  var work = Work(shed_job)
  work.go_to(:load)
  push(edit work, [314])

  // The flags at (-2, -3) and (-2, 4) pass on either side of a lamppost in the middle of the road.
  lamp = Obstacle { kind: :lamp, pose: lane.route[40] }
  road = Street(lane.route[..60], [lamp])
  expect forecast_for(work, road).outlook == :risky
  push(edit work, [224])
  expect work.assignment.survey.proved() == pegs_at([(-2, -3), (-2, 4)])
  expect forecast_for(work, road).outlook == :doomed
}

test "Certain arrives and stays Certain, and Sure to crash crashes, however a job is measured" {
  set_time_limit(2m)
  job = job_numbered(each(1, 2, 3, 4, 5, 6, 7, 8, 60))
  (house, street) = (job.hidden_house(), street_for(job))
  var rng = random.new(job.number), seen = Set<Outlook>()
  for attempt in 0..12 {
    // Each load is somewhere near a good one, and the first is just that.
    var work = Work(job)
    work.go_to(:draw)
    for corner in house.corners { work.toggle_pin(corner) }
    good = narrowest_placement(house)
    stray = Point(rng.float() - 0.5, rng.float() - 0.5).times(F64(attempt) / 4.0)
    degrees = (good.degrees + F64(rng.below(3 * attempt + 1))).clamp(-180.0, 180.0)
    place(edit work, Placement { ..good.shifted(stray), degrees })
    has_arrived = street.crash_of(load_of(house, work.crane.placement.pose_for(house))) is none

    var before = Outlook.risky
    for _ in 0..job.allowance() {
      push(edit work, [notches[rng.below(32)].bearing])
      now = forecast_for(work, street)
      expect now.outlook != if has_arrived { Outlook.doomed } else { Outlook.certain }
      expect before == :risky or now.outlook == before
      expect now.marked.is_empty() == (now.outlook == :certain)
      seen.add(now.outlook)
      before = now.outlook
    }
  }

  expect seen.size == 3
}

// Where a load stands in the white space as it's drawn. It's none if that's too close to call.
fn is_in_white_space(load: [Point], white: [Point]) -> Bool? {
  for slack in [0.0, 0.3] {
    if load.any(corner => holds(white, corner, slack))
        or white.any(place => holds(load, place, slack)) {
      return if slack == 0.0 { some(true) } else { none }
    }
  }

  false
}

// The crane can grip any peg, since the drawing that it grips needn't be near the house.
test "wherever it's gripped, a house arrives just if it's in the white space and hits nothing" {
  set_time_limit(2m)
  job = job_numbered(each(1, 11, 14, 60))
  (house, street) = (job.hidden_house(), street_for(job))
  (white, pegs) = (street.white_space.outline(), all_pegs())
  var rng = random.new(job.number), found = Work(job), arrivals = 0, left_behind = 0
  push(edit found, foremans_survey(house)?.bearings else panic("it has a par"))
  for attempt in 0..1000 {
    // Half of the loads lie along the road, which is how one gets past the roadside untouched.
    grip = point_of(pegs[rng.below(pegs.size)])
    turn = if rng.chance(0.5) { narrowest_placement(house).degrees } else { F64(rng.below(360)) }
    placement = Placement {
      degrees: (turn + F64(rng.below(2) * 180 + rng.below(21) + 530)) % 360.0 - 180.0,
      forward: F64(rng.below(5) - 2),
      right: F64(rng.below(5) - 2),
    }

    load = load_of(house, placement.pose_about(grip))
    hits_nothing = street.any_snag(load) is none
    if not hits_nothing and attempt % 25 != 0 { continue }
    should_arrive = (is_in_white_space(load, white) else continue) and hits_nothing
    if should_arrive { arrivals += 1 } else if hits_nothing { left_behind += 1 }

    bearings = found.saved().bearings
    for pushes in [0, 4, bearings.size - 2, bearings.size] {
      saved = SavedWork {
        ..found.saved(),
        bearings: bearings[..pushes],
        pins: house.corners,
        grip,
        placement,
        stage: :move,
      }

      work = Work.restored(job, saved) else panic("it's refused")
      expect work.trip(street)?.stars.has(:delivered) == should_arrive
      outlook = forecast_for(work, street).outlook
      expect outlook != if should_arrive { Outlook.doomed } else { Outlook.certain }
      if pushes == bearings.size { expect outlook != :risky }
    }
  }

  expect arrivals > 0 and (left_behind > 0 or job.number != 14)
}
