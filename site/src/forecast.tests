// The forecast's promises, on real streets, as a job is measured.
import random
import ./geometry/point { Point, point_of }
import ./rules/compass { Bearing, notches }
import ./rules/grid { Peg, pegs_at }
import ./rules/jobs { job_numbered }
import ./street/forecast { Forecast, Outlook }
import ./street/obstacle { Obstacle }
import ./street/placement { Placement, grip_on, load_of, narrowest_placement }
import ./street/planner { street_for }
import ./street/street { Street }
import ./work { Work }

const shed_job = job_numbered(1)
const lane = street_for(shed_job)

fn forecast_for(work: Work, street: Street) -> Forecast {
  work.forecast(street) else panic("the crane has no grip")
}

fn push(edit work: Work, bearings: [Bearing]) {
  work.go_to(:measure)
  for bearing in bearings { _ = work.touch_from(bearing) }
}

fn place(edit work: Work, placement: Placement) {
  work.go_to(:load)
  work.set_placement(placement)
}

test "one flag is enough to be sure of a crash" {
  var work = Work(shed_job)
  expect work.forecast(lane) is none
  work.go_to(:load)
  push(edit work, [0, 270])
  expect forecast_for(work, lane).outlook == :risky
  push(edit work, [315])
  expect work.assignment.survey.proved() == pegs_at([(-2, -3)])
  expect forecast_for(work, lane).outlook == :doomed
  place(edit work, Placement { degrees: -90.0 })
  expect forecast_for(work, lane).outlook == :risky
}

test "so is the line between two flags that would each get through" {
  var work = Work(shed_job)
  work.go_to(:load)
  push(edit work, [314])

  // The flags at (-2, -3) and (-2, 4) pass on either side of a lamppost in the middle of the road.
  lamp = Obstacle { kind: :lamp, pose: lane.route[40] }
  road = Street { route: lane.route[..60], obstacles: [lamp] }
  expect forecast_for(work, road).outlook == :risky
  push(edit work, [224])
  expect work.assignment.survey.proved() == pegs_at([(-2, -3), (-2, 4)])
  expect forecast_for(work, road).outlook == :doomed
}

test "Certain arrives and stays Certain, and Sure to crash crashes, however a job is measured" {
  set_time_limit(2m)
  job = job_numbered(each(1, 2, 3, 4, 5, 6, 7, 8, 60))
  (house, street) = (job.hidden_house(), street_for(job))
  var rng = random.new(job.number), seen = Set<Outlook>()
  for attempt in 0..12 {
    // Each load is somewhere near a good one, and the first is just that.
    var work = Work(job)
    work.go_to(:draw)
    for corner in house.corners { work.toggle_pin(corner) }
    good = narrowest_placement(house)
    stray = Point(rng.float() - 0.5, rng.float() - 0.5).times(F64(attempt) / 4.0)
    degrees = (good.degrees + F64(rng.below(3 * attempt + 1))).clamp(-180.0, 180.0)
    place(edit work, Placement { ..good.shifted(stray), degrees })
    has_arrived = street.snags(load_of(house, work.placement.pose_for(house))).is_empty()

    var before = Outlook.risky
    for _ in 0..job.allowance() {
      push(edit work, [notches[rng.below(32)].bearing])
      now = forecast_for(work, street)
      expect now.outlook != if has_arrived { Outlook.doomed } else { Outlook.certain }
      expect before == :risky or now.outlook == before
      expect now.marked.is_empty() == (now.outlook == :certain)
      seen.add(now.outlook)
      before = now.outlook
    }
  }

  expect seen.size == 3
}
