import ../rules/footprint { Footprint }
import ../rules/grid { Peg }
import ../rules/jobs { JobNumber, job_numbered }
import ./placement { Placement }

test "each house gets down its street lengthways, but not sideways" {
  set_time_limit(2m)
  job = job_numbered(each(1..=12))
  (house, street) = (job.hidden_house(), street_for(job))
  good = narrowest_placement(house)
  sideways = Placement { degrees: good.degrees + 90.0 }
  expect street.crash_of(load_of(house, good.pose_for(house))) is none
  expect street.crash_of(load_of(house, sideways.pose_for(house))) is some(:hit(snag))
    and snag.step > 0
}

test "a house with any job number gets down its street" (number: JobNumber) {
  set_time_limit(2m)
  job = job_numbered(number)
  house = job.hidden_house()
  load = load_of(house, narrowest_placement(house).pose_for(house))
  expect street_for(job).crash_of(load) is none
}

type Landmark = Int where 1 <= it <= 6

// A player who has been promised that the house is inside the string goes by the string alone.
test "a house hits nothing that a drawing round it would miss" (
  extra: [Peg; 2],
  degrees: u8,
  number: Landmark,
) {
  set_time_limit(2m)
  job = job_numbered(number)
  (house, street) = (job.hidden_house(), street_for(job))
  drawing = Footprint.around(house.corners + extra) else panic("the house isn't flat")
  pose = Placement { degrees: F64(degrees) }.pose_for(drawing)
  foreseen = street.snags(load_of(drawing, pose))
  for snag in street.snags(load_of(house, pose)) {
    expect foreseen.any(other => other.obstacle == snag.obstacle and other.step <= snag.step)
  }
}

test "that's so even of a house that just grazes what stands beside the first straight" {
  job = job_numbered(1897)
  (house, whole) = (job.hidden_house(), street_for(job))
  street = Street(whole.route, whole.obstacles[..2].filter(it => not it.kind.is_square))
  drawing = Footprint.around(house.corners + [Peg { x: 3, y: 0 }]) else panic("it isn't flat")
  pose = Placement { forward: -1.0, right: -0.6 }.pose_about(origin)
  expect not street.snags(load_of(house, pose)).is_empty()
  expect not street.snags(load_of(drawing, pose)).is_empty()
}
