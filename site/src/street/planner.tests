import ../rules/jobs { job_numbered }
import ./placement { Placement }

test "each house gets down its street lengthways, but not sideways" {
  set_time_limit(2m)
  job = job_numbered(each(1..=12))
  (house, street) = (job.hidden_house(), street_for(job))
  good = narrowest_placement(house)
  sideways = Placement { degrees: good.degrees + 90.0 }
  expect street.snags(load_of(house, good.pose_for(house))).is_empty()
  expect street.snags(load_of(house, sideways.pose_for(house))).first() is some(snag)
    and snag.step > 0
}
