import ../rules/jobs { job_numbered }
import ./placement { Placement }

test "each house gets down its street lengthways, but not sideways" {
  set_time_limit(2m)
  job = job_numbered(each(1..=12))
  street = street_for(job)
  good = narrowest_placement(job.house)
  sideways = Placement { degrees: good.degrees + 90.0 }
  expect street.snags(load_of(job.house, good.pose_for(job.house))).is_empty()
  expect street.snags(load_of(job.house, sideways.pose_for(job.house))).first() is some(snag)
    and snag.step > 0
}
