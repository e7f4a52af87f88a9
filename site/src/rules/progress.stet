// What's remembered between visits.
import json { Json }
import ./jobs { JobNumber, landmark_count }

pub data Delivery { job: JobNumber, stars: Size }
Delivery is Json

pub data Progress { current: JobNumber = 1, deliveries: List<Delivery> = [] }
Progress is Json

pub fn Progress.best(self, job: JobNumber) -> Int {
  @deliveries.filter(delivery => delivery.job == job).map(delivery => delivery.stars).max() else 0
}

pub fn Progress.record(edit self, job: JobNumber, stars: Size) {
  if stars > @best(job) { @deliveries.push(Delivery { job, stars }) }
}

// The landmarks are always on offer, and each delivery brings in the job after it.
pub fn Progress.jobs_on_offer(self) -> List<JobNumber> {
  var offered = List<JobNumber>()
  for number in 1..=landmark_count { offered.push(number) }

  for delivery in @deliveries {
    if not offered.has(delivery.job + 1) { offered.push(delivery.job + 1) }
  }

  offered.sorted()
}

test "a worse trip doesn't take stars away, and the last landmark brings in a new job" {
  var progress = Progress {}
  for stars in [2, 3, 1] { progress.record(6, stars) }

  progress.record(7, 0)
  expect progress.best(6) == 3 and progress.best(5) == 0
  expect progress.jobs_on_offer() == [1, 2, 3, 4, 5, 6, 7]
}
