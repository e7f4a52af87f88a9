// What's remembered between visits.
import json { Json }
import ./jobs { JobNumber, job_after, landmark_count }

const most_stars = 3

pub data Delivery { job: JobNumber, stars: Size }
Delivery is Json

pub data Progress { current: JobNumber = 1, deliveries: List<Delivery> = [] }
Progress is Json

// Saved progress may have been edited by hand, so what no trip could have earned is passed over.
fn Delivery.is_possible(self) -> Bool { 1 <= @stars <= most_stars }

pub fn Progress.best(self, job: JobNumber) -> Int {
  claim never panics
  claim 0 <= result <= most_stars
  claim result == 0 or any won in @deliveries { won.job == job and won.stars == result }
  claim every won in @deliveries {
    if won.job == job and won.stars <= most_stars { won.stars <= result }
  }

  wins = @deliveries.filter(delivery => delivery.job == job and delivery.is_possible())
  wins.map(delivery => delivery.stars).max() else 0
}

pub fn Progress.record(edit self, job: JobNumber, stars: Size) {
  require stars <= most_stars
  claim @best(job) == max(old @best(job), stars)
  claim every other: JobNumber { other == job or @best(other) == (old self).best(other) }
  claim @current == old @current

  if stars > @best(job) { @deliveries.push(Delivery { job, stars }) }
}

// The landmarks are always on offer, and each delivery brings in the job after it.
pub fn Progress.jobs_on_offer(self) -> List<JobNumber> {
  claim never panics
  claim every number: JobNumber {
    result.has(number)
      == (number <= landmark_count
        or any won in @deliveries { won.job == number - 1 and 1 <= won.stars <= most_stars })
  }

  // Each is listed once, in order.
  claim every i in 1..result.size { result[i - 1] < result[i] }

  var offered: List<JobNumber> = List.filled_by(landmark_count, i => i + 1)
  for delivery in @deliveries {
    invariant every j in 0..offered.size {
      every i in 0..j { offered[i] != offered[j] }
    }

    next = job_after(delivery.job) else continue
    if delivery.is_possible() and not offered.has(next) { offered.push(next) }
  }

  offered.sorted()
}

test "a worse trip doesn't take stars away, and the last landmark brings in a new job" {
  var progress = Progress {}
  for stars in [2, 3, 1] { progress.record(6, stars) }

  progress.record(7, 0)
  expect progress.best(6) == 3 and progress.best(5) == 0
  expect progress.jobs_on_offer() == [1, 2, 3, 4, 5, 6, 7]
}
