// How a trip turns out. The drawing decides how the house is loaded, but the real house is what
// travels.
import ../geometry/point { Point }
import ../geometry/pose { Pose }
import ../rules/footprint { Footprint }
import ../rules/jobs { Job }
import ../rules/survey { Survey }
import ./placement { Placement, load_of }
import ./street { Snag, Street }

pub table Star | goal: Str {
  delivered    | "Delivered in one piece"
  exact        | "Every corner proved and drawn"
  thrifty      | "Measured within par"
}

// Once a crash has shown the house, the measuring can earn nothing more.
pub data Attempt { survey: Survey, drawing: Footprint, placement: Placement, has_seen_house: Bool }

pub data Trip { pose: Pose, house: List<Point>, crash: Snag?, stars: List<Star> }

pub fn make_trip(job: Job, street: Street, attempt: Attempt) -> Trip {
  pose = attempt.placement.pose_for(attempt.drawing)
  house = load_of(job.house, pose)
  crash = street.snags(house).first()
  stars = Star.all.filter(star => crash is none and is_earned(star, job, attempt))
  Trip { pose, house, crash, stars }
}

fn is_earned(star: Star, job: Job, attempt: Attempt) -> Bool {
  if attempt.has_seen_house { return star == :delivered }
  match star {
    :delivered => true
    :exact => job.house.has_same_corners(attempt.drawing.corners)
      and job.house.has_same_corners(attempt.survey.proved())
    :thrifty => attempt.survey.spent <= job.par
  }
}
