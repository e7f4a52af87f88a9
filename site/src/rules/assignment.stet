// A job and its survey. They're kept together so that they can't be about different houses.
import ./compass { Bearing, cost_of }
import ./jobs { Job }
import ./survey { Survey, has_no_repeats }

pub type Assignment { pub readonly job: Job, pub readonly survey: Survey }
  claim @survey.measured_house() == @job.hidden_house()
  claim @survey.allowance == @job.allowance()
  // Whatever is done to it, it's the same job, and the possible outline doesn't grow.
  claim every method {
    @job == old @job
      and (every touch in old @survey.touches { @survey.touches.has(touch) })
      and (every peg in @survey.possible() { (old @survey.possible()).has(peg) })
  }

pub fn Assignment.new(job: Job) -> Assignment {
  claim result.job == job and result.survey.touches.is_empty()

  Assignment { job, survey: Survey(job.hidden_house(), job.allowance()) }
}

// Returns false, and costs nothing, if the touch is refused.
pub fn Assignment.touch_from(edit self, bearing: Bearing) -> Bool {
  claim result == (old @survey.refusal(bearing) is none)
  claim @survey.touches.size == old @survey.touches.size + if result { 1 } else { 0 }

  @survey.touch_from(bearing)
}

// Makes these touches again, in order. Returns none if any is refused.
pub fn Assignment.replayed(job: Job, bearings: [Bearing]) -> Assignment? {
  claim (result is not none)
    == (has_no_repeats(bearings) and bearings.sum(cost_of) <= job.allowance())
  claim if result is some(again) { again.job == job and again.survey.bearings == bearings }

  var assignment = Assignment(job)
  for i, bearing in bearings {
    invariant assignment.job == job and assignment.survey.bearings == bearings[..i]

    if not assignment.touch_from(bearing) { return none }
  }

  assignment
}
