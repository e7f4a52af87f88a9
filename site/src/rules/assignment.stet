// A job and its survey. They're kept together so that they can't be about different houses.
import ./compass { Bearing }
import ./jobs { Job }
import ./survey { Survey }

pub type Assignment { pub readonly job: Job, pub readonly survey: Survey }
  claim @survey.measured_house() == @job.hidden_house()
  claim @survey.allowance == @job.allowance()
  // Whatever is done to it, it's the same job, and the possible outline doesn't grow.
  claim every method {
    @job == old @job
      and (every touch in old @survey.touches { @survey.touches.has(touch) })
      and (every peg in @survey.possible() { (old @survey.possible()).has(peg) })
  }

pub fn Assignment.new(job: Job) -> Assignment {
  claim result.job == job and result.survey.touches.is_empty()

  Assignment { job, survey: Survey(job.hidden_house(), job.allowance()) }
}

// Returns false, and costs nothing, if the touch is refused.
pub fn Assignment.touch_from(edit self, bearing: Bearing) -> Bool {
  claim result == (old @survey.refusal(bearing) is none)
  claim @survey.touches.size == old @survey.touches.size + if result { 1 } else { 0 }

  @survey.touch_from(bearing)
}
