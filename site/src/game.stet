// The job in hand.
import ./rules/compass { Bearing }
import ./rules/jobs { job_numbered }
import ./rules/survey { Survey }

pub var job = job_numbered(1)
pub var survey = Survey(@job.house, @job.allowance())
pub live possible = @survey.possible()
pub live proved = @survey.proved()

pub fn touch_from(bearing: Bearing) -> Bool { @survey.touch_from(bearing) }
