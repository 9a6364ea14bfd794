// When a waiting job could start, if there were room for it.
import ./minutes { Minute, end_of_time }
import ./snapshot { WaitingJob }

pub type Readiness = at(Minute) | held

// There's no room for any request from the end of time on.
pub fn Readiness.first_minute(self) -> Minute {
  match self {
    :at(minute) => minute
    :held => end_of_time
  }
}

// `start` is the forecast's first minute.
pub fn of(job: WaitingJob, start: Minute) -> Readiness {
  if job.is_held { :held } else { :at(max(start, job.not_before)) }
}
