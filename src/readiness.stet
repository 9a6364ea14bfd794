// When a waiting job could start, if there were room for it.
import ./minutes { Minute, end_of_time }
import ./pipelines { Group }
import ./snapshot { WaitingJob }

pub type Readiness =
  | at(Minute)
  | stranded  // It follows a job that never starts.
  | held      // It's held, or follows one that is, directly or in a chain.

// There's no room for any request from the end of time on.
pub fn Readiness.first_minute(self) -> Minute {
  if self is :at(minute) { minute } else { end_of_time }
}

// Of all that a job waits for, what has the highest rank decides.
pub fn Readiness.rank(self) -> Int {
  match self {
    :at(minute) => minute
    :stranded => end_of_time + 1
    :held => end_of_time + 2
  }
}

fn later(first: Readiness, second: Readiness) -> Readiness {
  if first.rank() >= second.rank() { first } else { second }
}

// When a job that follows each group would be ready, going by the jobs that have been placed.
pub type GroupEnds { ends: Map<Group, Readiness> }

pub fn GroupEnds.new() -> GroupEnds { GroupEnds { ends: Map() } }

// A group that has no jobs counts as finished.
pub fn GroupEnds.of(self, group: Group) -> Readiness { @ends.get(group) else :at(0) }

pub fn GroupEnds.add(edit self, groups: [Group], end: Readiness) {
  claim every group: Group {
    @of(group)
      == if groups.has(group) { later((old self).of(group), end) } else { (old self).of(group) }
  }

  for group in groups { @ends[group] = later(@of(group), end) }
}

// `start` is the forecast's first minute.
pub fn GroupEnds.readiness_of(self, job: WaitingJob, start: Minute) -> Readiness {
  claim @is_latest(result, by_itself(job, start), job.after)

  var ready = by_itself(job, start)
  for group in job.after { ready = later(ready, @of(group)) }
  ready
}

fn by_itself(job: WaitingJob, start: Minute) -> Readiness {
  if job.is_held { :held } else { :at(max(start, job.not_before)) }
}

spec fn GroupEnds.is_latest(self, ready: Readiness, own: Readiness, groups: [Group]) -> Bool {
  (ready == own or any group in groups { ready == @of(group) })
    and own.rank() <= ready.rank()
    and every group in groups { @of(group).rank() <= ready.rank() }
}
