// Proofs of what a forecast doesn't depend on. Nothing here is ever run.
part of forecast

// The jobs behind mine make no difference to when or where it starts, whatever they are.
pub proof fn jobs_behind_make_no_difference(
  first: Snapshot,
  second: Snapshot,
  basis: Basis,
  mine: Size,
) {
  require keeps_jobs(first, second, range_list(0, mine + 1))
  claim if Forecast.of(first, basis) returns one and Forecast.of(second, basis) returns two {
    identical(one.waiting[mine], two.waiting[mine])
  }

  if Forecast.of(first, basis) returns one and Forecast.of(second, basis) returns two {
    same_start(first, second, first.running, second.running, basis)
    both = Comparison { first, second, one, two, basis, kept: range_list(0, mine + 1) }
    same_play(both, mine + 1, mine + 1)
  }
}

// Taking away the jobs that show held makes no difference to when or where any other job starts.
pub proof fn held_jobs_make_no_difference(
  first: Snapshot,
  second: Snapshot,
  basis: Basis,
  kept: [Int],
) {
  require keeps_jobs(first, second, kept)
  claim if Forecast.of(first, basis) returns one
      and Forecast.of(second, basis) returns two
      and every i, ready in one.ready { kept.has(i) == (ready is not :held) } {
    every j, position in kept { identical(one.waiting[position], two.waiting[j]) }
  }

  if Forecast.of(first, basis) returns one
      and Forecast.of(second, basis) returns two
      and kept.last() is some(last)
      and every i, ready in one.ready { kept.has(i) == (ready is not :held) } {
    same_start(first, second, first.running, second.running, basis)
    same_play(Comparison { first, second, one, two, basis, kept }, last + 1, kept.size)
  }
}

// The second snapshot is like the first, but its queue begins with just the jobs at the `kept`
// positions. Its groups may be numbered differently, since that depends on the whole queue.
pub spec fn keeps_jobs(first: Snapshot, second: Snapshot, kept: [Int]) -> Bool {
  identical(second, Snapshot { ..first, running: second.running, waiting: second.waiting })
    and wait_alike(first, second, kept)
    and (every i, job in first.running {
      identical(second.running[i], RunningJob { ..job, groups: second.running[i].groups })
    })
    and every j, position in kept {
      first.waiting[position].request == second.waiting[j].request
        and first.waiting[position].typical == second.waiting[j].typical
    }
}

// The kept jobs are in the same order, are held and deferred alike, and follow the same running
// jobs and the same kept ones.
spec fn wait_alike(first: Snapshot, second: Snapshot, kept: [Int]) -> Bool {
  first.running.size == second.running.size
    and kept.size <= second.waiting.size
    and (every position in kept { 0 <= position < first.waiting.size })
    and (every j, position in kept {
      first.waiting[position].is_held == second.waiting[j].is_held
        and first.waiting[position].not_before == second.waiting[j].not_before
    })
    and (every j, position in kept, i, job in first.running {
      first.waiting[position].follows(job.groups)
        == second.waiting[j].follows(second.running[i].groups)
    })
    and every j, position in kept, i in 0..j {
      kept[i] < position
        and first.waiting[position].follows(first.waiting[kept[i]].groups)
          == second.waiting[j].follows(second.waiting[i].groups)
    }
}

// The typical run times make no difference to any part of the forecast by limits.
pub proof fn typical_times_make_no_difference(first: Snapshot, second: Snapshot) {
  require identical(second, Snapshot { ..first, running: second.running, waiting: second.waiting })
  require first.running.size == second.running.size and first.waiting.size == second.waiting.size
  require every i, job in first.running {
    identical(second.running[i], RunningJob { ..job, typical: second.running[i].typical })
  }

  require every i, job in first.waiting {
    identical(second.waiting[i], WaitingJob { ..job, typical: second.waiting[i].typical })
  }

  claim if Forecast.of(first, :limits) returns one and Forecast.of(second, :limits) returns two {
    identical(one, two)
  }

  if Forecast.of(first, :limits) returns one and Forecast.of(second, :limits) returns two {
    size = first.waiting.size
    same_start(first, second, first.running, second.running, :limits)
    same_play(
      Comparison { first, second, one, two, basis: :limits, kept: range_list(0, size) },
      size,
      size,
    )
  }
}

// It makes no difference to a running job's end, or to which machines are in service, how the
// closures are split into windows.
pub proof fn splitting_makes_no_difference(first: Snapshot, second: Snapshot, basis: Basis) {
  require identical(second, Snapshot { ..first, maintenance: second.maintenance })
  require every machine: Int, minute: Int {
    (any window in first.maintenance { window.slot.covers(machine, minute) })
      == any window in second.maintenance { window.slot.covers(machine, minute) }
  }

  claim if Forecast.of(first, basis) returns one and Forecast.of(second, basis) returns two {
    every index in 0..first.running.size { one.running[index].end == two.running[index].end }
  }

  claim every machine: Int, minute: Int {
    is_in_service(first, machine, minute) == is_in_service(second, machine, minute)
  }

  prove every job in first.running, minute: Int {
    maintenance_begins(first, job, minute) == maintenance_begins(second, job, minute)
  }
}

proof fn same_start(
  first: Snapshot,
  second: Snapshot,
  jobs: [RunningJob],
  others: [RunningJob],
  basis: Basis,
) {
  require identical(second, Snapshot { ..first, running: second.running, waiting: second.waiting })
  require jobs.size == others.size and every i, job in jobs {
    identical(job.machines, others[i].machines)
      and undisturbed_end(job, basis, first.start) == undisturbed_end(others[i], basis, first.start)
  }

  claim identical(started(first, jobs, basis), started(second, others, basis))

  if jobs.size > 0 {
    last = jobs.size - 1
    same_start(first, second, jobs[..last], others[..last], basis)
  }
}

// Two snapshots, and their forecasts. `kept` has the position in the first of each job at the front
// of the second.
spec data Comparison {
  first: Snapshot,
  second: Snapshot,
  one: Forecast,
  two: Forecast,
  basis: Basis,
  kept: List<Int>,
}

spec fn Comparison.is_valid(self) -> Bool {
  @one.is_played_from(@first, @basis)
    and @two.is_played_from(@second, @basis)
    and @first.start == @second.start
    and identical(
      started(@first, @first.running, @basis),
      started(@second, @second.running, @basis),
    )
    and wait_alike(@first, @second, @kept)
    and every position in @kept, i in 0..position {
      @kept.has(i)
        or (@one.ready[i] is :held
          and not @first.waiting[position].follows(@first.waiting[i].groups))
    }
}

// The first `count` of the kept jobs were ready at the same times, and got the same places.
spec fn Comparison.agrees_on(self, count: Int) -> Bool {
  every j in 0..count {
    @kept.get(j) is some(position)
      and @one.ready.get(position) == @two.ready.get(j)
      and identical(@one.waiting.get(position), @two.waiting.get(j))
  }
}

proof fn same_readiness(both: Comparison, mine: Int) {
  require both.is_valid() and 0 <= mine < both.kept.size and both.agrees_on(mine)
  claim both.one.ready[both.kept[mine]] == both.two.ready[mine]
}

proof fn same_step(
  one: Forecast,
  two: Forecast,
  request: Request,
  length: Minutes,
  ready: Readiness,
) {
  require identical(one.vacancy, two.vacancy) and length <= request.limit
  claim if one.with_waiting(request, length, ready) is some(first)
      and two.with_waiting(request, length, ready) is some(second) {
    identical(first.vacancy, second.vacancy)
      and identical(first.waiting.last(), second.waiting.last())
  }
}

// Playing `count` jobs of the first queue is like playing the `kept_count` that the second keeps.
proof fn same_play(both: Comparison, count: Int, kept_count: Int) {
  require both.is_valid()
    and 0 <= count <= both.first.waiting.size
    and 0 <= kept_count <= both.kept.size
  require every j, position in both.kept { (position < count) == (j < kept_count) }
  require count == 0 or any position in both.kept { count <= position + 1 }
  require every j in 0..kept_count {
    both.first.waiting[both.kept[j]].request == both.second.waiting[j].request
      and supposed_length(both.first.waiting[both.kept[j]], both.basis)
        == supposed_length(both.second.waiting[j], both.basis)
  }

  claim both.agrees_on(kept_count)
  claim both.one.as_of(both.first, both.basis, count) is some(one)
    and both.two.as_of(both.second, both.basis, kept_count) is some(two)
    and identical(one.vacancy, two.vacancy)
  decreases count

  later_jobs_change_nothing(both.first, both.basis, both.one, count)
  later_jobs_change_nothing(both.second, both.basis, both.two, kept_count)
  if kept_count > 0 and both.kept[kept_count - 1] == count - 1 {
    same_play(both, count - 1, kept_count - 1)
    same_readiness(both, kept_count - 1)
    job = both.first.waiting[count - 1]
    if both.one.as_of(both.first, both.basis, count - 1) is some(one)
        and both.two.as_of(both.second, both.basis, kept_count - 1) is some(two) {
      length = run_time(both.basis, job.request.limit, job.typical)
      same_step(one, two, job.request, length, both.one.ready[count - 1])
    }
  } else if count > 0 {
    same_play(both, count - 1, kept_count)
  }
}
