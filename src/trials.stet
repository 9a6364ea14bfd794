// The proof that trying a request agrees with forecasting it. Nothing here is ever run.
part of forecast

// Trying another request for my job gives the start that a new forecast would, unless that has
// passed. It never gives a start that has passed.
pub proof fn trial_agrees_with_forecast(
  asked: Snapshot,
  changed: Snapshot,
  basis: Basis,
  mine: Size,
  now: Minute,
) {
  require identical(changed, Snapshot { ..asked, waiting: changed.waiting })
  require mine < asked.waiting.size and mine < changed.waiting.size
  require identical(asked.waiting[..mine], changed.waiting[..mine])
  require changed.waiting[mine].after == asked.waiting[mine].after
  require changed.waiting[mine].not_before == asked.waiting[mine].not_before
  require changed.waiting[mine].is_held == asked.waiting[mine].is_held

  spec request = changed.waiting[mine].request
  claim if Forecast.of(asked, basis) returns forecast
      and Advice.of(asked, forecast, mine, now) returns advice
      and Forecast.of(changed, basis) returns again {
    agree_from(now, advice.slot_for(request)?.start, again.waiting[mine]?.start)
  }

  if Forecast.of(asked, basis) returns forecast
      and Advice.of(asked, forecast, mine, now) returns advice
      and Forecast.of(changed, basis) returns again {
    same_start(asked, changed, asked.running, changed.running, basis)
    prove identical(forecast.running, again.running)
    both = Comparison {
      first: asked,
      second: changed,
      one: forecast,
      two: again,
      basis,
      kept: range_list(0, mine + 1),
    }

    same_play(both, mine, mine)
    same_readiness(both, mine)
    prove forecast.ready[mine] == again.ready[mine]
    prove identical(forecast.waiting[..mine], again.waiting[..mine])
    ahead = again.ahead_of(changed, mine)
    ready = again.ready[mine]
    prove every machine: Int, minute: Int {
      advice.room.is_free(machine, minute)
        == (minute >= max(now, ready.first_minute()) and ahead.leaves(machine, minute))
    } by {
      left_is_free_or_behind(forecast, asked, mine, machine, minute)
    }

    first_rooms_agree(advice.room, ahead, request, ready, again.waiting[mine], now)
  }
}

spec fn agree_from(now: Minute, tried: Minute?, forecast: Minute?) -> Bool {
  (tried else now) >= now and (tried == forecast or (forecast else now) < now)
}

proof fn left_is_free_or_behind(
  forecast: Forecast,
  snapshot: Snapshot,
  mine: Size,
  machine: Int,
  minute: Int,
) {
  require mine <= forecast.waiting.size
  require forecast.capacity(machine, minute) == Int(is_in_service(snapshot, machine, minute))
  claim forecast.ahead_of(snapshot, mine).leaves(machine, minute)
    == (forecast.vacancy.is_free(machine, minute)
      or any_covers(forecast.waiting[mine..], machine, minute))
}

proof fn first_rooms_agree(
  room: Vacancy,
  ahead: Ahead,
  request: Request,
  ready: Readiness,
  place: Slot?,
  now: Minute,
) {
  require every machine: Int, minute: Int {
    room.is_free(machine, minute)
      == (minute >= max(now, ready.first_minute()) and ahead.leaves(machine, minute))
  }

  require ahead.first_room_is(request, ready, place)
  require if place is some(slot) { size_of(slot.machines) == request.machines }
  claim agree_from(now, room.earliest(request)?.start, place?.start)

  if room.earliest(request) is some(slot) {
    prove every machine: Int {
      if slot.machines.has(machine) { room.is_free(machine, slot.start) }
    }

    prove slot.suits(request) and ahead.leaves_room(slot, request.limit)
  }

  if place is some(slot) and slot.start >= now {
    prove every machine: Int {
      if slot.machines.has(machine) {
        ahead.leaves(machine, min(slot.start + request.limit - 1, end_of_time))
      }
    }

    whole = Slot { ..slot, end: slot.start + request.limit }
    prove whole.suits(request) and room.has_room(whole)
  }
}
