// How much earlier a waiting job could begin if it asked for less, and kept its place in the queue.
import ./booking { Request, Slot, any_covers }
import ./forecast { Forecast }
import ./minutes { Minute }
import ./snapshot { Snapshot }
import ./vacancy { Gap, Vacancy }

// `room` is what the jobs ahead of this one leave, from now on and once it's ready.
pub type Advice { pub readonly room: Vacancy, gaps: List<Gap> }

pub fn Advice.of(snapshot: Snapshot, forecast: Forecast, position: Size, now: Minute) -> Advice {
  claim every machine: Int, minute: Int {
    result.room.is_free(machine, minute)
      == (minute >= max(now, forecast.ready[position].first_minute())
        and (forecast.vacancy.is_free(machine, minute)
          or any_covers(forecast.waiting[position..], machine, minute)))
  }

  room = forecast.room_for(position).since(max(now, forecast.ready[position].first_minute()))
  Advice { gaps: room.gaps(snapshot.machine_count), room }
}

pub type Cut = time | machines

pub data Offer { request: Request, start: Minute }

pub fn Advice.slot_for(self, request: Request) -> Slot? { @room.earliest(request) }

// Returns each earlier start that this kind of cut could bring, with the largest request that gets
// it. The smallest cut comes first, and the earliest start last.
pub fn Advice.offers(self, request: Request, cut: Cut) -> List<Offer> {
  var offers = List<Offer>()
  for gap in @gaps {
    if request.is_within(gap.request) {
      offers.retain(offer => offer.start < gap.start)
      break
    }

    smaller = match cut {
      :time => Request { ..request, limit: min(request.limit, gap.request.limit) }
      :machines => Request { ..request, machines: min(request.machines, gap.request.machines) }
    }

    if not smaller.is_within(gap.request) { continue }
    if offers.last() is some(last) and smaller.is_within(last.request) { continue }

    offers.retain(offer => offer.start < gap.start)
    offers.push(Offer { request: smaller, start: gap.start })
  }

  offers.reversed()
}

// Returns the next request to try. If this kind of cut doesn't help by itself, it's halved, since
// it may yet help together with the other kind.
pub fn Advice.next_cut(self, request: Request, cut: Cut) -> Request {
  if @offers(request, cut).first() is some(offer) { return offer.request }
  match cut {
    :time => Request { ..request, limit: request.limit.ceil_div(2) }
    :machines => Request { ..request, machines: request.machines.ceil_div(2) }
  }
}
