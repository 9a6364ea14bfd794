// Counts how many more machines a request needs, as openings begin and end.
import ./minutes { Minute }

data Counted { end: Minute, width: Size }

fn ends_sooner(first: Counted, second: Counted) -> Bool { first.end < second.end }

// A job takes the machines that were busy most recently, so an opening usually ends before those
// that began earlier. Those that do are in `nested`, which is much quicker than the heap.
pub type Shortfall {
  pub readonly wanted: Int,
  pub readonly missing: Int,
  nested: List<Counted>,
  others: Heap<Counted>,
}
  claim @missing + width_until(@nested, 0) + width_until(@others.items(), 0) == @wanted
  claim every j in 0..@nested.size, i in 0..j { @nested[j].end <= @nested[i].end }
  claim is_heap(@others.items(), ends_sooner)

spec fn width_until(openings: [Counted], end: Int) -> Int {
  openings.sum(opening => if end <= opening.end { opening.width } else { 0 })
}

// How many of the machines that are counted stay free until `end`.
pub spec fn Shortfall.lasting(self, end: Int) -> Int {
  opaque

  claim 0 <= result <= @wanted - @missing

  width_until(@nested, end) + width_until(@others.items(), end)
}

pub fn Shortfall.new(wanted: Int) -> Shortfall {
  claim result.wanted == wanted and result.missing == wanted

  Shortfall { wanted, missing: wanted, nested: [], others: Heap() }
}

pub inline fn Shortfall.add(edit self, end: Minute, width: Size) {
  claim @wanted == old @wanted and @missing == old @missing - width
  claim every until: Int {
    @lasting(until) == (old self).lasting(until) + if until <= end { width } else { 0 }
  }

  @missing -= width
  if end <= (@nested.last()?.end else end) {
    @nested.push(Counted { end, width })
  } else {
    @others.push(Counted { end, width }, ends_sooner)
  }
}

// Stops counting the openings that end before this minute.
pub inline fn Shortfall.drop_before(edit self, end: Minute) {
  claim never panics
  claim terminates
  claim @wanted == old @wanted and @missing >= old @missing
  claim @missing + @lasting(end) == @wanted
  claim every until: Int {
    if end <= until { @lasting(until) == (old self).lasting(until) }
  }

  while @nested.last() is some(last) and last.end < end {
    invariant every until: Int {
      if end <= until {
        width_until(@nested, until) == width_until(old @nested, until)
      }
    }

    @missing += last.width
    _ = @nested.pop()
  }

  while @others.peek() is some(first) and first.end < end {
    invariant is_heap(@others.items(), ends_sooner)
    invariant @missing + width_until(@nested, 0) + width_until(@others.items(), 0) == @wanted

    // As in the loop above, nothing that lasts until `end` is dropped.
    invariant every until: Int {
      if end <= until {
        width_until(@others.items(), until) == width_until((old @others).items(), until)
      }
    }

    @missing += first.width
    @others.pop(ends_sooner)
  }
}

test "openings are dropped by their ends, whatever order they came in" {
  var shortfall = Shortfall.new(100)
  for (end, width) in [(30, 1), (10, 2), (20, 4), (40, 8)] { shortfall.add(end, width) }
  for (end, missing) in [(10, 85), (11, 87), (30, 91), (41, 100)] {
    shortfall.drop_before(end)
    expect shortfall.missing == missing
  }
}
