// The gaps that a new request could slip into.
part of vacancy

// The largest request that could begin at `start`.
pub data Gap { start: Minute, request: Request }

pub fn Gap.is_endless(self) -> Bool { @start + @request.limit == end_of_time }

// Returns the gaps in order of their starts, and the widest first among those that start together.
// It leaves out any whose request would also fit an earlier one.
pub fn Vacancy.gaps(self, machine_count: Size) -> List<Gap> {
  var gaps = List<Gap>()
  var longest = List.filled(machine_count + 1, 0)  // So far, for each number of machines.
  var widths = SortedMap<Minute, Int>.new()  // Of the openings that have begun, by their ends.
  openings =
    @openings.iter().map((_, opening) => (opening.slot.start, opening.slot.end, opening.width))
  for together in openings.chunks_by(opening => opening.0) {
    start = together[0].0
    for (_, end, width) in together { widths.get_or_insert(end, 0) += width }

    // Going from the latest end to the soonest, each request is wider and shorter than the last.
    first = gaps.size
    var machines = 0
    for (end, width) in widths.iter().greater_than(start).descending().pairs() {
      machines += width
      limit = end - start
      if limit <= longest[machines] { continue }
      gaps.push(Gap { start, request: Request { machines, limit } })
      for edit other in reverse longest[..machines + 1] {
        if other >= limit { break }
        other = limit
      }
    }

    gaps[first..].reverse()
  }

  gaps
}
