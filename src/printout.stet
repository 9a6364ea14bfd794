// One user's rows of the queue, and the warnings about them, as lines for a script to read.
import system { no_limit }
import ./app { App }
import ./forecast { Basis }
import ./phrases
import ./reasons { Reasons }
import ./wording

// Returns a line for each of this user's waiting jobs, in the queue's order.
pub fn lines(app: App, user: Str) -> List<Text> {
  queue = app.snapshot().waiting
  by_limits = app.outlook.value.forecast(:limits)
  by_typical = app.outlook.value.forecast(:typical)
  var reasons = Reasons.of(app.snapshot(), by_limits)
  var printed = List<Text>()
  for position in positions_of(app, user) {
    fields = [
      queue[position].label.id,
      wording.request(queue[position].request),
      phrases.start_text(app.calendar, by_limits, position),
      phrases.start_text(app.calendar, by_typical, position),
      phrases.reason_text(edit reasons, position, columns: no_limit),
    ]

    // A reason can name a job, so the first field isn't the only one that could hold a tab.
    printed.push(fields.map(field => wording.printable(field)).join("\t"))
  }

  printed
}

// Returns what the screen would warn of: first the snapshot's age, and then each of this user's
// jobs whose start may slip.
pub fn warnings(app: App, user: Str) -> List<Text> {
  positions = positions_of(app, user)
  by_limits = slip_warnings(app, positions, :limits)
  by_typical = slip_warnings(app, positions, :typical)
  var printed = app.age_warnings()
  for index, position in positions {
    warning = by_limits[index] else by_typical[index] else continue
    printed.push(wording.printable("{app.snapshot().waiting[position].label.id}: {warning}"))
  }

  printed
}

fn slip_warnings(app: App, positions: [Size], basis: Basis) -> List<Text?> {
  forecast = app.outlook.value.forecast(basis)
  start = if basis is :typical { "typical start" } else { "start" }
  var reasons = Reasons.of(app.snapshot(), forecast)
  positions.map(position => {
    slip = try app.outlook.value.causes(basis).slip_at(edit reasons, position)
    phrases.slip_warning(app.snapshot(), slip, start, no_limit)
  })
}

fn positions_of(app: App, user: Str) -> List<Size> {
  var positions = List<Size>()
  for position, job in app.snapshot().waiting {
    if job.label.user == user { positions.push(position) }
  }

  positions
}
