// One user's rows of the queue, as lines for a script to read.
import system { no_limit }
import ./app { App }
import ./details
import ./reasons
import ./wording

// Returns a line for each of this user's waiting jobs, in the queue's order.
pub fn lines(app: App, user: Str) -> List<Text> {
  require app.basis is :limits

  queue = app.snapshot().waiting
  var positions = List<Size>()
  for position, job in queue {
    if job.label.user == user { positions.push(position) }
  }

  var printed = List<Text>()
  for index, reason in reasons.reasons_at(app.snapshot(), app.forecast(), positions) {
    position = positions[index]
    fields = [
      queue[position].label.id,
      wording.request(queue[position].request),
      details.start_text(app, position, :limits),
      details.start_text(app, position, :typical),
      details.reason_text(app, position, reason, columns: no_limit),
    ]

    // A reason can name a job, so the first field isn't the only one that could hold a tab.
    printed.push(fields.map(field => wording.printable(field)).join("\t"))
  }

  printed
}
