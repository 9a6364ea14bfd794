// What both the screen and `--print` say of a waiting job: its start, its reason and its warning.
import ./doubts { doubt_about }
import ./forecast { Forecast }
import ./reasons { Reasons }
import ./slips { Slip }
import ./snapshot { Label, Snapshot }
import ./wording { Calendar }

pub fn start_text(calendar: Calendar, forecast: Forecast, position: Size) -> Text {
  if forecast.ready[position] is :held { return "held" }
  calendar.start(forecast.waiting[position]?.start)
}

// A few words, for the job's row in the queue. A long id makes way for a doubt about its job.
pub fn reason_text(edit reasons: Reasons, position: Size, columns: Size) -> Text {
  snapshot = reasons.snapshot
  match reasons.at(position) {
    :ready => if reasons.jobs_passed(position) > 0 { "fits a gap" } else { "machines are free" }
    :held => "held"
    :after_running(index) => after(snapshot.running[index].label, columns)
    :after(index) => after(snapshot.waiting[index].label, columns)
    :deferred(_) => "deferred"
    :too_large => "too many machines"
    :endless_maintenance(_) => "endless maintenance"
    :out_of_time => "too far off"
    :maintenance(_) => "maintenance"
    :running(index) => {
      label = snapshot.running[index].label
      doubt = doubt_about(snapshot, reasons.forecast, index) else return "{label.id} is running"
      words = match doubt {
        :overdue(_) => " is overdue"
        :stopped(_) => " will be stopped"
      }

      id_beside(words, label, columns) + words
    }
    :ahead(index) => "behind {snapshot.waiting[index].label.id}"
  }
}

fn after(label: Label, columns: Size) -> Text { "after " + id_beside("after ", label, columns) }

// However narrow the column is, an id keeps a "…" and three columns, for its number in an array.
const least_id_columns = 4

fn id_beside(words: Str, label: Label, columns: Size) -> Text {
  wording.id(label.id, max(columns - words.size, least_id_columns))
}

// `start` says which start it's about. The running job's id has to fit the columns.
pub fn slip_warning(snapshot: Snapshot, slip: Slip, start: Str, columns: Size) -> Text {
  id = wording.id(snapshot.running[slip.cause].label.id, columns)
  doubt = match slip.doubt {
    :overdue(past) => "is {wording.length(past)} past its limit"
    :stopped(window) =>
      "will be stopped by {wording.maintenance(snapshot.maintenance[window].name)}"
  }

  "The {start} may slip: {id} {doubt}."
}
