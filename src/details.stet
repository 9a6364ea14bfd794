// The part of the screen that explains the selected job or gap.
import extra/term_ui as ui
import extra/tui { Run }
import ./advice { Cut, Offer }
import ./app { App, Trial }
import ./booking { Request }
import ./minutes { Minute }
import ./phrases
import ./reasons { Reason, Reasons }
import ./snapshot { Label, WaitingJob }
import ./styles
import ./wording

// The rows that a job's details take, apart from its offers.
pub const fixed_rows = 4

pub fn show_gap(app: App) {
  list = app.gap_list else return
  gap = list.gaps.value.get(list.selected) else return
  machines = gap.request.machines.with_noun("machine", "machines")
  length = if gap.is_endless() {
    "any length of time"
  } else {
    "up to {wording.length(gap.request.limit)}"
  }

  when = if gap.start == app.calendar.now { "now" } else { "by {app.calendar.time(gap.start)}" }
  ui.column(height: :fixed(2), () => {
    ui.text(
      "A new job that asks for up to {machines} for {length} would start {when}, and delay none that's waiting."
    )
  })
}

pub fn show_job(app: App, edit reasons: Reasons, offer_rows: Size) {
  job = app.snapshot().waiting.get(app.selected) else return
  ui.styled_text(title(app, job), wraps: false)
  ui.column(height: :fixed(2), () => {
    if app.trial is some(trial) {
      ui.text(trial_result(app, trial), style: styles.bold)
    } else {
      ui.text(explanation(app, edit reasons))
    }
  })

  ui.row(height: :fixed(offer_rows + 1), gap: 1, () => {
    if app.advice is some(advice) and app.start() != app.calendar.now {
      for cut in Cut.all {
        ui.column(
          width: :fill,
          () => show_offers(app, advice.value.offers(app.request(), cut), cut, offer_rows),
        )
      }
    }
  })
}

table cut_heading(cut: Cut) -> Str {
  :time     => "With a shorter time (s)"
  :machines => "With fewer machines (f)"
}

// If they don't all fit, this shows the smallest cuts and the earliest start.
fn show_offers(app: App, offers: [Offer], cut: Cut, rows: Size) {
  ui.label(cut_heading(cut), style: styles.bold)
  if offers.is_empty() { ui.label("no earlier by that alone", style: styles.dim) }
  for index, offer in offers {
    if index >= rows - 1 and index != offers.size - 1 { continue }
    amount = match cut {
      :time => wording.length(offer.request.limit)
      :machines => "{offer.request.machines}"
    }

    // A long line loses its end, so the warning comes early.
    runs: List<Run> = [
      Run { text: amount, style: styles.of_basis(app.basis) },
      Run {
        text: if cut is :time and is_risky(app, offer.request) { " (risky)" } else { "" },
        style: styles.caution,
      },
      Run { text: " → {gain(app, offer.start)}", style: styles.of_basis(app.basis) },
    ]
    ui.styled_text(runs, wraps: false)
  }
}

// Words a start, and how it compares with the job's own.
fn gain(app: App, start: Minute?) -> Text {
  when = app.calendar.start(start)
  (some(minute), some(own)) = (start, app.forecast().waiting[app.selected]?.start) else return when
  if minute < own { "{when}, {wording.length(own - minute)} earlier" } else { "{when}, no earlier" }
}

// A job is stopped at its limit, so starting sooner is no use if that's too short for it.
fn is_risky(app: App, request: Request) -> Bool {
  app.snapshot().waiting[app.selected].typical is some(typical) and request.limit < typical
}

fn trial_result(app: App, trial: Trial) -> Text {
  risk = if is_risky(app, trial.request) {
    " That's less time than it typically needs."
  } else {
    ""
  }

  slip = if app.causes().may_slip(app.selected) { " Its own start may slip." } else { "" }
  "Trying {wording.request(trial.request)}. Start: {gain(app, trial.slot?.start)}.{risk}{slip} Press u to undo."
}

fn title(app: App, job: WaitingJob) -> List<Run> {
  start = app.forecast().waiting[app.selected]?.start
  wait = if start is some(minute) and minute > app.calendar.now {
    ", in {wording.length(minute - app.calendar.now)}"
  } else {
    ""
  }

  typical = if job.typical is some(length) {
    "typically runs {wording.length(length)}"
  } else {
    "no typical run time"
  }

  [
    Run { text: "{job.label.id} {job.label.name}".trim(), style: styles.bold },
    Run {
      text: "  start: {phrases.start_text(app.calendar, app.forecast(), app.selected)}{wait}",
      style: styles.of_basis(app.basis),
    },
    Run { text: "  ({typical})", style: styles.dim },
  ]
}

// The id in a warning takes at most half a row of 80 columns, so that the two rows have room to say
// what's wrong with that job.
const warning_id_columns = 40

fn explanation(app: App, edit reasons: Reasons) -> Text {
  snapshot = app.snapshot()
  reason = reasons.at(app.selected)
  head = reasons.head_of_chain(app.selected)
  var text = "It "
  if app.forecast().ready[app.selected] is :at(ready)
      and ready > snapshot.start
      and app.forecast().waiting[app.selected]?.start != ready {
    text.add("is ready at {app.calendar.time(ready)}, but ")
  }

  text.add(predicate(app, reason))
  if reason is :ahead(next) | :after(next) {
    if head.position != next {
      text.add(", in a chain led by {job_name(snapshot.waiting[head.position].label)}")
    }

    text.add(", which {predicate(app, head.reason)}")
  }

  passed = reasons.jobs_passed(app.selected)
  if passed > 0 {
    text.add(". It passes {passed.with_noun("job", "jobs")} and delays none")
  }

  // A long explanation loses its end, so the warning comes first.
  slip = app.causes().slip_at(edit reasons, app.selected) else return "{text}."
  "{phrases.slip_warning(snapshot, slip, "start", warning_id_columns)} {text}."
}

fn predicate(app: App, reason: Reason) -> Text {
  snapshot = app.snapshot()
  match reason {
    :ready => "can start at once"
    :held => "is held"
    :after_running(index) => "comes after running job {job_name(snapshot.running[index].label)}"
    :after(index) => "comes after {job_name(snapshot.waiting[index].label)}"
    :deferred(until) => "is deferred until {app.calendar.time(until)}"
    :too_large => "asks for more machines than the {snapshot.machine_count} that exist"
    :endless_maintenance(left) => {
      machines = left.with_noun("machine is", "machines are")
      "needs more machines than endless maintenance leaves: {machines} left"
    }
    :out_of_time => "couldn't finish before the year 10000"
    :maintenance(index) => {
      window = snapshot.maintenance[index]
      name = wording.maintenance(window.name)
      if window.slot.start <= snapshot.start {
        "waits for {name} to end"
      } else {
        "can't fit in before {name}"
      }
    }
    :running(index) => "waits for running job {job_name(snapshot.running[index].label)} to end"
    :ahead(index) => "is behind {job_name(snapshot.waiting[index].label)}"
  }
}

fn job_name(label: Label) -> Text {
  if label.user.is_empty() { label.id } else { "{label.id} ({label.user})" }
}
