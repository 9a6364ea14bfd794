// What the screen shows, and what each key does.
import extra/term_ui as ui
import extra/tui { Run, Style }
import ./app { App, GapList, Search }
import ./chart
import ./details
import ./forecast { Basis }
import ./phrases
import ./reasons { Reasons }
import ./styles
import ./wording

table basis_name(basis: Basis) -> Str {
  :limits  => "requested limits"
  :typical => "typical run times"
}

// The header, the chart's times and legend, the queue's headings, the separator and the keys.
const fixed_rows = 6

// This runs again after every key or timer.
pub fn show(edit app: App) {
  ui.with_size((columns, rows) => {
    offer_rows = (rows / 10).clamp(2, 5)
    header(app)
    warning_rows = warnings(app, columns)
    shared_rows = rows - fixed_rows - warning_rows - details.fixed_rows - offer_rows
    chart.show(edit app, columns, max(shared_rows * 2 / 3, 1))
    if app.gap_list is some(list) {
      gaps_page(edit app, list)
    } else {
      queue_page(edit app, columns, offer_rows)
    }

    key_help(app)
  })

  if ui.is_pressed(:char('t')) { app.switch_basis() }
  if ui.is_pressed(:char('g')) { app.toggle_gaps() }
  if ui.is_pressed(:char('q')) { ui.quit() }
  if app.search.is_open { search_dialog(edit app) }
}

fn queue_page(edit app: App, width: Size, offer_rows: Size) {
  outlook = copy app.outlook  // The reasons borrow from this, while keys change the app.
  var reasons = Reasons.of(outlook.snapshot, outlook.value.forecast(app.basis))
  queue(edit app, edit reasons, width)
  ui.separator()
  details.show_job(app, edit reasons, offer_rows)
}

fn gaps_page(edit app: App, list: GapList) {
  gaps(edit app, list)
  ui.separator()
  details.show_gap(app)
}

fn search_dialog(edit app: App) {
  ui.dialog("search", "Find a job by its id, user or name", () => {
    if ui.text_input("text", edit app.search.text) { app.find() }
    if ui.has_changed("typed", app.search.text) { app.search.has_failed = false }
    if app.search.has_failed {
      ui.label("No waiting job matches.", style: styles.caution)
    } else {
      ui.label("Enter finds it, and then n finds the next.", style: styles.dim)
    }

    if ui.is_pressed(:escape) { app.search.is_open = false }
  })
}

fn key_help(app: App) {
  page_keys: List<(Str, Str)> = if app.gap_list is none {
    [("/", "find"), ("s f", "try less"), ("g", "gaps")]
  } else {
    [("g", "queue")]
  }

  other_basis = if app.basis is :limits { "typical" } else { "limits" }
  keys = [("↑↓", "select")] + page_keys + [("t", other_basis), ("←→+-0", "chart"), ("q", "quit")]
  var runs = List<Run>()
  for (key, meaning) in keys {
    runs.push(Run { text: key, style: styles.bold })
    runs.push(Run { text: " {meaning}  ", style: styles.dim })
  }

  ui.styled_text(runs, wraps: false)
}

fn header(app: App) {
  snapshot = app.snapshot()
  overdue = snapshot.running.count(job => job.overdue_by(snapshot.start) is not none)
  note = if overdue > 0 { " ({overdue} overdue)" } else { "" }
  runs: List<Run> = [
    Run { text: snapshot.cluster, style: styles.bold },
    Run { text: "  by " },
    Run { text: basis_name(app.basis), style: Style { ..styles.of_basis(app.basis), bold: true } },
    Run { text: "  {snapshot.running.size} running{note}, {snapshot.waiting.size} waiting" },
  ]
  ui.row(gap: 1, () => {
    ui.styled_text(runs, wraps: false, width: :fill)
    ui.label("as of {app.calendar.time(snapshot.start)}", style: styles.dim)
  })
}

const max_problem_rows = 3

// Returns how many rows they take.
fn warnings(app: App, width: Size) -> Int {
  var rows = 0
  if app.problem is some(problem) {
    run = Run { text: "Not updated: {problem}", style: Style { color: :red, bold: true } }
    height = min(tui.wrap([run], width).size, max_problem_rows)
    ui.column(height: :fixed(height), () => ui.styled_text([run]))
    rows += height
  }

  for warning in app.age_warnings() {
    ui.label(warning, style: styles.caution)
    rows += 1
  }

  rows
}

const wide_screen = 110

table QueueColumn | title: Str  | narrow: ui.Length | wide: ui.Length {
  id              | "Job"       | :fixed(8)         | :fixed(12)
  user            | "User"      | :fixed(8)         | :fixed(12)
  job_name        | "Name"      | :fixed(0)         | :fixed(16)
  request         | "Request"   | :fixed(12)        | :fixed(16)
  by_limits       | "By limits" | :fixed(12)        | :fixed(12)
  by_typical      | "Typical"   | :fixed(12)        | :fixed(12)
  reason          | "Why"       | :fill             | :fill
}

fn queue(edit app: App, edit reasons: Reasons, width: Size) {
  jobs = app.snapshot().waiting
  if jobs.is_empty() {
    return ui.column(height: :fill, () => ui.label("No jobs are waiting."))
  }

  is_wide = width >= wide_screen
  shown = QueueColumn.all.filter(column => is_wide or column is not :job_name)
  columns = shown.map(column => ui.TableColumn {
    title: column.title,
    width: if is_wide { column.wide } else { column.narrow },
  })

  selected = ui.table_list("queue", columns, jobs.size, app.selected, (row, column) => {
    job = jobs[row]
    match shown[column] {
      :id => ui.with_size(height: :fixed(1), (room, _) => ui.label(wording.id(job.label.id, room)))
      :user => ui.label(job.label.user)
      :job_name => ui.label(job.label.name)
      :request => ui.label(wording.request(job.request))
      :by_limits => start_cell(app, row, :limits)
      :by_typical => start_cell(app, row, :typical)
      :reason => ui.with_size(height: :fixed(1), (room, _) => {
        style = cell_style(app.basis, row == app.selected)
        ui.label(phrases.reason_text(edit reasons, row, room), style: style)
      })
    }
  })

  app.select(selected)
  if ui.is_pressed(:char('s')) { app.try_cut(:time) }
  if ui.is_pressed(:char('f')) { app.try_cut(:machines) }
  if ui.is_pressed(:char('u')) { app.end_trial() }
  if ui.is_pressed(:char('/')) { app.search = Search { is_open: true } }
  if ui.is_pressed(:char('n')) { app.find_next() }
}

fn start_cell(app: App, position: Size, basis: Basis) {
  start = phrases.start_text(app.calendar, app.outlook.value.forecast(basis), position)
  ui.label(start, style: cell_style(basis, position == app.selected))
}

// The selected row is drawn in reverse, which would turn colors into patches.
fn cell_style(basis: Basis, is_selected: Bool) -> Style {
  if is_selected { Style {} } else { styles.of_basis(basis) }
}

fn gaps(edit app: App, list: GapList) {
  columns = [
    ui.TableColumn { title: "Gap opens", width: :fixed(12) },
    ui.TableColumn { title: "Machines", width: :fixed(9) },
    ui.TableColumn { title: "Longest time request" },
  ]
  selected = ui.table_list("gaps", columns, list.gaps.value.size, list.selected, (row, column) => {
    gap = list.gaps.value[row]
    text = match column {
      0 => app.calendar.start(gap.start)
      1 => "{gap.request.machines}"
      else => if gap.is_endless() { "any" } else { wording.length(gap.request.limit) }
    }

    ui.label(text, style: cell_style(app.basis, row == list.selected))
  })

  app.select_gap(selected)
}
