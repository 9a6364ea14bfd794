// What the screen shows, and what each key does.
import extra/term_ui as ui
import extra/tui { Run, Style }
import ./app { App, GapList }
import ./chart
import ./details
import ./forecast { Basis }
import ./styles
import ./wording

table basis_name(basis: Basis) -> Str {
  :limits  => "requested limits"
  :typical => "typical run times"
}

// The rows that the chart and the queue can't have: the header, the headings, the details and the
// keys.
const other_rows = 11

// This runs again after every key or timer.
pub fn show(edit app: App) {
  ui.with_size((columns, rows) => {
    header(app)
    warnings(app)
    chart.show(edit app, columns, max((rows - other_rows) * 2 / 3, 1))
    if app.gap_list is some(list) { gaps(edit app, list) } else { queue(edit app) }
    ui.separator()
    details.show(app)
    key_help(app)
  })

  if ui.is_pressed(:char('t')) { app.switch_basis() }
  if ui.is_pressed(:char('g')) { app.toggle_gaps() }
  if ui.is_pressed(:char('q')) { ui.quit() }
}

fn key_help(app: App) {
  keys = [
    ("↑↓", "select"),
    ("g", if app.gap_list is none { "gaps" } else { "queue" }),
    ("t", if app.basis is :limits { "typical" } else { "limits" }),
    ("←→+-0", "chart"),
    ("q", "quit"),
  ]
  var runs = List<Run>()
  for (key, meaning) in keys {
    runs.push(Run { text: key, style: styles.bold })
    runs.push(Run { text: " {meaning}  ", style: styles.dim })
  }

  ui.styled_text(runs, wraps: false)
}

fn header(app: App) {
  snapshot = app.snapshot()
  runs: List<Run> = [
    Run { text: snapshot.cluster, style: styles.bold },
    Run { text: "  by " },
    Run { text: basis_name(app.basis), style: Style { ..styles.of_basis(app.basis), bold: true } },
    Run { text: "  {snapshot.running.size} running, {snapshot.waiting.size} waiting" },
  ]
  ui.row(gap: 1, () => {
    ui.styled_text(runs, wraps: false, width: :fill)
    ui.label("as of {app.calendar.time(snapshot.start)}", style: styles.dim)
  })
}

fn warnings(app: App) {
  if app.problem is some(problem) {
    ui.text("Not updated: {problem}", style: Style { color: :red, bold: true })
  }

  if app.is_stale() {
    age = wording.length(app.snapshot_age())
    ui.label("Out of date: this snapshot is {age} old.", style: Style {
      color: :yellow,
      bold: true,
    })
  }
}

fn queue(edit app: App) {
  jobs = app.snapshot().waiting
  if jobs.is_empty() {
    return ui.column(height: :fill, () => ui.label("No jobs are waiting."))
  }

  columns = [
    ui.TableColumn { title: "Job", width: :fixed(8) },
    ui.TableColumn { title: "User", width: :fixed(8) },
    ui.TableColumn { title: "Request", width: :fixed(11) },
    ui.TableColumn { title: "By limits", width: :fixed(12) },
    ui.TableColumn { title: "Typical", width: :fixed(12) },
    ui.TableColumn { title: "Why" },
  ]
  selected = ui.table_list("queue", columns, jobs.size, app.selected, (row, column) => {
    job = jobs[row]
    match column {
      0 => ui.label(job.label.id)
      1 => ui.label(job.label.user)
      2 => ui.label(wording.request(job.request))
      3 => start_cell(app, row, :limits)
      4 => start_cell(app, row, :typical)
      else =>
        ui.label(details.short_reason(app, row), style: cell_style(app.basis, row == app.selected))
    }
  })

  app.select(selected)
}

fn start_cell(app: App, position: Size, basis: Basis) {
  start = app.outlook.value.forecast(basis).waiting[position]?.start
  ui.label(app.calendar.start(start), style: cell_style(basis, position == app.selected))
}

// The selected row is drawn in reverse, which would turn colors into patches.
fn cell_style(basis: Basis, is_selected: Bool) -> Style {
  if is_selected { Style {} } else { styles.of_basis(basis) }
}

fn gaps(edit app: App, list: GapList) {
  columns = [
    ui.TableColumn { title: "Gap opens", width: :fixed(12) },
    ui.TableColumn { title: "Machines", width: :fixed(9) },
    ui.TableColumn { title: "Longest time request" },
  ]
  selected = ui.table_list("gaps", columns, list.gaps.value.size, list.selected, (row, column) => {
    gap = list.gaps.value[row]
    text = match column {
      0 => app.calendar.start(gap.start)
      1 => "{gap.request.machines}"
      else => if gap.is_endless() { "any" } else { wording.length(gap.request.limit) }
    }

    ui.label(text, style: cell_style(app.basis, row == list.selected))
  })

  app.select_gap(selected)
}
