// The state of the interface, and what the user can do to it.
import zone { Zone }
import ./forecast { Basis, Forecast }
import ./minutes { Minute }
import ./outlook { Outlook }
import ./snapshot { Snapshot }
import ./source { News }
import ./vacancy { Gap, Slot }
import ./viewport { Viewport }
import ./wording { Calendar }

// A snapshot that's older than this many minutes is pointed out.
const stale_age = 5

// Left to itself, the chart shows no more than this, unless the selection is further off.
const usual_horizon = 24 * 60

// The gaps that a new job could use, at the back of the queue. `slot` is the selected one's.
pub data GapList { gaps: Frozen<List<Gap>>, selected: Size, slot: Slot? }

// `selected` is a position in the queue. `basis` chooses the forecast that's drawn and explained.
// `problem` is why the file couldn't be used when it was last read.
pub type App {
  pub readonly outlook: Frozen<Outlook>,
  pub readonly calendar: Calendar,
  pub readonly basis: Basis = :limits,
  pub readonly selected: Size = 0,
  pub readonly problem: Text? = none,
  pub readonly gap_list: GapList? = none,  // This is shown in place of the queue.
  pub viewport: Viewport? = none,          // With none, the chart fits itself to the selection.
}

pub fn App.new(take outlook: Frozen<Outlook>, take zone: Zone) -> App {
  App { calendar: Calendar { zone, now: outlook.snapshot.start }, outlook }
}

pub fn App.snapshot(self) -> read Snapshot { @outlook.snapshot }

pub fn App.forecast(self) -> read Forecast { @outlook.value.forecast(@basis) }

// The cluster's clock may be ahead of ours, so the time is never earlier than the snapshot's.
pub fn App.set_time(edit self, clock: Moment) {
  now = minutes.rounded_up(max(clock, @snapshot().taken))
    else panic("the clock is past the year 9999")
  if now == @calendar.now { return }
  @calendar.now = now
  @refresh()
}

pub fn App.snapshot_age(self) -> Int { @calendar.now - @snapshot().start }

pub fn App.is_stale(self) -> Bool { @snapshot_age() > stale_age }

pub fn App.receive(edit self, take news: News) {
  // A bad file never replaces a good snapshot, and never goes unmentioned.
  claim if old news is :problem(_) { identical(@outlook, old @outlook) and @problem is not none }

  match take news {
    :problem(message) => @problem = message
    :outlook(outlook) => @replace_outlook(outlook)
  }
}

// The selection follows its job as the queue moves up.
fn App.replace_outlook(edit self, take outlook: Frozen<Outlook>) {
  id = @snapshot().waiting.get(@selected)?.label.id
  queue = outlook.snapshot.waiting
  @selected =
    queue.find_where(job => job.label.id == id) else min(@selected, max(queue.size - 1, 0))
  @calendar.now = max(@calendar.now, outlook.snapshot.start)
  @problem = none
  @outlook = outlook
  @refresh()
}

pub fn App.switch_basis(edit self) {
  @basis = match @basis {
    :limits => :typical
    :typical => :limits
  }

  @refresh()
}

pub fn App.select(edit self, position: Size) { @selected = position }

pub fn App.toggle_gaps(edit self) {
  @gap_list = if @gap_list is none { @gaps_now(0) } else { none }
}

pub fn App.select_gap(edit self, position: Size) {
  if @gap_list is some(list) and list.selected != position {
    @gap_list = @with_selection(list.gaps, position)
  }
}

// Works out again what depends on the snapshot, the basis or the time.
fn App.refresh(edit self) {
  if @gap_list is some(list) { @gap_list = @gaps_now(list.selected) }
}

fn App.gaps_now(self, selected: Size) -> GapList {
  gaps = @forecast().vacancy.since(@calendar.now).gaps(@snapshot().machine_count)
  @with_selection(Frozen.of(gaps), min(selected, max(gaps.size - 1, 0)))
}

fn App.with_selection(self, take gaps: Frozen<List<Gap>>, selected: Size) -> GapList {
  gap = gaps.value.get(selected) else return GapList { gaps, selected, slot: none }
  slot = @forecast().vacancy.since(@calendar.now).earliest(gap.request)
  GapList { gaps, selected, slot }
}

// Returns how many minutes ahead the chart should reach. It's the same for both forecasts, so that
// they can be compared.
pub fn App.horizon(self) -> Int {
  var last_end = @calendar.now + 60, selected_start = @calendar.now
  for basis in Basis.all {
    forecast = @outlook.value.forecast(basis)
    for slot in forecast.running { last_end = max(last_end, slot.end) }
    for place in forecast.waiting {
      if place is some(slot) { last_end = max(last_end, slot.end) }
    }

    if forecast.waiting.get(@selected) is some(some(slot)) {
      selected_start = max(selected_start, slot.start)
    }
  }

  if @gap_list is some(list) { selected_start = list.slot?.start else @calendar.now }
  max(min(last_end - @calendar.now, usual_horizon), (selected_start - @calendar.now) * 8 / 7)
}
