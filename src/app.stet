// The state of the interface, and what the user can do to it.
import unicode
import zone { Zone }
import ./advice { Advice, Cut }
import ./booking { Request, Slot }
import ./forecast { Basis, Forecast }
import ./minutes { Minute }
import ./outlook { Outlook }
import ./slips { Causes }
import ./snapshot { Snapshot }
import ./source { News }
import ./vacancy { Gap }
import ./viewport { Viewport }
import ./wording { Calendar }

// A snapshot that's older than this many minutes is pointed out.
const stale_age = 5

// Left to itself, the chart shows no more than this, unless the selection is further off.
const usual_horizon = 24 * 60

// The chart reaches past the selection's start, so that at least one part in this many is left to
// show the selection itself.
const horizon_parts = 8

// The gaps that a new job could use, at the back of the queue. `slot` is the selected one's.
pub data GapList { gaps: Frozen<List<Gap>>, selected: Size, slot: Slot? }

// A smaller request that the user is trying for the selected job, and where it would go.
pub data Trial { request: Request, slot: Slot? }

pub data Search { text: Text = "", is_open: Bool = false, has_failed: Bool = false }

// `selected` is a position in the queue. `basis` chooses the forecast that's drawn and explained.
// `problem` is why the file couldn't be used when it was last read.
pub type App {
  pub readonly outlook: Frozen<Outlook>,
  pub readonly calendar: Calendar,
  pub readonly basis: Basis = :limits,
  pub readonly selected: Size = 0,
  pub readonly problem: Text? = none,
  pub readonly clock_lag: Duration = 0s,        // How far our clock is behind the snapshot's time.
  pub readonly advice: Frozen<Advice>? = none,  // There's none if asking for less couldn't help.
  pub readonly trial: Trial? = none,
  pub readonly gap_list: GapList? = none,  // This is shown in place of the queue.
  pub search: Search = Search {},
  pub viewport: Viewport? = none,  // With none, the chart fits itself to the selection.
}
  // Only news changes the snapshot or the problem.
  claim every method except [receive, replace_outlook] {
    identical(@outlook, old @outlook) and @problem == old @problem
  }
  // The advice, the trial and the gaps never outlast the snapshot, basis, selection or minute that
  // they were worked out for.
  claim every method {
    if old is_current_advice(@advice, @trial, @outlook, @basis, @selected, @calendar.now) {
      is_current_advice(@advice, @trial, @outlook, @basis, @selected, @calendar.now)
    }
  }
  claim every method {
    if old are_current_gaps(@gap_list, @outlook, @basis, @calendar.now) {
      are_current_gaps(@gap_list, @outlook, @basis, @calendar.now)
    }
  }

spec fn is_current_advice(
  advice: Frozen<Advice>?,
  trial: Trial?,
  outlook: Frozen<Outlook>,
  basis: Basis,
  selected: Size,
  now: Minute,
) -> Bool {
  shown = advice else return trial is none
  identical(shown.value, Advice.of(outlook.snapshot, outlook.value.forecast(basis), selected, now))
    and if trial is some(tried) {
      identical(tried.slot, shown.value.slot_for(tried.request))
    } else {
      true
    }
}

spec fn are_current_gaps(
  list: GapList?,
  outlook: Frozen<Outlook>,
  basis: Basis,
  now: Minute,
) -> Bool {
  shown = list else return true
  vacancy = outlook.value.forecast(basis).vacancy.since(now)
  identical(shown.gaps.value, vacancy.gaps(outlook.snapshot.machine_count))
}

spec fn App.is_up_to_date(self) -> Bool {
  is_current_advice(@advice, @trial, @outlook, @basis, @selected, @calendar.now)
    and are_current_gaps(@gap_list, @outlook, @basis, @calendar.now)
}

pub fn App.new(take outlook: Frozen<Outlook>, take zone: Zone) -> App {
  claim result.is_up_to_date()

  var app = App { calendar: Calendar { zone, now: outlook.snapshot.start }, outlook }
  app.refresh()
  app
}

pub fn App.snapshot(self) -> read Snapshot { @outlook.snapshot }

pub fn App.forecast(self) -> read Forecast {
  claim identical(result, Forecast.of(@snapshot(), @basis))

  @outlook.value.forecast(@basis)
}

pub fn App.causes(self) -> read Causes {
  claim identical(result, Causes.of(@snapshot(), @forecast()))

  @outlook.value.causes(@basis)
}

// The cluster's clock may be ahead of ours, so the time is never earlier than the snapshot's. A
// replay can reach the end of time, and its clock then stops.
pub fn App.set_time(edit self, clock: Moment) {
  @clock_lag = max(@snapshot().taken - clock, 0s)
  now = minutes.rounded_up(max(clock, @snapshot().taken)) else panic("no snapshot is before 1970")
  if now == @calendar.now { return }
  @calendar.now = now
  @refresh()
}

pub fn App.snapshot_age(self) -> Int { @calendar.now - @snapshot().start }

pub fn App.is_stale(self) -> Bool { @snapshot_age() > stale_age }

// A snapshot that's dated in the future would otherwise look fresh, however old it got.
pub fn App.is_postdated(self) -> Bool { @clock_lag > 1m * stale_age }

pub fn App.age_warnings(self) -> List<Text> {
  var warnings = List<Text>()
  if @is_stale() {
    warnings.push("Out of date: this snapshot is {wording.length(@snapshot_age())} old.")
  }

  if @is_postdated() {
    lag = wording.length(@clock_lag.seconds() / 60)
    warnings.push("This snapshot is dated {lag} ahead of this computer's clock.")
  }

  warnings
}

pub fn App.receive(edit self, take news: News) {
  // A bad file never replaces a good snapshot, and never goes unmentioned.
  claim if old news is :problem(_) { identical(@outlook, old @outlook) and @problem is not none }
  claim if old news is :outlook(good) { identical(@outlook, good) and @problem is none }

  match take news {
    :problem(message) => @problem = message
    :outlook(outlook) => @replace_outlook(outlook)
  }
}

// The selection follows its job as the queue moves up.
fn App.replace_outlook(edit self, take outlook: Frozen<Outlook>) {
  id = @snapshot().waiting.get(@selected)?.label.id
  asked = @snapshot().waiting.get(@selected)?.request
  queue = outlook.snapshot.waiting
  @selected =
    queue.find_where(job => job.label.id == id) else min(@selected, max(queue.size - 1, 0))
  if queue.get(@selected)?.label.id != id or queue.get(@selected)?.request != asked {
    @trial = none
  }

  @calendar.now = max(@calendar.now, outlook.snapshot.start)
  @problem = none
  @outlook = outlook
  @refresh()
}

pub fn App.switch_basis(edit self) {
  @basis = match @basis {
    :limits => :typical
    :typical => :limits
  }

  @refresh()
}

pub fn App.select(edit self, position: Size) {
  if position == @selected { return }
  @selected = position
  @trial = none
  @refresh()
}

// Selects the job whose whole id is the search's text, or else the next one that has that text.
pub fn App.find(edit self) {
  queue = @snapshot().waiting
  position = queue.find_where(job => job.label.id == @search.text)
    else queue.find_where(job => job.label.id == @search.text.trim())
    else return @find_next()
  @search = Search { text: @search.text }
  @select(position)
}

// Selects the next job whose id, user or name has the search's text, going around at the end. The
// search stays open if there's none.
pub fn App.find_next(edit self) {
  queue = @snapshot().waiting
  text = unicode.lower(@search.text.trim())
  for step in 1..=queue.size {
    position = (@selected + step) % queue.size
    label = queue[position].label
    if unicode.lower("{label.id}\n{label.user}\n{label.name}").contains(text) {
      @search = Search { text: @search.text }
      return @select(position)
    }
  }

  @search = Search { text: @search.text, is_open: true, has_failed: true }
}

// Returns the request that's being tried, or else the selected job's own.
pub fn App.request(self) -> Request { @trial?.request else @snapshot().waiting[@selected].request }

// Returns when the request that's being tried would start, or else the selected job.
pub fn App.start(self) -> Minute? {
  if @trial is some(trial) { trial.slot?.start } else { @forecast().waiting[@selected]?.start }
}

pub fn App.try_cut(edit self, cut: Cut) {
  advice = @advice else return
  if @start() == @calendar.now { return }
  request = advice.value.next_cut(@request(), cut)
  if request != @request() {
    @trial = Trial { request, slot: advice.value.slot_for(request) }
  }
}

pub fn App.end_trial(edit self) { @trial = none }

pub fn App.toggle_gaps(edit self) {
  @gap_list = if @gap_list is none { @gaps_now(0) } else { none }
}

pub fn App.select_gap(edit self, position: Size) {
  if @gap_list is some(list) and list.selected != position {
    @gap_list = @with_selection(list.gaps, position)
  }
}

// Works out again what depends on the snapshot, the basis or the time.
fn App.refresh(edit self) {
  claim @is_up_to_date()

  if @gap_list is some(list) { @gap_list = @gaps_now(list.selected) }
  if @forecast().waiting.get(@selected) is some(place)
      and @forecast().ready[@selected] is :at(_)
      and not (place is some(slot) and slot.start <= @calendar.now) {
    advice = Advice.of(@snapshot(), @forecast(), @selected, @calendar.now)
    if edit @trial is some(trial) { trial.slot = advice.slot_for(trial.request) }
    @advice = Frozen.of(advice)
  } else {
    (@advice, @trial) = (none, none)
  }
}

fn App.gaps_now(self, selected: Size) -> GapList {
  gaps = @forecast().vacancy.since(@calendar.now).gaps(@snapshot().machine_count)
  @with_selection(Frozen.of(gaps), min(selected, max(gaps.size - 1, 0)))
}

fn App.with_selection(self, take gaps: Frozen<List<Gap>>, selected: Size) -> GapList {
  gap = gaps.value.get(selected) else return GapList { gaps, selected, slot: none }
  slot = @forecast().vacancy.since(@calendar.now).earliest(gap.request)
  GapList { gaps, selected, slot }
}

// Returns how many minutes ahead the chart should reach. It's the same for both forecasts, so that
// they can be compared.
pub fn App.horizon(self) -> Int {
  var last_end = @calendar.now + 60, selected_start = @calendar.now
  for basis in Basis.all {
    forecast = @outlook.value.forecast(basis)
    for stay in forecast.running { last_end = max(last_end, stay.end) }
    for place in forecast.waiting {
      if place is some(slot) { last_end = max(last_end, slot.end) }
    }

    if forecast.waiting.get(@selected) is some(some(slot)) {
      selected_start = max(selected_start, slot.start)
    }
  }

  if @gap_list is some(list) { selected_start = list.slot?.start else @calendar.now }
  past_selection = (selected_start - @calendar.now) * horizon_parts / (horizon_parts - 1)
  max(min(last_end - @calendar.now, usual_horizon), past_selection)
}
