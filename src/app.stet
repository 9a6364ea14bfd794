// The state of the interface, and what the user can do to it.
import zone { Zone }
import ./forecast { Basis, Forecast }
import ./minutes { Minute }
import ./outlook { Outlook }
import ./snapshot { Snapshot }
import ./source { News }
import ./viewport { Viewport }
import ./wording { Calendar }

// A snapshot that's older than this many minutes is pointed out.
const stale_age = 5

// Left to itself, the chart shows no more than this, unless the selection is further off.
const usual_horizon = 24 * 60

// `selected` is a position in the queue. `basis` chooses the forecast that's drawn and explained.
// `problem` is why the file couldn't be used when it was last read.
pub type App {
  pub readonly outlook: Frozen<Outlook>,
  pub readonly calendar: Calendar,
  pub readonly basis: Basis = :limits,
  pub readonly selected: Size = 0,
  pub readonly problem: Text? = none,
  pub viewport: Viewport? = none,  // With none, the chart fits itself to the selection.
}

pub fn App.new(take outlook: Frozen<Outlook>, take zone: Zone) -> App {
  App { calendar: Calendar { zone, now: outlook.snapshot.start }, outlook }
}

pub fn App.snapshot(self) -> read Snapshot { @outlook.snapshot }

pub fn App.forecast(self) -> read Forecast { @outlook.value.forecast(@basis) }

// The cluster's clock may be ahead of ours, so the time is never earlier than the snapshot's.
pub fn App.set_time(edit self, clock: Moment) {
  now = minutes.rounded_up(max(clock, @snapshot().taken))
  @calendar.now = now else panic("the clock is past the year 9999")
}

pub fn App.snapshot_age(self) -> Int { @calendar.now - @snapshot().start }

pub fn App.is_stale(self) -> Bool { @snapshot_age() > stale_age }

pub fn App.receive(edit self, take news: News) {
  // A bad file never replaces a good snapshot, and never goes unmentioned.
  claim if old news is :problem(_) { identical(@outlook, old @outlook) and @problem is not none }

  match take news {
    :problem(message) => @problem = message
    :outlook(outlook) => @replace_outlook(outlook)
  }
}

// The selection follows its job as the queue moves up.
fn App.replace_outlook(edit self, take outlook: Frozen<Outlook>) {
  id = @snapshot().waiting.get(@selected)?.label.id
  queue = outlook.snapshot.waiting
  @selected =
    queue.find_where(job => job.label.id == id) else min(@selected, max(queue.size - 1, 0))
  @calendar.now = max(@calendar.now, outlook.snapshot.start)
  @problem = none
  @outlook = outlook
}

pub fn App.switch_basis(edit self) {
  @basis = match @basis {
    :limits => :typical
    :typical => :limits
  }
}

pub fn App.select(edit self, position: Size) { @selected = position }

// Returns how many minutes ahead the chart should reach. It's the same for both forecasts, so that
// they can be compared.
pub fn App.horizon(self) -> Int {
  var last_end = @calendar.now + 60, selected_start = @calendar.now
  for basis in Basis.all {
    forecast = @outlook.value.forecast(basis)
    for slot in forecast.running { last_end = max(last_end, slot.end) }
    for place in forecast.waiting {
      if place is some(slot) { last_end = max(last_end, slot.end) }
    }

    if forecast.waiting.get(@selected) is some(some(slot)) {
      selected_start = max(selected_start, slot.start)
    }
  }

  max(min(last_end - @calendar.now, usual_horizon), (selected_start - @calendar.now) * 8 / 7)
}
