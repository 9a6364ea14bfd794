// The state of the interface, and what the user can do to it.
import zone { Zone }
import ./forecast { Basis, Forecast }
import ./minutes { Minute }
import ./outlook { Outlook }
import ./snapshot { Snapshot }
import ./wording { Calendar }

// `selected` is a position in the queue. `basis` chooses the forecast that's drawn and explained.
pub type App {
  pub readonly outlook: Frozen<Outlook>,
  pub readonly calendar: Calendar,
  pub readonly basis: Basis = :limits,
  pub readonly selected: Size = 0,
}

pub fn App.new(take outlook: Frozen<Outlook>, take zone: Zone) -> App {
  App { calendar: Calendar { zone, now: outlook.snapshot.start }, outlook }
}

pub fn App.snapshot(self) -> read Snapshot { @outlook.snapshot }

pub fn App.forecast(self) -> read Forecast { @outlook.value.forecast(@basis) }

// The cluster's clock may be ahead of ours, so the time is never earlier than the snapshot's.
pub fn App.set_time(edit self, clock: Moment) {
  now = minutes.rounded_up(max(clock, @snapshot().taken))
  @calendar.now = now else panic("the clock is past the year 9999")
}

pub fn App.switch_basis(edit self) {
  @basis = match @basis {
    :limits => :typical
    :typical => :limits
  }
}

pub fn App.select(edit self, position: Size) { @selected = position }
