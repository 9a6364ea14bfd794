// Why a running job may not end when the forecast says.
import ./forecast { Forecast }
import ./minutes { Minutes }
import ./snapshot { Snapshot }

pub type Doubt =
  | overdue(Minutes)  // It's this far past its limit.
  | stopped(Size)     // It would go on, but for the maintenance at this position.

pub fn doubt_about(snapshot: Snapshot, forecast: Forecast, index: Size) -> Doubt? {
  if forecast.running[index].stopped_by is some(window) { return :stopped(window) }
  :overdue(try snapshot.running[index].overdue_by(snapshot.start))
}
