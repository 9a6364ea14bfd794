// A snapshot with its two forecasts, each of which is worked out without the other.
import ./forecast { Basis, Forecast }
import ./snapshot { Snapshot }

pub type Outlook { pub readonly snapshot: Snapshot, by_limits: Forecast, by_typical: Forecast }
  claim identical(@by_limits, Forecast.of(@snapshot, :limits))
  claim identical(@by_typical, Forecast.of(@snapshot, :typical))

pub fn Outlook.of(take snapshot: Snapshot) -> Outlook {
  claim identical(result.snapshot, old snapshot)

  Outlook {
    by_limits: Forecast.of(snapshot, :limits),
    by_typical: Forecast.of(snapshot, :typical),
    snapshot,
  }
}

pub fn Outlook.forecast(self, basis: Basis) -> read Forecast {
  claim identical(result, Forecast.of(@snapshot, basis))

  match basis {
    :limits => @by_limits
    :typical => @by_typical
  }
}
