// A snapshot with its two forecasts, each of which is worked out without the other.
import ./forecast { Basis, Forecast }
import ./slips { Causes }
import ./snapshot { Snapshot }

// Finding why starts may slip goes through the machines of every job that's in doubt. So it's done
// once, here, and not in the view, which runs several times for each key and each tick.
pub type Outlook {
  pub readonly snapshot: Snapshot,
  by_limits: Forecast,
  by_typical: Forecast,
  causes_by_limits: Causes,
  causes_by_typical: Causes,
}
  claim identical(@by_limits, Forecast.of(@snapshot, :limits))
  claim identical(@by_typical, Forecast.of(@snapshot, :typical))
  claim identical(@causes_by_limits, Causes.of(@snapshot, @by_limits))
  claim identical(@causes_by_typical, Causes.of(@snapshot, @by_typical))

pub fn Outlook.of(take snapshot: Snapshot) -> Outlook {
  claim identical(result.snapshot, old snapshot)

  by_limits = Forecast.of(snapshot, :limits)
  by_typical = Forecast.of(snapshot, :typical)
  Outlook {
    causes_by_limits: Causes.of(snapshot, by_limits),
    causes_by_typical: Causes.of(snapshot, by_typical),
    by_limits,
    by_typical,
    snapshot,
  }
}

pub fn Outlook.forecast(self, basis: Basis) -> read Forecast {
  claim identical(result, Forecast.of(@snapshot, basis))

  match basis {
    :limits => @by_limits
    :typical => @by_typical
  }
}

pub fn Outlook.causes(self, basis: Basis) -> read Causes {
  claim identical(result, Causes.of(@snapshot, Forecast.of(@snapshot, basis)))

  match basis {
    :limits => @causes_by_limits
    :typical => @causes_by_typical
  }
}
