import ./clusters { Generated }
import ./forecast { Basis }

test "going forward through the queue finds the doubtful job that going back from each job does" (
  generated: Generated,
  basis: Basis,
) {
  snapshot = generated.snapshot()
  forecast = Forecast.of(snapshot, basis)
  var reasons = Reasons.of(snapshot, forecast)
  queue = List.filled_by(snapshot.waiting.size, position => Size(position))
  expect doubtful_causes_at(edit reasons, queue) == queue.map(position => {
    doubtful_job_named(snapshot, forecast, reasons.head_of_chain(position).reason)
      else doubtful_cause(snapshot, forecast, position)
  })
}
