# Notes

## Open questions
Should an offer leave alone a job that's behind mine and "due"? Such a job has probably started since the snapshot, and then the offer can't be had, which the next snapshot will show. For now it counts as still waiting, so an offer may take its machines. Sparing it would make offers later than the forecast for the same request, against rule 6.

The owner has said that these three choices stand for now.
- The spec gives no snapshot format. A snapshot is one JSON file, so that its running jobs, waiting jobs and maintenance always belong together. Something else has to write it from the cluster's scheduler.
- The spec doesn't say where typical run times come from. The snapshot gives one for each job, or leaves it out.
- Does the cluster have partitions, shared machines, job dependencies or changing priorities? The spec names none, so the forecast has none.

## Rules that must always hold
1. The forecast never uses more machines than exist, and never gives one machine to two jobs at once.
2. No job is forecast to run into maintenance, and no machine is counted as a job's during its maintenance.
3. A job behind mine in the queue never makes my forecast start later.
4. Typical run times never affect a time that's shown as coming from requested limits.
5. My job is forecast to start as soon as the jobs ahead of it leave as many machines as it asks for, for as long as it asks.
6. If I'm told that a smaller request would start at some time, the forecast for that request says the same.
7. A snapshot that can't be read never replaces a good one, and I'm told when what I see is out of date.
8. A machine that the snapshot shows in use is never given to a waiting job, or shown as a gap, before the job on it is forecast to end. That's never sooner than a minute after the forecast begins.

## Other rules
- Times are whole minutes, rounded the way that leaves less room. So "now" is the next whole minute, and it stops at the end of the year 9999.
- The forecast starts from the snapshot's time. Gaps and offers start from the current time, so none relies on time that has passed. So where the forecast for a smaller request would be a minute that has passed, the offer is the first room from now on.
- A job's machines needn't be neighbors. It gets those that were busy most recently, and then those that are needed soonest, and isn't moved to others to make room for a later job.
- By typical run times, a job still needs room for its whole limit before it can start, since a scheduler can't know that it will end early. The typical start is usually the earlier one, but needn't be.
- A job with no typical run time, or one above its limit, is supposed to run to its limit. So is a running job that has outlasted its typical time. One that has outlasted its limit keeps its machines for one more minute.
- Maintenance that's under way, which means that it covers the forecast's first minute, doesn't stop a running job. The machine is counted and drawn as in maintenance while that lasts, and then as the job's if that's still running. No waiting job gets it until both are over.
- Maintenance that begins after the first minute, on any of a running job's machines, stops the job and frees its other machines. It does so even on a machine that's in maintenance already, as when one window follows another.
- A job that asks for more machines than exist, or couldn't finish before the year 10000, never starts and holds nobody up.
- A job's reason is whatever leaves one of its machines just as it starts. In a tie, maintenance comes first, then a running job, then a job ahead of it.
- An offer keeps the job's place in the queue, so taking it may change the starts of the jobs behind. A gap is for a new job, at the back.
- A gap isn't listed if an earlier one is at least as wide and as long.
- If the offers don't all fit, the smallest cuts and the earliest start are shown. `s` and `f` take the smallest cut, or halve the request if that kind of cut doesn't help by itself.
- The file is reread every 2 seconds. There's a warning if it can't be used, or if its time is more than 5 minutes from the clock's. If it can't be used at the start, the program exits with 1.
- A snapshot is refused if it has an unknown field, repeats an id, has two running jobs on a machine, has a job that started after it was taken, or has more than 1,000,000 machines.
- A cell of the chart is drawn as free unless at least half of its machines are busy, and then shows the job that has most of them. The selection is always drawn, however small.
