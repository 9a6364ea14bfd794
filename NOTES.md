# Notes

## Open questions
- The spec gives no snapshot format. A snapshot is one JSON file, so that its running jobs, waiting jobs and maintenance always belong together. Something else has to write it from the cluster's scheduler.
- The spec doesn't say where typical run times come from. The snapshot gives one for each job, or leaves it out.
- What if a job that's already running has a limit that reaches into maintenance on its machines? The forecast stops it when the maintenance begins, and says so. The other choice would be to delay the maintenance.

## Rules that must always hold
1. The forecast never uses more machines than exist, and never gives one machine to two jobs at once.
2. No job is forecast to run into maintenance.
3. A job behind mine in the queue never makes my forecast start later.
4. Typical run times never affect a time that's shown as coming from requested limits.
5. My job is forecast to start as soon as the machines that it asks for are free for as long as it asks.
6. If I'm told that a smaller request would start at some time, the forecast for that request says the same.
7. A snapshot that can't be read never replaces a good one, and I'm told when what I see is out of date.
