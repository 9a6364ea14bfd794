# Notes

## Open questions
- Is a job whose id is `7_*`, and that's after `7_*`, naming its own whole id? I took it that an entry that ends in `*` never stands for the job that has it, so that snapshot is accepted.

The owner has settled these five.
- Any entry of `after` that ends in `*` stands for the other jobs whose ids begin with the rest of it, so `7*` covers both 7_1 and 70_1. A `*` anywhere else is just a character.
- The warning that a start may slip is only for a wait that goes back to the doubtful job. It isn't given to a job that needs that job's machines, or follows it, but is waiting for something later. Nor is it given for an offer or a gap.
- A job that waits for an extended repair is explained by the closure's last window, so until that begins it reads "can't fit in before" that window.
- An offer may take the machines of a "due" job behind mine. Only a new snapshot can say that it started.
- The queue lengths and times in README.md are enough.

The owner has said that these three choices stand for now.
- The spec gives no snapshot format. A snapshot is one JSON file, so that its running jobs, waiting jobs and maintenance always belong together. Something else has to write it from the cluster's scheduler.
- The spec doesn't say where typical run times come from. The snapshot gives one for each job, or leaves it out.
- Does the cluster have partitions, shared machines or changing priorities? The spec names none, so the forecast has none.

## Rules that must always hold
"Ahead" and "behind" mean the queue's order, in which a job goes behind the waiting jobs that it follows. A job is ready at the latest of the forecast's first minute, its `not_before`, and the ends of the jobs that it follows, on the same basis.

1. The forecast never uses more machines than exist, and never gives one machine to two jobs at once.
2. No job is forecast to run into maintenance, and no machine is counted as a job's during its maintenance.
3. A job behind mine in the queue never makes my forecast start later.
4. Typical run times never affect a time that's shown as coming from requested limits.
5. Once my job is ready, it's forecast to start as soon as the jobs ahead of it leave as many machines as it asks for, for as long as it asks.
6. If I'm told that a smaller request would start at some time, the forecast for that request says the same.
7. A snapshot that can't be read never replaces a good one, and I'm told when what I see is out of date, whether it's on the screen or printed.
8. A machine that the snapshot shows in use is never given to a waiting job, or shown as a gap, before the job on it is forecast to end. That's never sooner than a minute after the forecast begins.
9. Splitting a closure into windows that touch or overlap never changes when a running job ends, or which machines are in service.
10. If the running job at the head of my wait is overdue, or will be stopped, I'm told that my start may slip, whether it's on the screen or printed. On a screen of at least 80 by 24, long names never push that out of sight.
11. No start that's forecast, offered or tried is before the job is ready.
12. The jobs that show "held" make no difference to any other job's start.
13. A snapshot with no `after`, `not_before` or `held` gives the answers that it did before those fields existed, as fast.
14. A line that `--print` gives has the same starts and reason as the screen would for that job, from the same snapshot at the same moment.
15. With `--print`, standard output has one line of five fields for each of that user's waiting jobs, in the queue's order, and nothing else, whatever the ids contain. If the snapshot can't be used, it has nothing.
16. How a closure is divided among windows, by machine or by time, never changes which cells of the chart show maintenance.
17. A snapshot that was accepted before keeps its starts, reasons, offers and gaps. Those depend on which machines each job gets, so a change for speed has to choose the same ones.

## Other rules
- Times are whole minutes, rounded the way that leaves less room. So "now" is the next whole minute. Time stops at the last minute of the year 9999, and any later time counts as that one, so maintenance that ends then never ends.
- The forecast starts from the snapshot's time. Gaps and offers start from the current time, so none relies on time that has passed. So where the forecast for a smaller request would be a minute that has passed, the offer is the first room from now on.
- The queue is made by taking, again and again, the first listed job that follows no waiting job still to be taken. If jobs follow each other in a circle, or one names its own whole id, the snapshot is refused, with the word "circle" and the id of a job in the circle. That goes for held jobs too.
- A held job shows "held" for both starts, and so does any job that follows it, directly or in a chain. Otherwise, a job that follows one that never starts shows "never". None of these takes machines or has offers, and `s` and `f` do nothing for it.
- A job's machines needn't be neighbors. It gets those that were busy most recently, then those that are needed soonest, and then the lowest numbers, and isn't moved to others to make room for a later job.
- By typical run times, a job still needs room for its whole limit before it can start, since a scheduler can't know that it will end early. The typical start is usually the earlier one, but needn't be.
- A job with no typical run time, or one above its limit, is supposed to run to its limit. So is a running job that has outlasted its typical time. One that has outlasted its limit keeps its machines for one more minute.
- Maintenance that's under way, which means that it covers the forecast's first minute, doesn't stop a running job. The machine is counted and drawn as in maintenance while that lasts, and then as the job's if that's still running. No waiting job gets it until both are over.
- Windows that touch or overlap on a machine, in whole minutes, are one closure. A running job is stopped only when one of its machines goes from open to closed after the first minute, and that frees its other machines.
- A job that asks for more machines than exist, or couldn't finish before the year 10000, never starts and holds up only those that follow it. Unless a reason below comes first, one that gets no start reads "too many machines" if it asks for more than exist, or else "endless maintenance" if it asks for more than maintenance that never ends leaves, or else "too far off".
- These reasons come before all others, in this order.
  1. A held job reads "held".
  2. A job that's left without a start by one that it follows reads "after a". Of those that it follows directly, it names the first in the queue that shows "held", or else the first that shows "never".
  3. A job that starts just as one that it follows ends reads "after a". In a tie, a running job that's overdue or will be stopped comes first, then another running job, then the first in the queue.
  4. A job that starts at its `not_before`, if that's after the first minute, reads "deferred".
- If a job is ready after the first minute, and then starts later or never, its explanation says when it's ready. An explanation follows a chain back through "after" and "behind", and says what's at its head.
- The reason of a job that has to wait once it's ready is whatever leaves one of its machines just as it starts. In a tie, maintenance comes first, then a running job that's overdue or will be stopped, then another running job, then a job ahead of it.
- The maintenance that's named as stopping a job is the first listed of those that close one of its open machines at that minute.
- The warning that a start may slip follows every cause in a tie, so it can name a running job that the reason doesn't. A cause is a job that ends just as mine starts, and either leaves it a machine or is one that it follows, so a deferred job can have one too. While a smaller request is being tried, it's about the job's own start.
- An offer or a try keeps the job's `after`, its `not_before` and its place in the queue, so taking it may change the starts of the jobs behind. A gap is for a new job with neither, at the back.
- A gap isn't listed if an earlier one is at least as wide and as long.
- If the offers don't all fit, the smallest cuts and the earliest start are shown. `s` and `f` take the smallest cut, or halve the request if that kind of cut doesn't help by itself. On a screen of 60 columns or more, an offer's line may lose its end, but never its "(risky)".
- If the search's text is a waiting job's whole id, letter for letter, Enter selects that job, even if it's selected already. Spaces around the text are ignored, unless an id has them. `n` takes the next job that contains the text, ignoring case.
- An id that's too long for the Job column loses its start. So does that of a job that's overdue or will be stopped, in the Why column and in the warning, and the id in "after a".
- The file is reread every 2 seconds. There's a warning if it can't be used, or if its time is more than 5 minutes from the clock's. If it can't be used at the start, the program exits with 1.
- On a screen of at least 60 by 20, warnings never hide the queue. A bad file's warning takes at most three rows, and quotes just the start of the length, or of the item in a list of machines, that's wrong.
- A snapshot is refused if it has an unknown field, repeats an id, has two running jobs on a machine, has a job that started after it was taken, has a time before 1970 (even as a `not_before`), or has more than 1,000,000 machines.
- A cell of the chart is drawn as free unless at least half of its machines are busy. Otherwise it shows maintenance if at least as many of them are closed as have jobs, and else the job that has most of them. Windows that have the same name are drawn as one, and a cell is labeled by the one that closes most of its machines.
- The selection is drawn over the chart, however small it is, just when it has a minute within the chart's times. The chart goes up to a week for each column to reach it, so at 80 columns it has to be moved to see a start that's more than about 17 months off.
- `--print` shortens nothing, and gives `?` for a control character in any id, including one in a reason, where the table may draw a tab as spaces. With `--replay`, it prints for the very moment when the snapshot was taken.
- A job with no `user` has an empty one, so `--print ""` gives those jobs.
- `--print` writes its warnings before its lines. A warning names the same doubtful job as the screen does.
