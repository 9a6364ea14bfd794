# Notes

## Open questions
There are none.

## Rules that must always hold
"Ahead" and "behind" mean the queue's order, in which a job goes behind the waiting jobs that it follows. A job is ready at the latest of the forecast's first minute, its `not_before`, and the ends of the jobs that it follows, on the same basis.

1. The forecast never uses more machines than exist, and never gives one machine to two jobs at once. A machine that the snapshot shows in use isn't given away, or shown as a gap, before the job on it is forecast to end. That's never sooner than a minute after the forecast begins.
2. No job is forecast to run into maintenance, and no machine is counted as a job's during its maintenance.
3. A job behind mine never makes my forecast start later, and the jobs that show "held" make no difference to any other job's start.
4. Typical run times never affect a time that's shown as coming from requested limits.
5. No start that's forecast, offered or tried is before the job is ready. From then on, my job is forecast to start as soon as the jobs ahead of it leave as many machines as it asks for, for as long as it asks.
6. If I'm told that a smaller request would start at some time, the forecast for that request says the same.
7. A snapshot that can't be read never replaces a good one, and I'm told when what I see is out of date, whether it's on the screen or printed.
8. How a closure is divided among windows, by machine or by time, never changes when a running job ends, which machines are in service, or which cells of the chart show maintenance.
9. If the running job at the head of my wait is overdue, or will be stopped, I'm told that my start may slip, whether it's on the screen or printed. On a screen of at least 80 by 24, long names never push that out of sight.
10. With `--print`, standard output has one line of five fields for each of that user's waiting jobs, in the queue's order, and nothing else, whatever the ids contain. Each has the same starts and reason as the screen would, from the same snapshot at the same moment. If the snapshot can't be used, there are no lines.
11. However many running jobs are overdue or will be stopped, and however wide the jobs are, the warning that a start may slip makes no key noticeably slower, and the screen no busier when it's left alone.

## Other rules

### The snapshot
- A snapshot is refused if it has an unknown field, repeats an id, has two running jobs on a machine, or has a time before 1970, even as a `not_before`.
- The file is reread every 2 seconds. There's a warning if it can't be used, or if its time is more than 5 minutes from the clock's. If it can't be used at the start, the program exits with 1.
- In `after`, a `*` that isn't at the end is just a character. A job whose id is `7_*` may be after `7_*`.
- The queue is made by taking, again and again, the first listed job that follows no waiting job still to be taken. The refusal of a circle, even one of held jobs, has the word "circle" and the id of a job in it.

### The forecast
- Times are whole minutes, rounded the way that leaves less room, before windows are joined into closures. So "now" is the next whole minute. Time stops at the last minute of the year 9999, and any later time counts as that one, so maintenance that ends then never ends.
- A job's machines needn't be neighbors. It gets those that were busy most recently, then those that are needed soonest, and then the lowest numbers.
- A job that gets no start takes no machines, and holds up only those that follow it.
- When maintenance stops a job, that frees its other machines. When maintenance that's under way ends, the machine goes back to its job, if that's still running.

### Reasons and warnings
- These reasons come before all others, in this order.
  1. A held job reads "held".
  2. A job that's left without a start by one that it follows reads "after a". Of those that it follows directly, it names the first in the queue that shows "held", or else the first that shows "never".
  3. A job that starts just as one that it follows ends reads "after a". In a tie, a running job that's overdue or will be stopped comes first, then another running job, then the first in the queue.
  4. A job that starts at its `not_before`, if that's after the first minute, reads "deferred".
- Any other job that gets no start reads "too many machines" if it asks for more than exist, or else "endless maintenance" if it asks for more than maintenance that never ends leaves, or else "too far off".
- The reason of a job that has to wait once it's ready is whatever leaves one of its machines just as it starts. In a tie, maintenance comes first, then a running job that's overdue or will be stopped, then another running job, then a job ahead of it.
- A job that waits for an extended repair is explained by the closure's last window, so until that begins it reads "can't fit in before" that window.
- If a job is ready after the first minute, and then starts later or never, its explanation says when it's ready. An explanation follows a chain back through "after" and "behind", and says what's at its head.
- A start may slip just when its wait goes back to a running job that's overdue or will be stopped. A wait goes back to every running job or job ahead that ends just as mine starts, and either leaves it a machine or is one that it follows, and on through those jobs' waits. So a deferred job can be warned, but not one that's waiting for something later.
- The warning names the running job at the head of the explanation's chain, if that's overdue or will be stopped, and else the first listed that the wait goes back to. It's never about an offer or a gap, so while a smaller request is being tried, it's about the job's own start.

### Offers and gaps
- The forecast starts from the snapshot's time, but gaps and offers start from the current time. So where the forecast for a smaller request would be a minute that has passed, the offer is the first room from now on. It may take the machines of a "due" job behind mine, since only a new snapshot can say that that has started.
- An offer or a try keeps the job's `after`, its `not_before` and its place in the queue, so taking it may change the starts of the jobs behind. A gap is for a new job with neither, at the back.
- A job that shows "held", or follows one that never starts, has no offers, and `s` and `f` do nothing for it.
- A gap isn't listed if an earlier one is at least as wide and as long.
- If the offers don't all fit, the smallest cuts and the earliest start are shown. `s` and `f` take the smallest cut, or halve the request if that kind of cut doesn't help by itself. On a screen of 60 columns or more, an offer's line may lose its end, but never its "(risky)".

### The screen
- If the search's text is a waiting job's whole id, letter for letter, Enter selects that job, even if it's selected already. Spaces around the text are ignored, unless an id has them. `n` takes the next job that contains the text, ignoring case.
- An id that's too long for the Job column loses its start. So does that of a job that's overdue or will be stopped, in the Why column and in the warning, and the id in "after a".
- On a screen of at least 60 by 20, warnings never hide the queue. A bad file's warning takes at most three rows, and quotes just the start of the length, or of the item in a list of machines, that's wrong.
- A cell of the chart is drawn as free unless at least half of its machines are busy. Otherwise it shows maintenance if at least as many of them are closed as have jobs, and else the job that has most of them. Windows that have the same name are drawn as one, and a cell is labeled by the one that closes most of its machines.
- The selection is drawn over the chart, however small it is, just when it has a minute within the chart's times. The chart goes up to a week for each column to reach it, so at 80 columns it has to be moved to see a start that's more than about 17 months off.

### `--print`
- With `--replay`, it prints for the very moment when the snapshot was taken.
- A job with no `user` has an empty one, so `--print ""` gives those jobs.
- The warnings are written before the lines, and name the same running job as the screen does.
