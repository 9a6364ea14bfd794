# When Will My Job Start

This program is for researchers who are waiting for a shared computing cluster. It reads a snapshot of the running jobs, the waiting jobs and the planned maintenance, and plays the queue forward. It shows when each job should start, what's holding it up, and how much earlier it could begin if it asked for less. It only reads, and never changes a job.

## Running it
These commands build the program and open an example. It's built as `tmp/main`, but calls itself `jobstart` in its help and its messages.

    stet build
    TZ=UTC tmp/main --replay examples/aurora.json

Press ↓ once, and a terminal of 80 by 24 shows this. The chart has machines from top to bottom and time from left to right, and the queue is below it.

    Aurora  by requested limits  3 running, 9 waiting                    as of 09:00
       ▏now     ▏12:00      ▏16:00      ▏20:00      ▏Sat 00:00  ▏Sat 04:00
     1 ▏4101       ······▏4110       ▏4116          /////////▒4111▒▒▒▒▒▒▒▒▒▒▒▒▒▏4119
     5 ▏           ······▏           ▏              /////////▒▒▒▒▒▒▒▒▒▒▒▒▒▒▒▒▒▒▏
     9 ▏           ······▏           ▏              /////////▏4113
    13 ▏4104   ▏4120 ····▏           ···············/////////▏
    17 ▏       ··········▏           ···············/////////▏
    21 ▏4108             ▏           ···············/////////▏
    25 ·····▏4117    ····▏           ···············/////////··················▏4119
    29 ▏4114▏        ·/////////·····················/////////·······················
                running    waiting  ▒ selected  / maintenance  · free  cell: 4 × 20m
    Job      User     Request      By limits    Typical      Why
    4110     amara    28 × 4h      15:00        13:00        4108 is running       ┃
    4111     jonas    8 × 6h       Sat 03:00    16:00        maintenance
    4113     wei      16 × 12h     Sat 03:00    Sat 03:00    maintenance
    4114     priya    4 × 1h30m    now          now          fits a gap
    ────────────────────────────────────────────────────────────────────────────────
    4111 genome-align  start: Sat 03:00, in 18h  (typically runs 1h45m)
    It can't fit in before maintenance (power work).

    With a shorter time (s)                 With fewer machines (f)
    5h → now, 18h earlier                   4 → now, 18h earlier

    ↑↓ select  / find  s f try less  g gaps  t typical  ←→+-0 chart  q quit

`--replay` starts the clock at the time of the snapshot. For a live cluster, leave it out, and have something of your own save a new snapshot over the file every minute or so. Times are shown in your own time zone, so the examples set `TZ=UTC` to get the same ones everywhere.

There are two forecasts, which are kept apart. "By limits" supposes that every job runs for as long as it asked, and "Typical" supposes that jobs end when they usually do. The typical start is usually the earlier one, but needn't be. The table gives both starts. The rest of the screen goes by one forecast at a time, which is called its *basis*, and is named on the top line.

An *offer* is a smaller request that would let the selected job start earlier, such as "5h → now" above. It's marked "risky" if it's less time than the job typically needs. A *gap* is room that a new job could use without delaying any that's waiting. A start is "due" if it has passed since the snapshot was taken.

| Key | What it does |
|-|-|
| ↑ ↓, Page Up, Page Down, Home, End | Selects a job or a gap |
| `/`, `n` | Finds a job by its id, user or name, and then the next one. A whole id comes first |
| `s`, `f`, `u` | Tries the selected job with a shorter time or fewer machines, and undoes that |
| `g` | Switches between the queue and the gaps that a new job could slip into |
| `t` | Switches the basis between requested limits and typical run times |
| ← →, `+` (or `=`) `-`, `0` | Moves the chart, zooms it, and resets it |
| `q` | Quits |

A running job is "overdue" if its limit ran out at least a minute before the forecast's first minute. Nobody knows when it will end, so the forecast gives it one more minute, however long it has been stuck. One "will be stopped" if maintenance ends it sooner than it would otherwise end, on the basis that's shown. The jobs that wait for either kind, for its machines or because they follow it, directly or in a chain, are told that their starts may slip.

## Printing one user's jobs
`--print USER` reads the snapshot once, prints that user's waiting jobs, and exits with 0. It needs no terminal, so it suits a login script or an email.

    $ TZ=UTC tmp/main --replay --print jonas examples/aurora.json
    4111	8 × 6h	Sat 03:00	16:00	maintenance
    4120	4 × 2h	11:30	10:30	4104 is running

There's a line for each waiting job whose `user` is USER, letter for letter, in the queue's order, and no heading. Its five fields have a tab between them: the id, the request, the start by limits, the typical start, and the reason by limits. They're worded as in the table, by the same clock and time zone, but never shortened. A control character in any id, even one in a reason, is printed as `?`. If the snapshot can't be used, the program says why on standard error, prints no lines, and exits with 1.

The screen's warnings go to standard error, a line for each, and don't change the exit code. If the snapshot is out of date or is dated ahead, a sentence says so first, even for a user with no jobs. Then comes a line for each printed job whose start may slip, in the queue's order. It says "The typical start" if the screen would warn only by typical run times. Nothing is shortened, and a control character is `?`.

In examples/overdue.json, the only machine runs `r`, which started eight hours ago with a limit of two. The first line here is the warning.

    $ TZ=UTC tmp/main --replay --print ann examples/overdue.json
    a: The start may slip: r is 6h past its limit.
    a	1 × 1h	09:01	09:01	r is overdue

## The snapshot
A snapshot is one JSON file, which you have to write from your cluster's scheduler. This one has every kind of entry.

```json
{
  "cluster": "Aurora",
  "taken": "2027-01-08T09:00:00Z",
  "machines": 32,
  "running": [
    {"id": "4101", "user": "ines", "on": "1-12,20", "started": "2027-01-08T01:00:00Z", "limit": "12h", "typical": "10h30m"}
  ],
  "waiting": [
    {"id": "4110", "user": "amara", "name": "turbulence", "machines": 28, "limit": "4h", "typical": "3h"},
    {"id": "4112", "machines": 1, "limit": "30m", "after": ["4110", "7_*"], "not_before": "2027-01-08T18:00:00Z", "held": false}
  ],
  "maintenance": [
    {"name": "fans", "on": "29-32", "start": "2027-01-08T14:00:00Z", "end": "2027-01-08T17:00:00Z"}
  ]
}
```

There are no partitions, shared machines or changing priorities. Machines are alike, are numbered from 1, and run one job at a time, and there can be up to 1,000,000. `waiting` is in the queue's order, except that a job goes behind any that it follows. `cluster`, `user`, `name`, `typical` and the three lists can be left out, and maintenance with no `on` closes every machine. A typical time of zero counts as one minute, but a limit of zero is refused. Windows that touch or overlap on a machine are one closure. One that's already under way lets a running job finish, and one that begins later on any of its machines stops it.

A waiting job can also have any of these.

| Field | What it says |
|-|-|
| `after` | The ids of running or waiting jobs that must all end first. Any entry that ends in `*` stands for every other job whose id begins with the rest of it, so `7_*` covers 7_1, and `7*` covers 70_1 too. It never stands for the job that has it, so 7_sum can be after `7_*`. An entry that matches no job counts as finished, so a misspelled id gives a start that's too early. Jobs are supposed to succeed |
| `not_before` | A time, which is rounded up to a whole minute. One that has passed has no effect |
| `held` | `true` or `false` |

A job is ready once its `not_before` has come and the jobs that it follows have ended, and gets the first room from then on. A held job shows "held" for its starts, and so does any job that follows it, directly or in a chain. Otherwise, one that follows a job that never starts shows "never". If jobs follow each other in a circle, or one names its own whole id, the snapshot is refused.

## What's proved, and what's tested
A proved rule holds for every snapshot, and a tested one has held for the cases that were tried. `stet prove` checks the first kind, and `stet test --scripts` the second. The proofs start from a snapshot that has been read, and stop before anything is drawn or printed. "Ahead" and "behind" mean the order in the table, which may differ from the file's.

These are proved for both forecasts:
- Making the forecast always finishes without a crash, given enough memory. The one exception is that it would crash if its table of free times, a SortedMap, reached 2^48 entries, which is far more than any memory holds.
- No machine has two jobs at once, and no job is on a machine that doesn't exist.
- No waiting job is given a machine during its maintenance. A running job does carry on through maintenance that covers the forecast's first minute, but the machine then counts as closed, and not as that job's.
- A machine counts as free just when it has no job and no maintenance.
- Typical run times make no difference to the forecast by limits.

These are proved for a running job:
- It ends at its limit, or in the typical forecast at its typical time if that's sooner and still to come. Even if it's past its limit, it gets one more minute, unless the year 9999 ends first.
- It ends sooner only if one of its machines goes from open to closed after the first minute, and then it always does. Just those jobs are marked as stopped, each with the first listed window that stops it.
- Until it ends, it's on its own machines and no others. None of them is given to a waiting job or counted as free.
- Splitting a closure into several windows changes neither its end nor which machines are open.

These are proved for a waiting job:
- It's "held" just when the snapshot holds it, or it follows a job that's "held". Otherwise, it gets no start if it follows a job that gets none.
- Any other job is ready at the latest of the first minute, its `not_before`, and the ends of the jobs that it follows. It never starts sooner, even with a request that's tried with `s` or `f`.
- Once it's ready, it starts at the first minute when enough machines are left by the maintenance, the running jobs and the jobs ahead. The same machines must be free for its whole limit, and no job ahead is moved to make room. It gets no start only if there's no such room before the year 10000.
- It's given just as many machines as it asks for. It keeps them for its limit, or in the typical forecast for its typical time if that's shorter.
- The jobs behind it make no difference to when or where it starts. Nor does taking away the jobs that are "held".

These are proved about what the screen is drawn from:
- Each of the two forecasts belongs to the current snapshot, and they're never swapped.
- The list of starts that may slip is never left over from another snapshot or forecast. That it has the right jobs is only tested.
- The room that offers are found in, the start of a request that's being tried, and the list of gaps are never left over from another snapshot, forecast, selected job or minute.
- Trying a request with `s` or `f` gives the start that the job would have had if it had asked for that, unless that start has passed. It never gives one that has passed.
- Once the screen is told of a bad file, it keeps its snapshot and records the problem. Only a good snapshot replaces the old one or clears the problem.

The rest is only tested:
- Tests check how a snapshot is read, including which way each time is rounded, which machines it names, and which jobs an entry of `after` stands for. It is proved that two running jobs on one machine are refused, and that no time is too late to be rounded.
- They check that each job is put behind the waiting jobs that it follows, and that a circle is refused. The rules above about following rely on this, since their proofs cover only running jobs and jobs ahead.
- They check the lists of offers and gaps, including that those leave running jobs and maintenance alone, and that no offer is before the job is ready. The offers are compared with a new forecast for each smaller request, at the snapshot's minute and later, and a new request starts at the first listed gap that it fits.
- They check which of the free machines a job gets, the reasons for waiting, which jobs are overdue, and the warning that a start may slip.
- They check that the screen is told when the file is new, bad or old, including on a failing disk.
- They check what each cell of the chart shows, that dividing a closure among windows makes no difference to which cells show maintenance, and that the selection is drawn.
- They check the rest of the screen, including that its minute follows the clock, that offers and gaps appear when they should, and that each time on it comes from the forecast that it's said to.
- They compare the processor time that loading, keys and an idle screen take on large clusters whose jobs are overdue or will be stopped, and on the same clusters with every job on time.
- They compare the lines and warnings that `--print` gives with the screen, on generated clusters, at the snapshot's minute and later.

The forecast is also compared with a plain minute-by-minute version, on generated clusters of 5, 68 and 130 machines, with and without pipelines, deferred jobs and held jobs.

## Speed and limits
With 10,000 waiting jobs, a snapshot loads in about a second on 6,000 machines and two on 20,000, and a key takes under a second. `--print` takes about as long as loading. Keys keep working while a new snapshot loads.

- The time grows with the square of the queue, so 100,000 jobs can take ten seconds. A busy cluster of 160,000 machines can take five seconds and 3 GB.
- Thousands of maintenance windows that begin at different minutes cost more. Loading can then take 15 seconds, and a key can take three seconds and several GB.
- Whatever writes the snapshot should note `taken` after it has read the queue, or a job that has just started gets the snapshot refused.
- When the clocks go back, the two repeated hours read alike.
- A closure that's shorter than a column may not be drawn until the chart is zoomed in.
- The list of gaps can take over 2 GB on 160,000 machines.
