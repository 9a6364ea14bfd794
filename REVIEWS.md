# Reviews

## 2027-01-09, at 8b040e3
I found one bug, which is about speed, and no wrong start, reason, offer or gap.

### Bug: a cluster full of small jobs takes minutes to load, and then keys freeze
**Input.** Each machine runs its own job, and those end at different minutes. 10,000 more jobs wait for one machine each. Save what this prints as full.json, with 6000 or 20000 as its argument.

```python
import json, sys
from datetime import datetime, timedelta
n = int(sys.argv[1])
at = lambda ago: (datetime(2027, 1, 8, 9) - timedelta(minutes=ago)).isoformat() + "Z"
running = [dict(id=f"r{i}", on=f"{i + 1}", started=at(i % 10080), limit="7d") for i in range(n)]
waiting = [dict(id=f"w{i}", user="ann", machines=1, limit="7d") for i in range(10000)]
print(json.dumps(dict(taken=at(0), machines=n, running=running, waiting=waiting)))
```

Then run `tmp/main --replay --print nobody full.json`, or `tmp/main --replay full.json` and press ↓.

**The right answer** comes in seconds. For 10,000 waiting jobs, README.md promises "about a second" on 6,000 machines. Even on 160,000 it promises "up to a minute", and that "selecting a job can take a second". The owner accepted those times, and a new snapshot is meant to come every minute or so. A few lines of Python work out these 10,000 starts in under 0.01 s.

**What the program did.** Its starts were right. These were timed with nothing else running.

| Snapshot | Loading | Each ↓ |
|-|-|-|
| 6,000 machines, as in test/large.py, for comparison | 0.9 s | |
| full.json, 6,000 machines | 41 s | |
| full.json, 20,000 machines | 5½ to 6½ minutes | 17 to 43 s |

A `q` typed just after a ↓ took 21 s to quit. The jobs needn't be alike, or have one machine each. With 160,000 machines, 20,000 running jobs of 8 machines, and 10,000 waiting jobs of 1 to 1,024 machines and up to two days, loading took 3½ minutes and one ↓ took 16 s, though other runs shared the cores.

### For the owner to decide
README.md or NOTES.md gives each of these, so I don't count them as bugs. I saw each one, and each could hurt a user.
1. **`--print` gives an old or doubtful forecast with no warning,** even on standard error, and exits with 0. The screen warns in all three cases below, and rules 7 and 10 in NOTES.md say that the user is always told.
   - From a snapshot that was 8 days old, it gave a start of "Jan 31 00:00".
   - From one dated 7 weeks ahead, it gave "now", and "01:00" with no date.
   - For a job after `prep`, which was 3 days past its limit, it gave "09:01" and "after prep".
2. **`--print` can take minutes for a large array.** One user has 100,000 jobs of 1 × 1h on 50,000 idle machines. Loading takes 13 s, but I stopped the print after 280 s, with no line yet.
3. **A misspelled `after` is silent.** With `prep` running until tomorrow, a job after `perp` reads "now" and "machines are free".
4. **A job that follows one that maintenance will stop gets a start at that very minute,** as if the stopped job had succeeded. The table reads just "after prep", and only the selected job's details warn.
5. **Maintenance that begins just after the snapshot counts as under way,** and so stops no job. In a snapshot taken at 08:59:01, the only machine runs a job until tomorrow at 08:00, and closes until 10:00. If it closes at 09:00:30, the next job starts "Sat 08:00", with no sign that the running job is at risk. If it closes at 09:01:00, the next job starts at 10:00.

One more isn't written down: when the clocks go back, two starts an hour apart both read "01:00", as in New York on 2027-11-07.

### What I tried
- 6,000 random small clusters, with pipelines, deferred and held jobs, overdue jobs and maintenance, against a model of my own. `--print` matched its order, both starts and the reason, or refused the same circles, which a third of them had.
- On a real terminal, about 1,600 lists of offers and 700 gaps against that model, on both bases. Also random keys, at sizes from 1 by 1 to 300 by 90.
- Odd lengths, times, time zones and ids, the years 1970 and 9999, and files that were cut short, doubled, empty, piped in or not UTF-8.
- Changing the file under the screen: a link moved during a try, and a file that was removed, old, dated ahead or had an empty queue. Also keys and `q` during a long reload.
- Queues of 10,000 jobs that were wide, deferred, chained, or met rolling maintenance.

## 2027-01-09, a second review, at 15bfb82
I looked where the first review didn't, and found two bugs, both in the chart. The starts and reasons beside it were right. The first review's bug and questions are still open.

### Bug 1: the chart draws a busy cluster as closed, and a closed one as busy
**Input.** Save what this prints as chart.json, with `a` or `b` as its argument. Then run `TZ=UTC tmp/main --replay chart.json` at 80 by 24.

```python
import json, sys
day = "2027-01-08T"
job = lambda i, on: dict(id=f"r{i}", on=on, started=day + "09:00:00Z", limit="12h")
window = lambda i, start: dict(name="repair", on=f"{i}", start=day + start, end=day + "19:00:00Z")
few = range(1, 1001, 125)
if sys.argv[1] == "a":
    running = [job(i, f"{i}") for i in range(1, 1001) if i not in few]
    closed = [window(i, "08:00:00Z") for i in few]
else:
    running = [job(i, f"{i}-{i + 1}") for i in few]
    closed = [window(i, "11:00:00Z") for i in range(1, 1001) if i not in few and i - 1 not in few]
print(json.dumps(dict(taken=day + "09:00:00Z", machines=1000, running=running, maintenance=closed)))
```

**The right answer.** The chart should show a researcher what's taking up the machines, and NOTES.md says that a busy cell "shows the job that has most of them".
- In `a`, 992 of the 1,000 machines are running jobs, and 8 are being repaired. Each row has 124 jobs and one repair, so it should be drawn as running.
- In `b`, 984 machines close from 11:00 to 19:00, each in a window of its own, and 16 run jobs. Each row has 123 closed machines of 125, so it should be drawn as maintenance.

**What the program did.** In `a`, all eight rows show maintenance until 19:00, so the whole cluster looks shut:

       1 /repair/////////////////////////////////////////////////////▏r2         ···
     126 /repair/////////////////////////////////////////////////////▏r127       ···

In `b`, there's no maintenance anywhere on the chart, and the closure is drawn as running jobs. If the same machines are listed in one window, it's drawn rightly.

       1 ············▏r1                                             ···············
     126 ············▏r126                                           ···············

An ordinary cluster meets this too. With 6,000 machines, of which a random 60 were down and the rest ran jobs of 1 to 4 machines, seven of the eight rows were drawn as maintenance.

### Bug 2, a small one: a selected job at the chart's right edge isn't drawn
**Input.** One machine runs a job that has just started, with a limit of `1555m`, and a job waits for 1 × 1h. Press `+` once, at 80 by 24.

**The right answer** has a `▒` in the last column. The chart's 78 columns of 20m cover 1,560 minutes, and NOTES.md says that the selection is drawn "however small it is, if it's within the chart's times".

**What the program did.** It drew only the running job.

### For the owner to decide
I saw each of these, and each could hurt a user. README.md or NOTES.md allows them, so I don't count them as bugs.
1. **One user's bad job takes the forecast away from everyone.** bo's held `7_sum` is after `7_*`, which covers itself. `--print ann` then exits with 1, though her job has nothing to do with his. So it does if his limit is `UNLIMITED`, or if a running job started one second after `taken`, as it could while the snapshot is being written. Should such a job be left out, with a warning?
2. **A job that follows one that's listed later loses its place to all those in between.** On two idle machines, the file lists `a` for 2 × 1h after `c`, then `b` for 1 × 7d, then `c` for 1 × 1h. `b` starts now, and `a` a week later, "behind b". Without `b`, it starts in an hour. SPEC.md lets a job jump the queue only if no earlier job starts later, and that holds here only in the table's order.
3. **Fixing each job's machines can make a start hours late.** It's 00:00, two machines are idle, and machine 1 closes from 06:00 to 07:00. Jobs wait for 1 × 1h, 1 × 4h and 1 × 8h. The last is told 04:00. It could start at 01:00, and delay nobody, if the first two swapped machines. That matters if the real scheduler chooses otherwise.
4. **A closure that's shorter than a column can be drawn as free.** Four idle machines all close for 3h, beginning 6d2h10m from now, and a job waits for 4 × 7d. Its reason is "maintenance", but the chart, at 4h a column, shows six free days and no maintenance. NOTES.md doesn't say which minute of a column counts.
5. **The list of gaps can freeze the screen for 10 s,** where README.md mentions only a second for selecting a job. That was `g` and then `t`, on 160,000 machines, with 10,000 small jobs deferred to times 7 minutes apart. It also used about 1.9 GB, where README.md says about 1 GB.

### What I tried
- The chart, with many machines in a row, scattered and split maintenance, and its edges.
- A live clock for two minutes during a try, as starts became due and the snapshot went out of date. Also 60 reloads of a moving queue: the selection kept to its job, and memory stayed level.
- Closing the terminal, resizing it, pasting and typing shortcuts into the search, and `n` after its job had left.
- The file replaced by a named pipe, its folder removed and made again, and a link to its folder moved.
- Newlines and escapes in ids, users and names, and nine forms of `TZ`.
- Twelve shapes of a 10,000-job queue on 6,000 machines, such as thousands of windows, long `after` lists, throttled arrays and jobs that need half the cluster. The slowest loaded in 8 s. I ran four of them on 160,000 machines too.
