# Reviews

## 2027-01-09, at 8b040e3
I found one bug, which is about speed, and no wrong start, reason, offer or gap.

### Bug: a cluster full of small jobs takes minutes to load, and then keys freeze
**Input.** Each machine runs its own job, and those end at different minutes. 10,000 more jobs wait for one machine each. Save what this prints as full.json, with 6000 or 20000 as its argument.

```python
import json, sys
from datetime import datetime, timedelta
n = int(sys.argv[1])
at = lambda ago: (datetime(2027, 1, 8, 9) - timedelta(minutes=ago)).isoformat() + "Z"
running = [dict(id=f"r{i}", on=f"{i + 1}", started=at(i % 10080), limit="7d") for i in range(n)]
waiting = [dict(id=f"w{i}", user="ann", machines=1, limit="7d") for i in range(10000)]
print(json.dumps(dict(taken=at(0), machines=n, running=running, waiting=waiting)))
```

Then run `tmp/main --replay --print nobody full.json`, or `tmp/main --replay full.json` and press ↓.

**The right answer** comes in seconds. For 10,000 waiting jobs, README.md promises "about a second" on 6,000 machines. Even on 160,000 it promises "up to a minute", and that "selecting a job can take a second". The owner accepted those times, and a new snapshot is meant to come every minute or so. A few lines of Python work out these 10,000 starts in under 0.01 s.

**What the program did.** Its starts were right. These were timed with nothing else running.

| Snapshot | Loading | Each ↓ |
|-|-|-|
| 6,000 machines, as in test/large.py, for comparison | 0.9 s | |
| full.json, 6,000 machines | 41 s | |
| full.json, 20,000 machines | 5½ to 6½ minutes | 17 to 43 s |

A `q` typed just after a ↓ took 21 s to quit. The jobs needn't be alike, or have one machine each. With 160,000 machines, 20,000 running jobs of 8 machines, and 10,000 waiting jobs of 1 to 1,024 machines and up to two days, loading took 3½ minutes and one ↓ took 16 s, though other runs shared the cores.

### For the owner to decide
README.md or NOTES.md gives each of these, so I don't count them as bugs. I saw each one, and each could hurt a user.
1. **`--print` gives an old or doubtful forecast with no warning,** even on standard error, and exits with 0. The screen warns in all three cases below, and rules 7 and 10 in NOTES.md say that the user is always told.
   - From a snapshot that was 8 days old, it gave a start of "Jan 31 00:00".
   - From one dated 7 weeks ahead, it gave "now", and "01:00" with no date.
   - For a job after `prep`, which was 3 days past its limit, it gave "09:01" and "after prep".
2. **`--print` can take minutes for a large array.** One user has 100,000 jobs of 1 × 1h on 50,000 idle machines. Loading takes 13 s, but I stopped the print after 280 s, with no line yet.
3. **A misspelled `after` is silent.** With `prep` running until tomorrow, a job after `perp` reads "now" and "machines are free".
4. **A job that follows one that maintenance will stop gets a start at that very minute,** as if the stopped job had succeeded. The table reads just "after prep", and only the selected job's details warn.
5. **Maintenance that begins just after the snapshot counts as under way,** and so stops no job. In a snapshot taken at 08:59:01, the only machine runs a job until tomorrow at 08:00, and closes until 10:00. If it closes at 09:00:30, the next job starts "Sat 08:00", with no sign that the running job is at risk. If it closes at 09:01:00, the next job starts at 10:00.

One more isn't written down: when the clocks go back, two starts an hour apart both read "01:00", as in New York on 2027-11-07.

### What I tried
- 6,000 random small clusters, with pipelines, deferred and held jobs, overdue jobs and maintenance, against a model of my own. `--print` matched its order, both starts and the reason, or refused the same circles, which a third of them had.
- On a real terminal, about 1,600 lists of offers and 700 gaps against that model, on both bases. Also random keys, at sizes from 1 by 1 to 300 by 90.
- Odd lengths, times, time zones and ids, the years 1970 and 9999, and files that were cut short, doubled, empty, piped in or not UTF-8.
- Changing the file under the screen: a link moved during a try, and a file that was removed, old, dated ahead or had an empty queue. Also keys and `q` during a long reload.
- Queues of 10,000 jobs that were wide, deferred, chained, or met rolling maintenance.
