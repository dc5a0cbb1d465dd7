# Reviews

## 2027-01-06, at 5d7887f
One bug, which is slowness. I found no wrong schedule, lost data or panic.

### What I tried
- 38,875 runs on generated offices, in five-day rounds of changes, with and without `--from` and `--now`, and with small and large bounds. A separate model agreed on the dates, first fit, both schedules' validity, the rooms that started meetings keep, the gains, the notices and "can't be spared".
- Odd names and times, the years 0 and 9999, leap days, huge counts and intervals, and JSON that's empty, cut short, doubled or has a repeated field.
- Links, pipes, the program piped into itself, FILE and REPORT swapped, and a full disk.
- About 60 offices of 12 to 50 rooms, over one to four years, with many one-room series.

### Bug: a year with daily one-room series takes minutes
**Input.** This prints an office with 50 rooms and 104,432 meetings: 350 one-room series that meet every weekday of 2027, and then 15,000 single meetings. Save its output as year.json.

```python
import json, random
from datetime import datetime, timedelta as T
r = random.Random(4)
kit = lambda p: [e for e in ("screen", "video") if r.random() < p]
rooms = [dict(name=f"r{i}", seats=r.choice([4, 4, 6, 6, 8, 8, 12, 20, 40]), equipment=kit(.6)) for i in range(50)]
daily = dict(one_room=True, repeat=dict(every="week", weekdays="mon tue wed thu fri".split(), until="2027-12-31"))
def booking(i):
    start = datetime(2027, 1, 4, 8) + T(weeks=r.randrange(2 if i < 350 else 52), days=r.randrange(5), minutes=30 * r.randrange(18))
    end = start + T(minutes=r.choice([30, 30, 60, 60, 90, 120]))
    return dict(id=f"b{i}", organizer=f"o{i % 100}", attendees=r.choice([2, 3, 3, 4, 4, 5, 6, 6, 8, 10, 15]), equipment=kit(.2),
                start=start.isoformat()[:16], end=end.isoformat()[:16], **(daily if i < 350 else {}))
print(json.dumps(dict(rooms=rooms, bookings=[booking(i) for i in range(15_350)])))
```

**Right answer.** A report in seconds. README.md says that an overbooked year with 50 rooms and 105,000 meetings "takes about 5 seconds", and its daily round runs the command twice for each change.

**What it did.** The reports came, but took this long:

| Run | Time | Gained |
|-|-|-|
| `tmp/main --json year.json > told.json` | 250 s | 1,937 |
| `tmp/main --json --from told.json --now 2027-01-06T09:15 year.json`, with no booking changed | 166 s | 27 |
| The first, with `--max-chain 2` | 216 s | 1,400 |
| The first, with `--max-tries 10` | 3 s | 774 |
| The first, without the 1,257 single meetings that it lists as `no_chain_found` | 12 s | 1,937 |

The last run gives every other meeting the same room as the first does, so about 95% of the time gains nothing. It isn't one unlucky office: seeds 2, 3, 5, 6 and 7 took 170, 130, 26, 76 and over 240 s, with four runs at a time. With the same bookings shuffled, so that the series don't come first, each of the six took under 6 s.

### For the owner to decide
These follow the rules as they're written, but could hurt a user. Each was seen with `--from` and `--now`, and the dates are in January 2027.

1. **A meeting that's over can cost a one-room series all its future dates.** A series has room A on four Mondays from the 4th, and a single meeting had room B at the same hour on the 4th. On the 6th, A closes. The series gets no room on the 11th, 18th or 25th, as "the rooms that suit it can't be spared", though B is empty on all three. Should dates that are over stop counting? This is a worse case of the first question in NOTES.md.
2. **A one-room series that has met once holds its room for good.** Three people have the 30-seat room each Monday from the 4th. On the 5th, thirty ask for it for the 25th, and get nothing, though a 4-seat room is always empty. That's the case that SPEC.md opens with, and it's NOTES.md's first question.
3. **Adding a later date can turn out a meeting that's under way.** With one room, a one-room series has 09:00 to 10:00 on the 4th, 11th and 18th. At 09:15 on the 11th it adds the 25th, which is taken. It loses every date, and a new booking gets its room from 09:30 that day. Should it keep what was announced, and be refused just the new date?
4. **So can asking for 15 more minutes.** At 09:15, a meeting from 09:00 to 10:00 is made to end at 10:15, and its room is booked from 10:00. With no other room, it's told `Big -> no room`. With a free one that suits both, it's the meeting under way that's moved, and not the one that starts at 10:00. Should a started meeting keep its room for its announced hours?
5. **A renamed room counts as closed.** Rename Big to Large at 09:15, and the three people who are sitting in it are told `Big -> Small`, though nobody else wants it. Should README.md warn of that?
6. **"No chain of moves was found" can be given where no bounds would help.** NOTES.md's second question happens as it's described there.

## 2027-01-06, a second review, at dbc562f
Two more bugs, both slowness. I found no wrong schedule, lost data or panic. The code is the same as in the review above, so I looked where that didn't.

### What I tried
- 12,000 small offices, against a search of every arrangement. No meeting that was left out at high bounds could have fitted, and high bounds never gained less than the defaults. Where something was gained, a second run gave the same report, and a rerun with `--from` changed nothing.
- 3,000 of those for README.md's gap where several meetings would have to give way. It never came up.
- About 25 large offices of 12 to 2,000 rooms, with class timetables, bookings of up to 30 days, or series that come after the single meetings. I reran seven with a tenth of their rooms closed.
- Options that are empty, repeated, misspelled or out of range, an empty environment, another time zone, closed standard streams, and the program run through a link or without main.foreign.
- Null and mistyped fields, and the report for people with Japanese, Persian and emoji names.

### The input for both bugs
Save this as gen.py, and run `python3 gen.py term > term.json` and `python3 gen.py month > month.json`. The times below are with up to three runs at once, on four cores.

```python
import json, random, sys
from datetime import datetime, timedelta as T
r = random.Random(1)
if sys.argv[1] == "term":
    n, count, items, p = 200, 3_800, "screen video board", .7
    seats, people, lengths = [20, 20, 30, 30, 40, 60, 100, 200], [10, 15, 15, 20, 25, 30, 50, 90], [50, 50, 75, 110, 170]
else:
    n, count, items, p = 1_000, 200_000, "screen video", .6
    seats, people, lengths = [4, 4, 6, 6, 8, 8, 12, 20, 40], [2, 3, 3, 4, 4, 5, 6, 6, 8, 10, 15], [30, 30, 60, 60, 90, 120]
kit = lambda p: [e for e in items.split() if r.random() < p]
rooms = [dict(name=f"r{i}", seats=r.choice(seats), equipment=kit(p)) for i in range(n)]
def booking(i):
    start, series = datetime(2027, 1, 4, 8), {}
    if sys.argv[1] == "term":
        days = r.choice(["mon wed fri", "tue thu", "mon wed", "mon", "tue", "wed", "thu", "fri"]).split()
        series = dict(one_room=True, repeat=dict(every="week", weekdays=days, until="2027-04-18"))
    else:
        start += T(weeks=r.randrange(4), days=r.randrange(5))
    start += T(minutes=30 * r.randrange(18))
    return dict(id=f"b{i}", organizer=f"o{i % 100}", attendees=r.choice(people), start=start.isoformat()[:16],
                end=(start + T(minutes=r.choice(lengths))).isoformat()[:16], equipment=kit(.2), **series)
print(json.dumps(dict(rooms=rooms, bookings=[booking(i) for i in range(count)])))
```

### Bug 1: one term's class timetable takes minutes
**Input.** term.json has 200 rooms and 86,880 meetings: 3,800 one-room classes that meet one to three times a week for 15 weeks.

**Right answer.** A report in seconds. It has fewer meetings than the year that README.md says "takes about 5 seconds", and the daily round runs the command twice for each change.

**What it did.**

| Run | Time | Gained |
|-|-|-|
| `tmp/main --json term.json > told.json` | 219 s | 2,445 |
| `tmp/main --json --from told.json --now 2027-01-01T09:00 term.json`, with no booking changed | 138 s | 75 |
| The first, with `--max-chain 1` | 3 s | 615 |
| The first, without the 202 classes that it lists as `no_chain_found` | 11 s | 2,445 |

The last run gives every other meeting the same room as the first does. With half the rooms and classes, six seeds took from 25 to 39 s. This may be the same fault as the first review's bug. But there it's single meetings that wait, behind year-long series, and here there are neither, so try a fix on both inputs.

### Bug 2: a month in 1,000 rooms takes minutes, whatever the bounds
**Input.** month.json has 1,000 rooms and 200,000 single meetings over four weeks, of which one in seven can't fit. Only a very large site would have this.

**Right answer.** A report in seconds, above all with both bounds at 0, when nobody may move. README.md sets no limit on rooms, and doesn't warn that they cost time.

**What it did.**

| Run | Time | Gained |
|-|-|-|
| `tmp/main --json month.json` | 146 s | 61 |
| The same, with `--max-chain 0 --max-tries 0` | 150 s | 0 |
| The first, without the 28,695 meetings that it lists as `no_space` | 34 s | 61 |

Unlike in the other two bugs, the first run lists no meeting as `no_chain_found`, and lower bounds are no way out. About 100,000 such meetings took 15 s in 300 rooms, and 64 s in 1,000.

### For the owner to decide
These also follow the rules as they're written, and are numbered on from the list above. Cases 7 to 11 were seen with `--from` and `--now`.

7. **A meeting that's over can be gained, at the cost of future ones.** A party of 30 on the 4th had no room, and nor had a one-room class of 6 at the same hour on four Mondays from the 4th. On the 6th a large room opens. The party "gains" it, two days late, and the class is told on every date that rooms "can't be spared", though that room is empty on the three to come. Should a meeting that's over still wait for a room?
8. **Organizers are told to move meetings that are over.** A weekly series has room A from the 4th, and A closes on the 20th. Its organizer is told `A -> B` for the 4th, 11th and 18th too, and the next told.json says that those were in B. When one of 50 rooms closed on October 1, 2,547 of the 3,433 lines of notices were for meetings that were over. Should those be left out?
9. **Marking a series `one_room` can move it while it's under way.** A series had Small on the 4th, and has Big on the 11th, 18th and 25th. At 09:15 on the 11th it's marked `one_room`. All three dates are told `Big -> Small`, including the one that sat down at 09:00, though nobody else wants Big on them. Should it ask for the room of its current or next date, and not its earliest?
10. **A booking whose id changes can change rooms with no notice.** Three people sit in Big from 09:00. At 09:15 their booking gets a new id, as it might from a calendar's export. It's listed as gained, in Small, with "Organizers to tell: 0". Should the report say how many entries it took as canceled?
11. **A change to a series rewrites its past dates too.** A one-room series has the only room at 09:00 on four Mondays from the 4th. On the 6th it moves to 10:00, which is free on every date to come, but was taken on the 4th. It loses every date. This is case 1 again, from an everyday edit. Should README.md say to end the series and book a new one?
12. **From about 34 rooms, the default tries can miss a chain of two.** Of 32 halls, 31 are full, and ten people have the last. Three people have a 10-seat room, and a 4-seat room is empty. Thirty more get "no chain of moves was found", even with `--max-chain 100`. With one full hall fewer, or `--max-tries 2000`, they get a room. A lower default as the cure for the slowness would make this more common.
