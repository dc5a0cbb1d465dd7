# Reviews

## 2027-01-06, at 5d7887f
One bug, which is slowness. I found no wrong schedule, lost data or panic.

### What I tried
- 38,875 runs on generated offices, in five-day rounds of changes, with and without `--from` and `--now`, and with small and large bounds. A separate model agreed on the dates, first fit, both schedules' validity, the rooms that started meetings keep, the gains, the notices and "can't be spared".
- Odd names and times, the years 0 and 9999, leap days, huge counts and intervals, and JSON that's empty, cut short, doubled or has a repeated field.
- Links, pipes, the program piped into itself, FILE and REPORT swapped, and a full disk.
- About 60 offices of 12 to 50 rooms, over one to four years, with many one-room series.

### Bug: a year with daily one-room series takes minutes
**Input.** This prints an office with 50 rooms and 104,432 meetings: 350 one-room series that meet every weekday of 2027, and then 15,000 single meetings. Save its output as year.json.

```python
import json, random
from datetime import datetime, timedelta as T
r = random.Random(4)
kit = lambda p: [e for e in ("screen", "video") if r.random() < p]
rooms = [dict(name=f"r{i}", seats=r.choice([4, 4, 6, 6, 8, 8, 12, 20, 40]), equipment=kit(.6)) for i in range(50)]
daily = dict(one_room=True, repeat=dict(every="week", weekdays="mon tue wed thu fri".split(), until="2027-12-31"))
def booking(i):
    start = datetime(2027, 1, 4, 8) + T(weeks=r.randrange(2 if i < 350 else 52), days=r.randrange(5), minutes=30 * r.randrange(18))
    end = start + T(minutes=r.choice([30, 30, 60, 60, 90, 120]))
    return dict(id=f"b{i}", organizer=f"o{i % 100}", attendees=r.choice([2, 3, 3, 4, 4, 5, 6, 6, 8, 10, 15]), equipment=kit(.2),
                start=start.isoformat()[:16], end=end.isoformat()[:16], **(daily if i < 350 else {}))
print(json.dumps(dict(rooms=rooms, bookings=[booking(i) for i in range(15_350)])))
```

**Right answer.** A report in seconds. README.md says that an overbooked year with 50 rooms and 105,000 meetings "takes about 5 seconds", and its daily round runs the command twice for each change.

**What it did.** The reports came, but took this long:

| Run | Time | Gained |
|-|-|-|
| `tmp/main --json year.json > told.json` | 250 s | 1,937 |
| `tmp/main --json --from told.json --now 2027-01-06T09:15 year.json`, with no booking changed | 166 s | 27 |
| The first, with `--max-chain 2` | 216 s | 1,400 |
| The first, with `--max-tries 10` | 3 s | 774 |
| The first, without the 1,257 single meetings that it lists as `no_chain_found` | 12 s | 1,937 |

The last run gives every other meeting the same room as the first does, so about 95% of the time gains nothing. It isn't one unlucky office: seeds 2, 3, 5, 6 and 7 took 170, 130, 26, 76 and over 240 s, with four runs at a time. With the same bookings shuffled, so that the series don't come first, each of the six took under 6 s.

### For the owner to decide
These follow the rules as they're written, but could hurt a user. Each was seen with `--from` and `--now`, and the dates are in January 2027.

1. **A meeting that's over can cost a one-room series all its future dates.** A series has room A on four Mondays from the 4th, and a single meeting had room B at the same hour on the 4th. On the 6th, A closes. The series gets no room on the 11th, 18th or 25th, as "the rooms that suit it can't be spared", though B is empty on all three. Should dates that are over stop counting? This is a worse case of the first question in NOTES.md.
2. **A one-room series that has met once holds its room for good.** Three people have the 30-seat room each Monday from the 4th. On the 5th, thirty ask for it for the 25th, and get nothing, though a 4-seat room is always empty. That's the case that SPEC.md opens with, and it's NOTES.md's first question.
3. **Adding a later date can turn out a meeting that's under way.** With one room, a one-room series has 09:00 to 10:00 on the 4th, 11th and 18th. At 09:15 on the 11th it adds the 25th, which is taken. It loses every date, and a new booking gets its room from 09:30 that day. Should it keep what was announced, and be refused just the new date?
4. **So can asking for 15 more minutes.** At 09:15, a meeting from 09:00 to 10:00 is made to end at 10:15, and its room is booked from 10:00. With no other room, it's told `Big -> no room`. With a free one that suits both, it's the meeting under way that's moved, and not the one that starts at 10:00. Should a started meeting keep its room for its announced hours?
5. **A renamed room counts as closed.** Rename Big to Large at 09:15, and the three people who are sitting in it are told `Big -> Small`, though nobody else wants it. Should README.md warn of that?
6. **"No chain of moves was found" can be given where no bounds would help.** NOTES.md's second question happens as it's described there.
