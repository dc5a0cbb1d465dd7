# reshuffle

Makes space for unplaced meetings by moving others between rooms.

The old Go module in roombook/ expands recurring bookings, filters the rooms by seats and equipment, and takes the first one free. So three people can hold the only large room when thirty need it. This command calls that module, and then searches for chains of relocations: the thirty take the large room, the three take another, whoever was there takes a third, and so on. It validates both schedules, and lists the meetings gained and the organizers to tell. It writes no files and sends nothing.

## Running it
Building needs Stet, Go 1.23 or later and a C compiler. Keep the folder main.foreign beside the program.

    stet build
    tmp/main examples/office.json

That prints:

    Both schedules are valid. Of 8 meetings, first fit placed 5 and the reshuffle places 6.

    Meetings gained: 1
      2027-01-18 09:00-10:30  all-hands  cy  Atrium

    Organizers to tell: 2
      ann
        2027-01-11 09:00-10:00  design-sync  Atrium -> Library
        2027-01-18 09:00-10:00  design-sync  Atrium -> Library
        2027-01-25 09:00-10:00  design-sync  Atrium -> Library
      bo
        2027-01-18 09:30-10:00  check-in  Library -> Nook

    Still without a room: 2
      2027-01-18 09:45-12:00                training  dee  the rooms that suit it can't be spared
      2027-01-22 20:00 to 2027-01-23 01:00  party     bo   no room has its seats and equipment

With no file, it reads standard input.

| Option | |
|-|-|
| `--max-chain N` | The longest chain of relocations, from 0 to 100. It's 4 by default, and the example's is 2. One link may push out several meetings, and a one-room series moves as one. |
| `--max-tries N` | How many relocations a search for one meeting may try, or for each date of a one-room series. It's 1,000 by default. |
| `--json` | Prints `gained`, `notices` (each an `organizer` and what `moved`) and all the `meetings`. A meeting has its `booking`, `organizer`, `start`, `end`, `old_room`, `room` and `obstacle`, which is why it has no room. |

It exits with 0 even if some meetings have no room, with 1 if a schedule or anything else from the old module fails its check, with 2 for bad input and with 3 if output was lost. It exits with 101 if the old module crashes, runs out of memory or returns a value that can't be a time or an index.

Nobody is moved if just one meeting is in the way in their old room, and it could have another room instead. Where several meetings would have to give way, nothing is promised, even if there are free rooms for them all.

The search isn't exhaustive, so it may not find the most gains or the fewest moves. If a meeting is listed with "no chain of moves was found", try raising the bounds. Any other reason means that it can't fit beside the meetings that now have rooms. An overbooked year, with 50 rooms and 105,000 meetings, takes about 5 seconds. Every meeting is held in memory, at about 500 bytes each.

## Input
It's JSON with `rooms` and `bookings`, as in examples/office.json. First fit takes both in the order given.

- A room has a `name`, `seats` and any `equipment`.
- A booking has an `id`, an `organizer`, `attendees`, any `equipment`, and a `start` and an `end` such as `2027-01-11T09:00`, by the building's wall clock.
- A series adds `repeat`, with `every` (`day`, `week` or `month`) and either a `count` or a last date, `until`. It may have an `interval`, `weekdays` (`mon` to `sun`) and dates to leave out, `except`.
- A series may have at most 1,000 meetings, however it ends, and its canceled dates don't count toward that. A longer one is bad input, so "until 9999-12-31" can't stand for "no end".
- A series with no date at all is bad input too, such as Fridays from a Monday until that Wednesday. One whose dates are all canceled is accepted, and has no meetings.
- `"one_room": true` keeps a series in the same room on every date.

## How sure it is
These rules are **checked on every run**, before a report is printed. It's proved that the checks let nothing through that breaks them, and that they refuse nothing that keeps them.
- The old module's meetings are in order of time, and are just those that were booked. Each booking has one on each of its dates up to the end of 9999, at its time of day and of its length, and none on any other date. The check works the dates out for itself, by the rules in NOTES.md.
- The old module's list of rooms for each booking has just those with its seats and equipment.
- In both schedules, no room holds two meetings at once, each room that's given has the seats and equipment asked for, and a one-room series has the same room on every date or no room on any.
- Every meeting that the old module placed still has a room.
- In the new schedule, nobody has been moved from a room that stays free, and nobody goes without while a suitable room is free. For a one-room series, that means free on all its dates, and one that overlaps itself goes without anyway.
- No moves could be taken back, alone or together, while every other meeting keeps its new room. So two meetings never trade rooms for nothing.
- Nobody has been moved when the one meeting in their way could have another suitable room that's free, or that would be once they had gone back. A one-room series counts as one meeting on either side.

It's also **proved** that:
- No series is given to the old module if it has more than 1,000 meetings by the end of 9999, or if its `until` comes before its first date. The check on a series' number of dates refuses no other. Its messages, and that nothing else in the input's reading refuses a good series, are only tested.
- The new schedule has exactly the meetings that the old module returned, at the same times.
- The gains are exactly the meetings that had no room and now have one. The notices are exactly the meetings that changed rooms, each once and under its own organizer.
- Just the meetings with no room get a reason. It's "no room has its seats and equipment" exactly when that's so, and otherwise "its dates overlap" exactly when a one-room series' dates do.
- The report for people names every organizer who has to be told. The list that's built for the JSON report has just those organizers, with an entry for each of their moves. Both proofs stop there: the rows under a name, an entry's fields, encoding that list and the wording of a reason are only tested.

The rest is **only tested**:
- Nothing is proved about the Go module or the search, so it's only tested that their answers pass the checks. If one didn't, the command would stop with 1.
- That the old module takes the first free room, and refuses a series that runs past 9999. It's compared with plain models.
- What the search gains. Tests on generated offices show that it misses no simple chain within its bounds, that sparing moves costs no gain, and that it only says rooms "can't be spared" when trying every arrangement agrees. Examples cover who goes first, which chain and room are chosen, where a meeting that gives way goes, the later rounds and the bounds.
- The rest of both reports, including that they print the plan's gains, times and rooms, and that the one for people names nobody else as needing to be told. That one is read back line by line on generated offices.
- The rest of reading the input, which has example tests.

A script also runs the built program on that overbooked year. It checks the times, both schedules' rooms, the gains and the notices in the JSON, and that the report for people has the same rows. Another stretches offices' hours to centuries, and checks that they get the same rooms without taking long. A third checks that up to a hundred endless series are refused quickly.
