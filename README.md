# reshuffle

Makes space for unplaced meetings by moving others between rooms.

The old Go module in roombook/ expands recurring bookings, filters the rooms by seats and equipment, and takes the first one free. So three people can hold the only large room when thirty need it. This command calls that module, and then searches for chains of relocations: the thirty take the large room, the three take another, whoever was there takes a third, and so on. It validates both schedules, and lists the meetings gained and the organizers to tell. Once a schedule has been announced, it can start from that instead. It writes no files and sends nothing.

## Running it
Building needs Stet, Go 1.23 or later and a C compiler. Keep the folder main.foreign beside the program.

    stet build
    tmp/main examples/office.json

That prints:

    Both schedules are valid. Of 8 meetings, first fit placed 5 and the reshuffle places 6.

    Meetings gained: 1
      2027-01-18 09:00-10:30  all-hands  cy  Atrium

    Organizers to tell: 2
      ann
        2027-01-11 09:00-10:00  design-sync  Atrium -> Library
        2027-01-18 09:00-10:00  design-sync  Atrium -> Library
        2027-01-25 09:00-10:00  design-sync  Atrium -> Library
      bo
        2027-01-18 09:30-10:00  check-in  Library -> Nook

    Still without a room: 2
      2027-01-18 09:45-12:00                training  dee  the rooms that suit it can't be spared
      2027-01-22 20:00 to 2027-01-23 01:00  party     bo   no room has its seats and equipment

With no file, it reads standard input.

| Option | |
|-|-|
| `--from REPORT` | Starts from the rooms in a file that an earlier run printed with `--json`, and not from first fit. See "The daily round". |
| `--now TIME` | Leaves meetings that have started by TIME, such as `2027-01-11T09:15`, where they are, and finds no room for those that are over. See "Meetings that have started" and "Meetings that are over". |
| `--max-chain N` | The longest chain of relocations, from 0 to 100. It's 4 by default, and the example's is 2. One link may push out several meetings, and a one-room series moves as one. |
| `--max-tries N` | How many relocations a search for one meeting may try, or for each date of a one-room series. It's 1,000 by default. |
| `--json` | Prints `gained`, `notices` (each an `organizer` and what `moved`) and all the `meetings`. A meeting has its `booking`, `organizer`, `start`, `end`, `old_room`, `room` and `obstacle`, which is why it has no room. |

It exits with 0 even if some meetings have no room, with 1 if a schedule or anything else from the old module fails its check, with 2 for bad input and with 3 if output was lost. It exits with 101 if the old module crashes, runs out of memory or returns a value that can't be a time or an index.

Nobody is moved if just one meeting is in the way in their old room, and it could have another room instead. Where several meetings would have to give way, nothing is promised, even if there are free rooms for them all.

The search isn't exhaustive, so it may not find the most gains or the fewest moves. If a meeting is listed with "no chain of moves was found", higher bounds may help. Any other reason means that it's over, or can't fit beside the meetings that now have rooms, by any moves that are allowed.

## How long it takes
These were measured with `--json` and the default bounds, on a shared Xeon server. At busy times they took up to twice as long.

| Office | Rooms | Meetings | Gained | First run | Rerun with `--from` and `--now` |
|-|-:|-:|-:|-:|-:|
| An overbooked year, booked in no special order | 50 | 105,324 | 5,505 | 3 s | 2 s |
| A year whose daily one-room series were booked first | 50 | 104,432 | 1,937 | 8 s | 5 s |
| A term of one-room classes | 200 | 86,880 | 2,445 | 10 s | 7 s |
| A month of single meetings, with the default bounds or both at 0 | 1,000 | 200,000 | 61 or 0 | 4 to 6 s | 6 s |

What makes an office slow is meetings that end up with "no chain of moves was found". Each uses all of `--max-tries`, a one-room series once for each date, and does so again in each round of the search and in each rerun. A try costs more where long one-room series are in the way, where there are many rooms, and where meetings start at many different minutes. So 12 rooms that were full of daily series for two years, with 1,790 such meetings, took 46 seconds. A lower `--max-tries` is quicker, but gains less: at 100, the year with daily series takes 3 seconds and gains 1,457. Meetings that are over, or whose rooms "can't be spared", cost little.

Every meeting is held in memory, at 550 to 1,100 bytes each in those runs.

## The daily round
1. Run it, and keep the JSON.

        tmp/main --json office.json > told.json

2. Announce the rooms in told.json.
3. Change the bookings or the rooms in office.json. Say that the example's all-hands is canceled.
4. Rerun from what was announced, once for people and once for tomorrow. Give both runs the same current time, so that they agree. Don't redirect the output to told.json itself, since the shell would empty it before it's read.

        now=2027-01-11T09:15  # or now=$(date +%Y-%m-%dT%H:%M)
        tmp/main --now $now --from told.json office.json
        tmp/main --now $now --from told.json --json office.json > next.json && mv next.json told.json

The training gets the Atrium, and nobody else's room changes:

    The new schedule is valid. Of 7 meetings, 5 had a room and the reshuffle places 6.

    Meetings gained: 1
      2027-01-18 09:45-12:00  training  dee  Atrium

    Organizers to tell: 0

    Still without a room: 1
      2027-01-22 20:00 to 2027-01-23 01:00  party  bo  no room has its seats and equipment

Announce the gains, tell the organizers that are listed, and go back to 3.

A meeting matches the entry with its booking's id that starts on the same date, so one that changes its date is new, even an overnight one that's cut to start after midnight. An entry that matches nothing was canceled: its room is free, and nobody is told. Rooms are given in this order:

- **Step 1.** A meeting keeps its announced room if it lies within its announced hours, and that room still exists and suits it. A one-room series does so only if all of its dates that aren't over do, in one room.
- **Step 2.** Each other meeting with an announced room keeps it if it suits and is still free. Those that bring more people go first. On all of its dates that aren't over, a one-room series asks for the room of the first of them that has one, or failing that, of its last date that has one.
- **Step 3.** Those that step 2 turned away are *displaced*, and wait ahead of all others. They may end up with no room, so a one-room series that adds a date risks the dates that it had.
- **Step 4.** New meetings, and those that had no room, wait behind them.

A meeting that kept its room may be moved to make space until it starts, but never loses its place. The report compares each meeting with its own entry. It's gained if it had no announced room and now has one, and unless it's over, its organizer is told if it no longer has the announced one, as in `Ash -> Birch` or `Ash -> no room`. In the JSON, `old_room` is the announced room, even one that no longer exists. Since the search is bounded, a rerun may find a further gain, and move others for it, even if no booking has changed.

Only REPORT's `meetings` is read, and of each entry just `booking`, `start`, `end` and `room`, which is null for none. It's bad input if it can't be read, lacks those fields, has a name or times that would be refused in the bookings, has two entries for one booking on one date, or has two that overlap in one room.

## Meetings that have started
With `--now TIME`, a meeting has started if its start is at or before TIME, even if it's over. Without the option none has, and the computer's clock is never read. A bad TIME is bad input.

- A started meeting stays in its old room, even if that costs a gain. That's first fit's room, or with `--from`, the one that it kept in step 1 or 2. So once you've announced a schedule, use both options.
- Each date of a series goes by its own start, so next week's may still move. But a one-room series can't be split, so once its first date has started, one that has an old room stays there on all of its dates.
- A meeting that's under way goes through steps 1 to 4 like any other, and waits if it's displaced, is new or had no room. So it can still lose its room if it's made longer and runs into the next.
- If at some minute of a waiting meeting, no chain of allowed moves could reach an empty room, its reason is "the rooms that suit it can't be spared". That goes by one minute at a time. If started meetings block one of its two rooms early on and the other later, it's listed with "no chain of moves was found", whatever the bounds.

## Meetings that are over
With `--now TIME`, a meeting is over if it ends at or before TIME. Without the option none is.

- It never waits, and is never gained, moved or in a notice. With `--from`, it keeps its announced room if it passes step 1 by itself, and otherwise has none. Without `--from`, it has first fit's room, if any.
- A one-room series goes through the steps and waits with just its dates that aren't over, also in counting its people. It gets all of those or none.
- Its dates that are over can keep only the room that it keeps in step 1 or 2, so it's never in two rooms. If it's displaced, they have none.
- A meeting that's over and has no room stays in the JSON's `meetings`, with its `old_room` and the obstacle `over`. The report for people counts it in its first line, leaves it out of "Still without a room", and ends with the count of them, as in `Over, with no room: 2`.

## Input
It's JSON with `rooms` and `bookings`, as in examples/office.json. First fit takes both in the order given.

- A room has a `name`, `seats` and any `equipment`.
- A booking has an `id`, an `organizer`, `attendees`, any `equipment`, and a `start` and an `end` such as `2027-01-11T09:00`, by the building's wall clock.
- A series adds `repeat`, with `every` (`day`, `week` or `month`) and either a `count` or a last date, `until`. It may have an `interval`, `weekdays` (`mon` to `sun`) and dates to leave out, `except`.
- A series may have at most 1,000 meetings, however it ends, and its canceled dates don't count toward that. A longer one is bad input, so "until 9999-12-31" can't stand for "no end".
- A series with no date at all is bad input too, such as Fridays from a Monday until that Wednesday. One whose dates are all canceled is accepted, and has no meetings.
- `"one_room": true` keeps a series in the same room on every date. A date that's over may have none.

## How sure it is
The checks and proofs are about the schedules that the command works out. Reading your files and printing those schedules correctly are only tested, and so is that `--from` takes effect at all.

The *old schedule* is first fit's, or with `--from`, the rooms that were kept in steps 1 and 2. A displaced meeting has no room in it. So the checks let it be moved or left with no room, even if it has started, and let others be moved for it.

These rules are **checked on every run**, before a report is printed. It's proved that the checks let nothing through that breaks them, and that they refuse nothing that keeps them.
- The old module's meetings are in order of time, and are just those that were booked. Each booking has one on each of its dates up to the end of 9999, at its time of day and of its length, and none on any other date. The check works the dates out for itself, by the rules in NOTES.md.
- The old module's list of rooms for each booking has just those with its seats and equipment.
- In both schedules, no room holds two meetings at once, each room that's given has the seats and equipment asked for, and a one-room series has the same room on every date or no room on any, except that a date that's over may go without. So it never has two different rooms.
- Every meeting that has a room in the old schedule still has one. If it has started, or the first date of its one-room series has, it has that same room.
- A meeting that's over has the same room in both schedules, which is its announced room or none.
- With `--from`, each meeting that passes step 1 has its announced room in the old schedule. So if you ask for no more than was announced for that date, and your room still exists and suits you, you still have a room. For a one-room series, that has to be so in one room on that date, on its last, and on all that aren't over.
- With `--from`, a displaced meeting that isn't over isn't kept out of the room that it asked for if that ends up free. Working out which room it asks for, if any, is only tested.
- In the new schedule, nobody has been moved from a room that stays free, and no meeting that isn't over goes without while a suitable room is free. For a one-room series, that means free on all its dates that aren't over, and if two of those overlap, it goes without anyway.
- No moves could be taken back, alone or together, while every other meeting keeps its new room. So two meetings never trade rooms for nothing. And if every announced meeting is canceled or passes step 1, and nothing is gained, nobody moves.
- Nobody has been moved when the one meeting in their way could have another suitable room that's free, or that would be once they had gone back. A one-room series' dates that aren't over count as one meeting on either side.

It's also **proved** that:
- A series is refused if it has more than 1,000 meetings by the end of 9999, or if its `until` comes before its first date. That check refuses no other series. That the rest of the reading accepts a good one is only tested.
- The new schedule has exactly the meetings that the old module returned, at the same times.
- With `--from`, each meeting is compared with the entry that was read for its booking and date, and is found to pass step 1 just when it does.
- The checks take a meeting to have started just if its start is at or before TIME, and to be over just if its end is, and neither without `--now`. That the search is still free to move the others is only tested.
- A meeting that's over is never among the gains or the notices.
- The Stet code never reads the clock.
- The gains are exactly the meetings that had no room and now have one. The notices are exactly the meetings that had a room, no longer have that one and aren't over, each once and under its own organizer. The room that a meeting had is first fit's, or with `--from`, its entry's.
- Just the meetings with no room get a reason. It's `over` exactly when the meeting is. Otherwise it's "no room has its seats and equipment" exactly when that's so, and failing that, "its dates overlap" exactly when two of a one-room series' dates that aren't over do.
- The report for people names every organizer who has to be told. The JSON's `notices`, before it's encoded, has just those organizers, with an entry for each of their moves.

The rest is **only tested**:
- Nothing is proved about the Go module or the search, so it's only tested that their answers pass the checks. If one didn't, the command would stop with 1.
- That the old module takes the first free room, and refuses a series that runs past 9999. It's compared with plain models.
- What the search gains. Tests on generated offices show that it misses no simple chain (where each move pushes out just one other) within its bounds, that sparing moves costs no gain, and that it only says rooms "can't be spared" when trying every arrangement agrees. Examples cover who goes first, which chain and room are chosen, where a meeting that gives way goes, the later rounds and the bounds.
- Steps 2 to 4. Step 2 is compared with a plain model on generated days of changes, with and without `--now`, and examples cover the order in which meetings wait. That model also covers a meeting that's over losing its room if it fails step 1, and keeping it if its series does in step 2.
- The search's record of who is in which room. It's compared with a plain model after random moves.
- With `--now`, that the search misses no simple chain of allowed moves, and which meetings are told that rooms "can't be spared". Both are compared with plain models on generated offices.
- That a TIME before every meeting gives the same report as no `--now`.
- Reading the rooms, the bookings, REPORT and TIME, and refusing bad ones.
- The rest of both reports, including that they print the right gains, times, rooms and reasons, and that the one for people names nobody else as needing to be told. That one is read back line by line on generated offices.

A script also runs the built program on the first of the offices that are timed above. It checks the times, both schedules' rooms, the gains and the notices in the JSON, and that the report for people has the same rows, and then does so for the next day, with `--from`, both with and without `--now`. Another stretches offices' hours to centuries, and checks that they get the same rooms without taking long. A third checks that up to a hundred endless series are refused quickly. Two more run the other three offices, and check their gains and that no run takes 30 seconds of the processor's time. The last draws offices, and checks that they don't slow down in step with the length of their series or the number of their rooms.
