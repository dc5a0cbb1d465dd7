# reshuffle

This command finds rooms for meetings that have none, by moving other meetings between rooms.

The old Go module in roombook/ expands recurring bookings, and gives each meeting the first free room that has its seats and equipment. That's called *first fit*, and it can leave three people in the only large room when thirty need it. The command starts from that schedule and searches for chains of moves: the thirty take the large room, the three take another, whoever was there takes a third, and so on. It then lists the meetings that gained a room and the organizers who must be told of a move. It never changes a meeting's time, writes no files and sends nothing.

## Running it
You need Stet, Go 1.23 or later and a C compiler. In this folder, run `stet build`, which makes tmp/main. If you move that program, keep the folder main.foreign beside it. Then give it a file of rooms and bookings, or pass one on standard input.

```console
$ tmp/main examples/office.json
Both schedules are valid. Of 8 meetings, first fit placed 5 and the reshuffle places 6.

Meetings gained: 1
  2027-01-18 09:00-10:30  all-hands  cy  Atrium

Organizers to tell: 2
  ann
    2027-01-11 09:00-10:00  design-sync  Atrium -> Library
    2027-01-18 09:00-10:00  design-sync  Atrium -> Library
    2027-01-25 09:00-10:00  design-sync  Atrium -> Library
  bo
    2027-01-18 09:30-10:00  check-in  Library -> Nook

Still without a room: 2
  2027-01-18 09:45-12:00                training  dee  the rooms that suit it can't be spared
  2027-01-22 20:00 to 2027-01-23 01:00  party     bo   no room has its seats and equipment
```

The search isn't exhaustive, so it may not find the most gains or the fewest moves. If a meeting's reason is "no chain of moves was found", a higher `--max-chain` or `--max-tries` may help. Any other reason means that no allowed moves could fit it in beside the meetings that now have rooms.

### The input
The input is JSON with `rooms` and `bookings`, as in examples/office.json. First fit takes both in the order given.

- A room has a `name`, `seats` and any `equipment`.
- A booking has an `id`, an `organizer`, `attendees`, any `equipment`, and a `start` and an `end`. A time such as `2027-01-11T09:00` goes by the building's wall clock.
- A series adds `repeat`, with `every` (`day`, `week` or `month`) and either a `count` or a last date, `until`. It may also have an `interval`, `weekdays` (`mon` to `sun`) and dates to leave out, `except`.
- A booking with `"one_room": true` is a *one-room series*, which has the same room on every date or no room at all.

A series may have at most 1,000 meetings, not counting its canceled dates, so "until 9999-12-31" can't stand for "no end". A series with no date at all is refused too, but one whose dates are all canceled is accepted.

### Options
| Option | What it does |
|-|-|
| `--json` | It prints the report as JSON. |
| `--from REPORT` | It starts from the rooms in an earlier run's JSON, and not from first fit. |
| `--now TIME` | It leaves meetings that have started by TIME where they are. |
| `--max-chain N` | It limits a chain to N moves, from 0 to 100. The default is 4. One move may push out several meetings, and a one-room series moves as one. |
| `--max-tries N` | It limits how many moves the search tries for one meeting, or for each date of a one-room series. The default is 1,000. |

The JSON has `gained`, `notices` and all the `meetings`. A notice has an `organizer` and what `moved`. A meeting has its `booking`, `organizer`, `start` and `end`, its new `room`, and an `obstacle` that says why if it has none. Its `old_room` is first fit's room, or with `--from` the announced one, even if that no longer exists.

The command exits with 0 even if some meetings have no room. It exits with 1 if a schedule or anything else from the old module fails its check, with 2 for bad input, and with 3 if output was lost. It exits with 101 if the old module crashes, runs out of memory or returns a value that can't be a time or an index.

## The daily round
Once people know their rooms, each run should start from what they were told. On the first day, keep the JSON, and announce the rooms in it.

```console
$ tmp/main --json examples/office.json > tmp/announced.json
```

When the bookings or the rooms change, run it again from that file, with the current time. In examples/next_day.json the all-hands has been canceled, so the training gets the Atrium and nobody else moves.

```console
$ tmp/main --from tmp/announced.json --now 2027-01-11T09:15 examples/next_day.json
The new schedule is valid. Of 7 meetings, 5 had a room and the reshuffle places 6.

Meetings gained: 1
  2027-01-18 09:45-12:00  training  dee  Atrium

Organizers to tell: 0

Still without a room: 1
  2027-01-22 20:00 to 2027-01-23 01:00  party  bo  no room has its seats and equipment
```

Announce the gains, and tell the organizers who are listed. Then save the new schedule for next time, with the same TIME so that the two runs agree. It goes to another file first, since the shell would empty announced.json before it was read.

```console
$ tmp/main --from tmp/announced.json --now 2027-01-11T09:15 --json examples/next_day.json > tmp/next.json
$ mv tmp/next.json tmp/announced.json
```

A meeting keeps its announced room if that still exists, suits it and is free. Meetings that lie within their announced hours come first. One that keeps its room may still be moved to make space, until it starts, but it's never left without one. One that can't keep its room is *displaced*: it waits ahead of all new meetings, but may end up with no room, even if it's under way.

A meeting that's over is never gained or moved, and may be left with no room even in a one-room series. The report for people doesn't list those, but ends with a count, such as `Over, with no room: 2`. NOTES.md has the exact rules.

Take care over these when you use `--from`:
- **A renamed room counts as closed,** so its meetings are displaced, and may get other rooms.
- **A booking whose id changes is canceled and new.** It has no claim to its room, and may be listed as gained in another, with no notice.
- A one-room series that adds a date may be displaced, and so risks the dates that it had.
- A rerun may find a further gain, and move others for it, even if no booking has changed.

## How long it takes
These times were measured with `--json` and the default bounds, on a shared Xeon server. At busy times the runs took up to twice as long. Every meeting is held in memory, and took 550 to 1,100 bytes.

| Office | Rooms | Meetings | Gained | First run | Rerun with `--from` and `--now` |
|-|-:|-:|-:|-:|-:|
| An overbooked year, booked in no special order | 50 | 105,324 | 5,505 | 3 s | 2 s |
| A year whose daily one-room series were booked first | 50 | 104,432 | 1,937 | 8 s | 5 s |
| A term of one-room classes | 200 | 86,880 | 2,445 | 10 s | 7 s |
| A month of single meetings, with the default bounds or both at 0 | 1,000 | 200,000 | 61 or 0 | 4 to 6 s | 6 s |

An office is slow if many meetings end with "no chain of moves was found", because each uses all of its tries in every round of the search. A try costs more where long one-room series are in the way, where there are many rooms, and where meetings start at many different minutes. So 12 rooms that were full of daily series for two years, with 1,790 such meetings, took 46 seconds. Meetings that are over, or whose rooms "can't be spared", cost little. A lower `--max-tries` is quicker, but gains less: at 100, the year with daily series takes 3 seconds and gains 1,457.

## What is proved, and what is only tested
### Checked on every run
Nothing is proved about the Go module or the search. Instead, their answers are checked before a report is printed, and the command stops with 1 if a check fails. It's proved that the checks let nothing through that breaks the rules below, and that they only fail if there's a real fault.

Here a meeting's *kept room* is the one that it has when the search begins. That's first fit's, or with `--from`, the announced room if it could keep that. A displaced meeting has no kept room. In the last three rules, a one-room series counts as one meeting, which needs its room on all of its dates that aren't over.

- Each booking has one meeting on each of its dates up to the end of 9999, at the booked time, and no others. The old module lists them in order of time, and lists just the rooms that suit each booking.
- No room holds two meetings at once, and every room that's given has the seats and equipment asked for. A one-room series is never in two rooms, and has its room on all of the dates that aren't over or on none. These hold both before and after the search.
- Every meeting with a kept room still has a room. It's the same room if the meeting has started, or the first date of its one-room series has.
- The search changes nothing for a meeting that's over, which has its announced room or none.
- With `--from`, a meeting is promised a room if it lies within its announced hours, and its room still exists and suits it. For a one-room series, that has to be so in one room on that date, on its last, and on all that aren't over.
- Unless it's over, no meeting goes without a room while a suitable one is free, except a one-room series whose dates overlap. Nor is it kept out of its kept room, or the one that it asked for, if that ends up free.
- No moves could be taken back, alone or together, while every other meeting keeps its new room.
- Nobody is moved when the one meeting in their way could have another room, which is free or would be once they had gone back. Nothing is promised where several meetings would have to give way.

### Proved
- The new schedule has exactly the meetings that the old module returned, at the same times.
- The gains are exactly the meetings that had no room and now have one. The notices are exactly those that no longer have their room, each under its own organizer. A meeting that's over is in neither.
- The report for people names every organizer who has to be told. The JSON's `notices`, before it's encoded, has just those organizers and all of their moves.
- With `--from`, each meeting is compared with the entry that was read for its booking and date. If every announced meeting is canceled or is promised a room as above, and nothing is gained, nobody moves.
- Just the meetings with no room get a reason, and it's true if it says that the meeting is over, that no room suits it or that its dates overlap.
- The checks judge what has started or is over by `--now` alone, and the Stet code never reads the clock.
- The check on a series' dates refuses it just if it has more than 1,000 meetings by the end of 9999, or ends before its first date.

### Only tested
- It's only tested that your files and TIME are read correctly, that `--from` takes effect, and that the rest of both reports is printed correctly.
- It's only tested that the old module takes the first free room and refuses a series that runs past 9999, and that its answers and the search's pass the checks.
- What the search gains is compared with a plain model on generated offices. Within its bounds, it misses no chain in which each move pushes out just one meeting, and it only says that rooms "can't be spared" when trying every arrangement agrees. Examples cover who goes first, and which chain and room are chosen.
- With `--from`, a plain model also covers which room a changed meeting asks for, who is displaced, and which meetings that are over keep their rooms.
- The scripts in test/ run the built program on this page's examples, on the offices that are timed above and on one of 832,000 meetings. They also check that it stays quick as series get longer and rooms more numerous.

To check all of it, run `stet prove --thorough` and then `stet test --thorough --scripts`.

## Finding your way in the code
src/reshuffle.stet runs these stages in order. Most modules have their tests beside them, and src/command/ tests the whole command by subject.

| Stage | Modules in src/ |
|-|-|
| Expanding the bookings, and checking the old module's answer | roombook, calendar, recurrence, suitable |
| Deciding who keeps an announced room | baseline, asking |
| Making space for those who wait | waiting, rounds, search, shut_out, sending_back, board |
| Checking the new schedule | plan, schedule, past, vacancy, moves, sparing, harms |
| Saying what changed | changes, obstacle, report, json_report |
