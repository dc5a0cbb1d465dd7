# Notes

## Open questions about the spec
1. Step 2 doesn't say whether a room is "still free" while a one-room series' date that's over is in it, and the series hasn't had its turn yet. That only matters to a meeting that's under way, and whose hours were stretched across that date's. The program lets the date hold the room, as any other meeting that's over does. If the series is then displaced, that meeting asks again at the end of step 2. Should the meeting that's under way come first?

## Rules that must always hold
A meeting's *announced room* is first fit's, or with `--from`, that of its entry in REPORT. Its *old room* is first fit's too, or with `--from`, the one that it kept in step 1 or 2 below. A displaced meeting has no old room, so in rules 6 to 8 it counts as gained. With `--now TIME`, a meeting has *started* if its own start is at or before TIME, even if it's over, and it's *over* if it ends at or before TIME. Without the option none has started or is over, and the computer's clock is never read.

1. No room holds two meetings at once.
2. My meeting's time never changes. It's on each date that I booked, once, and on no other.
3. If I have an old room, I still have a room, and any room that I'm given has the seats and the equipment that I asked for.
4. If my series needs one room, it has the same room on every date that isn't over, or none on any. A date that's over has that room or none, so the series never has two different rooms in one report.
5. I'm on the list of organizers to tell just when a meeting of mine that isn't over no longer has its announced room, even if it's left with none. A meeting is listed as gained just when it had no announced room and now has one.
6. Unless my meeting is over, I'm not moved out of an old room that then stays free, and I'm not left without a room while a suitable one is free. If I was displaced, I get the room that I asked for if it suits me and ends up free. For a one-room series, a room is free just if it's free on every date that isn't over.
7. I'm only moved if a gain depends on it: no meetings could go back to their old rooms, alone or together, while the rest stay where they are.
8. I'm not moved when the one meeting in my way could have another suitable room that's free, or that would be once I had gone back. That holds whether it was gained or moved, and whatever the bounds. A one-room series counts as one meeting on either side, and needs its room on every date that isn't over.
9. If my booking is accepted, all of its dates are planned. A series is refused if it has no date at all, even a canceled one, or more than 1,000 meetings. No other is refused for its number of dates.
10. If I ask for no more than was announced for that date, and my room still exists and suits me, I still have a room, whatever others book. For a one-room series, steps 1 and 2 and rule 17 say which dates that takes.
11. If every announced meeting is canceled or passes step 1, and nothing is gained, nobody moves.
12. With `--from`, rooms are given in this order, and what first fit would choose gives no claim to one. A meeting matches the entry with its booking's id that starts on the same date, and an entry that matches nothing was canceled. So an overnight meeting that's cut to start on another date is new, and has no claim to its former room.
    - Step 1. A meeting keeps its announced room if it lies within its announced hours, and that room still exists and suits it. A one-room series does so only if all of its dates that aren't over do, in one room.
    - Step 2. Each other meeting with an announced room keeps it if it suits and is still free. They take turns in the order that waiting meetings do. A one-room series counts here if any of its dates has an announced room, even one that's over. On all of its dates that aren't over, it asks for the room of the first of them that has one, or failing that, of its last date that has one.
    - Step 3. Those that step 2 turned away are *displaced*, and wait ahead of all others, whatever their size.
    - Step 4. New meetings, and those that had no room, wait behind them.
13. A REPORT is refused if it can't be read, lacks `meetings` or an entry's `booking`, `start`, `end` or `room`, has a name or times that would be refused in the bookings, has two entries for one booking on one date, or has two that overlap in one room, even canceled ones. Nothing else in it is read.
14. Once my meeting has started in its old room, it stays there, whoever needs the space. Once its first date has started, a one-room series that has an old room stays there on every date. A meeting that's under way with no old room waits, is placed and gives way like any other.
15. If TIME is before every meeting's start, the answer is the same as without the option.
16. If at some minute of a waiting meeting no chain of allowed moves could reach an empty room, its reason is "the rooms that suit it can't be spared", unless no room suits it or its own dates overlap. That goes by one minute at a time.
17. My meeting that's over never waits, is never listed as gained or moved, and never takes a room that it didn't have. With `--from`, it keeps its announced room if it passes step 1 by itself, and otherwise has none. Without `--from`, it has first fit's room, if any. A one-room series' dates that are over can keep only the room that it keeps in step 1 or 2, and have none if it's displaced. If a meeting that's over has no room, its obstacle is `over`, whatever else is in its way.

## Other rules that a user would notice
- A meeting may start in a room at the minute that another ends.
- Times have no zone, so a series keeps its time of day when the clocks change. A meeting may run past midnight.
- A monthly series skips a month that's too short for its day, and that month doesn't count toward `count`. A date in `except` does count, and one that isn't a date of the series is ignored.
- Weeks begin on Monday. If `weekdays` leaves out the day of `start`, the series begins on the next day that it lists in a week when it meets. The `interval` counts from the week of `start`, so a series for every other Monday that starts on a Sunday first meets eight days later.
- `until` includes its date, and goes by when a meeting starts. A series is refused if a meeting that isn't canceled would end after the year 9999. One that's also too long may be refused for either reason.
- The old module honors one-room series: it takes the first room that's free on every date.
- A one-room series gets no room if two of its dates that aren't over overlap each other.
- A one-room series whose dates are all over keeps the room of its last date that has an announced one, if that still exists and suits it. Dates that were announced elsewhere then have none.
- Names, ids and equipment are compared exactly, so "Screen" isn't "screen". A blank name, one with a control character, a repeated room name or booking id, and an unknown field are all refused.
- Of the meetings that wait for a room, the one that brings more people goes first, counting a one-room series once for each date that isn't over. On a tie, it's the earlier booking in the file. The displaced go in that order among themselves, both as they wait and when two ask for a room that ends up free.
- The search needn't be exhaustive. It keeps the first chain that works within its bounds, whose defaults are those in README.md.
- Shorter chains are tried first, and among those, the room whose clearing adds fewest meetings to the notices, which counts just the dates that are in their announced room. A meeting that moves takes the smallest suitable room that's free, and of those the one with least equipment.
- A meeting that gives way so that another can stay chooses its room in the same way, unless its own old room ends up free. No gain is given up to spare a move.
- A displaced meeting is placed like any other that waits. It only goes to the room that it asked for once nothing more can be gained and no move can be spared.
- A room isn't tried if a started meeting would have to leave it, so it uses none of `--max-tries`.
- Steps 1 and 2 treat a meeting that's under way like one that's still to come. So it's displaced if it's made longer and runs into another, even one that's over, and needs a room for all of its hours. A one-room series that keeps its room in step 2 takes it on every date that isn't over, even one that's under way and was announced elsewhere.
- Each date of a series that isn't marked `one_room` moves or stays by itself, so the series may end up in several rooms.
- A meeting that has an old room never gives up its place altogether, even to a larger one.
- A gained meeting isn't a move, so its organizer is listed with the gain and not among those to tell.
- If a booking's organizer has changed since REPORT, it's the new one who is told.
- If several bookings or entries are bad, the message names any one of them.
- If the old module's schedule is invalid, or its dates or its lists of suitable rooms are wrong, the command stops and doesn't try to mend it. With `--from`, its choice of rooms is neither used nor checked.
