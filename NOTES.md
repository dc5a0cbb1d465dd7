# Notes

## Rules that must always hold
The rules use these words, and so does the code.

- A meeting's *announced room* is first fit's, or with `--from`, that of its entry in REPORT.
- Its *kept room* is the one that it has when the search begins. That's first fit's too, or with `--from`, the one that it kept in step 1 or 2 of rule 7.
- With `--now TIME`, a meeting has *started* if its own start is at or before TIME, even if it's over. It's *over* if it ends at or before TIME, and *under way* in between. Without the option none has started, and the computer's clock is never read.

1. No room holds two meetings at once.
2. My meeting's time never changes. If my booking is accepted, it's planned on each date that I booked, once, and on no other.
3. If I have a kept room, I still have a room, however large a meeting needs it. Any room that I'm given has the seats and the equipment that I asked for.
4. My one-room series is never split, and nothing that has started is moved from its kept room.
    - A one-room series has the same room on every date that isn't over, or none on any. A date that's over has that room or none, so the series never has two rooms in one report.
    - A meeting that has started stays in its kept room, whoever needs the space. So does every date of a one-room series whose first date has started. A meeting that's under way with no kept room waits, is placed and gives way like any other.
    - A meeting that's over never waits, is never listed as gained or moved, and never takes a room that it didn't have. Without `--from`, it has first fit's room, if any. With `--from`, it keeps its announced room if it passes step 1 by itself, and otherwise has none. In a one-room series, it can keep only the room that the series keeps, and has none if the series is displaced.
5. I'm on the list of organizers to tell just when a meeting of mine that isn't over no longer has its announced room, even if it's left with none. A meeting is listed as gained just when it had no announced room and now has one.
6. I'm not moved or left without a room for nothing. Here a one-room series counts as one meeting, which needs its room on every date that isn't over, and a displaced meeting counts as gained.
    - Unless my meeting is over, I'm not left without a room while a suitable one is free, or moved out of a kept room that then stays free. If I was displaced, I get the room that I asked for if it suits me and ends up free.
    - I'm only moved if a gain depends on it: no meetings could go back to their kept rooms, alone or together, while the rest stay where they are. So if every announced meeting is canceled or passes step 1, and nothing is gained, nobody moves.
    - I'm not moved when the one meeting in my way could have another suitable room that's free, or that would be once I had gone back. That holds whether it was gained or moved, and whatever the bounds.
7. With `--from`, if I pass step 1, I still have a room, whatever others book. Rooms are given in the order below, and what first fit would choose gives no claim to one. A meeting matches the entry with its booking's id that starts on the same date, and an entry that matches nothing was canceled.
    - Step 1. A meeting keeps its announced room if it lies within its announced hours, and that room still exists and suits it. A one-room series does so only if all of its dates that aren't over do, in one room.
    - Step 2. Each other meeting with an announced room keeps it if it suits and is still free. They take turns in the order that waiting meetings do. A one-room series counts here if any of its dates has an announced room, even one that's over. On all of its dates that aren't over, it asks for the room of the first of them that has one, or failing that, of its last date that has one. Its date that's over holds its room against a meeting that's under way, unless the series is displaced. So whoever is turned away asks once more at the end of the step.
    - Step 3. Those that step 2 turned away are *displaced*, and wait ahead of all others, whatever their size.
    - Step 4. New meetings, and those that had no room, wait behind them.
8. A meeting that's over and has no room has the obstacle `over`, whatever else is in its way. If at some minute of a waiting meeting no chain of allowed moves could reach an empty room, its reason is "the rooms that suit it can't be spared", unless no room suits it or its own dates overlap. That goes by one minute at a time.
9. If TIME is before every meeting's start, the answer is the same as without the option.
10. A series is refused if it has no date at all, even a canceled one, or more than 1,000 meetings. No other is refused for its number of dates.
11. A REPORT is refused if it can't be read, lacks `meetings` or an entry's `booking`, `start`, `end` or `room`, has a name or times that would be refused in the bookings, has two entries for one booking on one date, or has two that overlap in one room, even canceled ones. Nothing else in it is read.

## Other rules that a user would notice
### Input
- Times have no zone, so a series keeps its time of day when the clocks change. A meeting may run past midnight, and may start in a room at the minute that another ends.
- A monthly series skips a month that's too short for its day, and that month doesn't count toward `count`. A date in `except` does count, and one that isn't a date of the series is ignored.
- Weeks begin on Monday. If `weekdays` leaves out the day of `start`, the series begins on the next day that it lists in a week when it meets. The `interval` counts from the week of `start`, so a series for every other Monday that starts on a Sunday first meets eight days later.
- `until` includes its date, and goes by when a meeting starts. A series is refused if a meeting that isn't canceled would end after the year 9999. One that's also too long may be refused for either reason.
- Names, ids and equipment are compared exactly, so "Screen" isn't "screen". A blank name, one with a control character, a repeated room name or booking id, and an unknown field are all refused.
- If several bookings or entries are bad, the message names any one of them.

### Series
- The old module gives a one-room series the first room that's free on every date.
- A one-room series gets no room if two of its dates that aren't over overlap each other.
- Each date of any other series moves or stays by itself, so the series may end up in several rooms.

### Rerunning with `--from`
- A meeting that comes to start on another date is new, even an overnight one that's cut to start after midnight.
- A meeting that's under way is displaced if it's made longer and runs into another, even one that's over. It then needs a room for all of its hours.
- A one-room series that keeps its room in step 2 takes it on every date that isn't over, even one that's under way and was announced elsewhere.
- A one-room series whose dates are all over keeps the room of its last date that has an announced one, if that still exists and suits it. Dates that were announced elsewhere then have none.
- If a booking's organizer has changed since REPORT, it's the new one who is told.
- The old module's dates and its lists of suitable rooms are still checked, but its choice of rooms is neither used nor checked.

### The search
- Of the meetings that wait for a room, the one that brings more people goes first, counting a one-room series once for each date that isn't over. On a tie, it's the earlier booking in the file. The displaced go in that order among themselves, both as they wait and when two ask for a room that ends up free.
- The search keeps the first chain that works. Shorter chains are tried first, and among those, the room whose clearing adds fewest meetings to the notices, which counts just the dates that are in their announced room.
- A meeting that moves takes the smallest suitable room that's free, and of those the one with least equipment. One that gives way so that another can stay chooses in the same way, unless its own kept room ends up free. No gain is given up to spare a move.
- A displaced meeting only goes to the room that it asked for once nothing more can be gained and no move can be spared.
- A room isn't tried if a started meeting would have to leave it, so it uses none of `--max-tries`.
- If started meetings block one of a meeting's two rooms early on and the other later, its reason is "no chain of moves was found", whatever the bounds.
