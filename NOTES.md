# Notes

## Open questions about the spec
None.

## Rules that must always hold
1. No room holds two meetings at once.
2. My meeting's time never changes. It's on each date that I booked, once, and on no other.
3. If the old module gave me a room, I still have one, and any room that I'm given has the seats and the equipment that I asked for.
4. If my series needs one room, it has the same room on every date.
5. If my meeting moves, I'm on the list of organizers to tell, and otherwise I'm not. A meeting is listed as gained just when it had no room and now has one.
6. I'm not moved out of a room that then stays free, and I'm not left without a room while a suitable one is free. For a one-room series, a room is free only if it's free on every date.
7. I'm only moved if a gain depends on it: no meetings could go back to their old rooms, alone or together, while the rest stay where they are.
8. I'm not moved when the one meeting in my way could have another suitable room that's free, or that would be once I had gone back. That holds whether it was gained or moved, and whatever the bounds. A one-room series counts as one meeting on either side, and needs its room on every date.
9. If my booking is accepted, all of its dates are planned. A series is refused if it has no date at all, even a canceled one, or more than 1,000 meetings. No other is refused for its number of dates.

## Other rules that a user would notice
- A meeting may start in a room at the minute that another ends.
- Times have no zone, so a series keeps its time of day when the clocks change. A meeting may run past midnight.
- A monthly series skips a month that's too short for its day, and that month doesn't count toward `count`. A date in `except` does count, and one that isn't a date of the series is ignored.
- Weeks begin on Monday. If `weekdays` leaves out the day of `start`, the series begins on the next day that it lists in a week when it meets. The `interval` counts from the week of `start`, so a series for every other Monday that starts on a Sunday first meets eight days later.
- `until` includes its date, and goes by when a meeting starts. A series is refused if a meeting that isn't canceled would end after the year 9999. One that's also too long may be refused for either reason.
- The old module honors one-room series: it takes the first room that's free on every date.
- A one-room series gets all of its dates or none, in both schedules.
- A one-room series whose meetings overlap each other gets no room.
- Names, ids and equipment are compared exactly, so "Screen" isn't "screen". A blank name, one with a control character, a repeated room name or booking id, and an unknown field are all refused.
- Of the meetings that wait for a room, the one that brings more people goes first, counting a one-room series once for each date. On a tie, it's the earlier booking in the file.
- The search needn't be exhaustive. It keeps the first chain that works within its bounds, whose defaults are those in README.md.
- Shorter chains are tried first, and among those, the room whose clearing adds fewest meetings to the notices. A meeting that moves takes the smallest suitable room that's free, and of those the one with least equipment.
- A meeting that gives way so that another can stay chooses its room in the same way, unless its own old room ends up free. No gain is given up to spare a move.
- Each date of a series that isn't marked `one_room` moves or stays by itself, so the series may end up in several rooms.
- A meeting that the old module placed never gives up its place altogether, even to a larger one.
- A gained meeting isn't a move, so its organizer is listed with the gain and not among those to tell.
- If several bookings are bad, the message names any one of them.
- If the old module's schedule is invalid, or its dates or its lists of suitable rooms are wrong, the command stops and doesn't try to mend it.
