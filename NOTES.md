# Notes

## Open questions about the spec
- **Does the old module know about one-room series?** The spec doesn't say. Here it does: it takes the first room that's free on every date, or places none of them. If it scattered such a series, rules 3 and 4 couldn't always both hold.
- **May a one-room series get only some of its dates?** Here it can't. It has one room on every date, or it waits.
- **Who goes first when two unplaced meetings want the same space?** Here it's the one that brings more people, counting a one-room series once for each date. On a tie, it's the earlier booking in the file.

## Rules that must always hold
1. No room holds two meetings at once.
2. My meeting's time never changes.
3. If the old module gave me a room, I still have one, and any room that I'm given has the seats and the equipment that I asked for.
4. If my series needs one room, it has the same room on every date.
5. If my meeting moves, I'm on the list of organizers to tell, and otherwise I'm not. A meeting is listed as gained just when it had no room and now has one.
6. I'm not moved out of a room that then stays free, and I'm not left without a room while a suitable one is free.
