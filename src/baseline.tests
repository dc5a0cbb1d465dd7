import ./helpers { announce, daily, expand, hour, once, room }
import ./office { Booking, Office }
import ./wall_time { WallTime }

// Returns the announced, the promised and the asked room of each of a booking's dates.
fn claims_of(booking: Booking, entries: [(Str, Int, Int, Str)], now: WallTime? = none) -> Text {
  rooms = [room("Hall", 30, ["screen"]), room("Nook", 4)]
  calendar = expand(Office { rooms, bookings: [booking] }, now)
  Baseline { room_names, announced, promised, asked, .. } =
    Baseline.of_announcement(calendar, announce(entries))
  [announced, promised, asked]
    .map(
      schedule => schedule.map(room => room.map(number => room_names[number]) else "-").join(" ")
    )
    .join(" | ")
}

test "a meeting matches the entry with its id that starts on its date, at any hour" {
  expect claims_of(once("a", 3, 9, 10), [("a", 23, 30, "Nook")]) == "Nook | - | Nook"
  expect claims_of(once("a", 3, 24, 25), [("a", 23, 30, "Nook")]) == "- | - | -"
  expect claims_of(once("a", 3, 9, 10), [("b", 9, 10, "Nook")]) == "- | - | -"
}

test "a room is promised within the announced hours, and only asked for beyond them" {
  (from, to) = (each(8, 9, 10), each(11, 12, 13))
  expect claims_of(once("a", 4, from, to), [("a", 9, 12, "Nook")])
    == if from >= 9 and to <= 12 { "Nook | Nook | Nook" } else { "Nook | - | Nook" }
}

test "there's no claim to a room that's gone or no longer suits" {
  expect claims_of(once("a", 3, 9, 10), [("a", 9, 10, "Attic")]) == "Attic | - | -"
  expect claims_of(once("a", 5, 9, 10), [("a", 9, 10, "Nook")]) == "Nook | - | -"
  expect claims_of(once("a", 3, 9, 10, ["screen"]), [("a", 9, 10, "Nook")]) == "Nook | - | -"
}

test "each date of an ordinary series has its own claim" {
  entries = [("a", 9, 10, "Attic"), ("a", 33, 34, "Nook"), ("a", 58, 59, "Hall")]
  expect claims_of(daily(once("a", 3, 9, 10), 4), entries)
    == "Attic Nook Hall - | - Nook - - | - Nook Hall -"
}

test "a one-room series is only promised a room that all its dates had, for their hours" {
  series = daily(once("a", 3, 9, 10), 2, one_room: true)
  first = ("a", 9, 10, "Nook")
  expect claims_of(series, [first, ("a", 33, 34, "Nook"), ("a", 57, 58, "Hall")])
    == "Nook Nook | Nook Nook | Nook Nook"
  expect claims_of(series, [first, ("a", 34, 35, "Nook")]) == "Nook Nook | - - | Nook Nook"
  expect claims_of(series, [first, ("a", 33, 34, "Hall")]) == "Nook Hall | - - | Nook Nook"
  expect claims_of(series, [first]) == "Nook - | - - | Nook Nook"
}

test "a one-room series asks for its earliest announced room, or else for none" {
  series = daily(once("a", 3, 9, 10), 3, one_room: true)
  last = ("a", 57, 58, "Hall")
  expect claims_of(series, [("a", 33, 34, "Nook"), last]) == "- Nook Hall | - - - | Nook Nook Nook"
  expect claims_of(series, [("a", 33, 34, "Attic"), last]) == "- Attic Hall | - - - | - - -"
}

test "a one-room series that has come to overlap itself asks for no room" {
  series = daily(once("a", 3, 9, 34), 2, one_room: true)
  expect claims_of(series, [("a", 9, 10, "Nook"), ("a", 33, 34, "Nook")]) == "Nook Nook | - - | - -"
}

test "a meeting that's over only has a claim to its room if it passes step 1" {
  entries = [("a", 9, 10, "Nook")]
  expect claims_of(once("a", 3, 9, 10), entries, hour(11)) == "Nook | Nook | Nook"
  expect claims_of(once("a", 3, 9, 11), entries, hour(11)) == "Nook | - | -"
}

test "a one-room series passes step 1 by its dates that aren't over" {
  series = daily(once("a", 3, 9, 10), 4, one_room: true)
  entries = [
    ("a", 9, 10, "Hall"),
    ("a", 33, 34, "Nook"),
    ("a", 57, 58, "Nook"),
    ("a", 81, 82, "Nook"),
  ]
  expect claims_of(series, entries, hour(each(34, 100)))
    == "Hall Nook Nook Nook | - Nook Nook Nook | - Nook Nook Nook"
}

test "a one-room series asks for its next announced room, or failing that for its last" {
  series = daily(once("a", 3, 9, 10), 4, one_room: true)
  entries = [("a", 9, 10, "Nook"), ("a", 33, 34, "Hall"), ("a", 57, 58, "Nook")]
  expect claims_of(series, entries, hour(10)) == "Nook Hall Nook - | - - - - | - Hall Hall Hall"
  expect claims_of(series, entries[..2], hour(34)) == "Nook Hall - - | - - - - | - Hall Hall Hall"
  expect claims_of(series, entries, hour(100)) == "Nook Hall Nook - | - - - - | Nook - Nook -"
}
