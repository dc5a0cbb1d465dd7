// Which chain the search takes, and how far it looks.
import ./changes { gains_of }
import ./helpers {
  ample, announce, crowded_office, daily, hall_and_nook, keyed_room, keyholder, new_rooms, once,
  room,
}
import ./model
import ./office { Office }
import ./reshuffle { reshuffle }

type Short = Int where 0 <= it <= 4
type Crowd = Int where 4 <= it <= 16

// Each meeting is in a room that's one size too large, so all must move for the last to be placed.
fn ladder(steps: Size) -> Office {
  rooms = List.filled_by(steps + 1, n => room("r{n}", 1, ["key{n}", "key{n + 1}"]))
  bookings = List.filled_by(steps + 1, n => once("b{n}", 1, 9, 10, ["key{(n + 1) % (steps + 1)}"]))
  Office { rooms, bookings }
}

test "three people give up the large room to thirty" {
  expect new_rooms(hall_and_nook(), [once("few", 3, 9, 10), once("many", 30, 9, 10)])
    == "few:Nook many:Hall"
}

test "nobody is turned out to make space" {
  expect new_rooms(hall_and_nook(), [once("five", 5, 9, 10), once("many", 30, 9, 10)])
    == "five:Hall many:-"
}

test "a one-room series moves on every date, and another only on the date that's needed" {
  many = once("many", 30, 9, 10)
  expect new_rooms(hall_and_nook(), [daily(once("few", 3, 9, 10), 2, one_room: true), many])
    == "few:Nook many:Hall few:Nook"
  expect new_rooms(hall_and_nook(), [daily(once("few", 3, 9, 10), 2), many])
    == "few:Nook many:Hall few:Hall"
}

test "a one-room series stays if one of its dates can't move" {
  rooms = [room("Hall", 30), room("Nook", 4, ["phone"])]
  series = daily(once("few", 3, 9, 10), 2, one_room: true)
  expect new_rooms(rooms, [series, once("call", 2, 33, 34, ["phone"]), once("many", 30, 9, 10)])
    == "few:Hall many:- few:Hall call:Nook"
}

test "a short chain is taken before a longer one that starts in an earlier room" {
  rooms = [
    keyed_room("A", ["new", "far"]),
    keyed_room("B", ["new", "near"]),
    keyed_room("C", ["far", "last"]),
    keyed_room("Spare", ["near", "last"]),
  ]
  bookings = [keyholder("far"), keyholder("near"), keyholder("last"), keyholder("new")]
  expect new_rooms(rooms, bookings) == "far:A near:Spare last:C new:B"
}

test "when two meetings are pushed out, each takes its own shortest chain" {
  rooms = [
    keyed_room("Wanted", ["new", "early", "late"]),
    keyed_room("A", ["early", "far"]),
    keyed_room("B", ["early", "near"]),
    keyed_room("C", ["far", "last"]),
    keyed_room("D", ["late", "first"]),
    keyed_room("E", ["first", "second"]),
    keyed_room("Spare", ["near", "last", "second"]),
  ]
  early = ["early", "far", "near", "last"].map(id => keyholder(id, 9, 10))
  late = ["late", "first", "second"].map(id => keyholder(id, 10, 11))
  expect new_rooms(rooms, early + late + [keyholder("new")])
    == "early:B far:A near:Spare last:C new:Wanted late:D first:E second:Spare"
}

test "the room that upsets fewest meetings is cleared" {
  rooms = [room("East", 30), room("West", 30), room("Nook", 4)]
  bookings = [
    daily(once("series", 3, 9, 10), 2, one_room: true),
    once("single", 3, 9, 10),
    once("many", 30, 9, 10),
  ]
  expect new_rooms(rooms, bookings) == "series:East single:Nook many:West series:East"
}

// `first` pushes the nomad to C. Then clearing either B or C for `second` moves two meetings.
test "a meeting that has moved already doesn't count against clearing its room" {
  rooms = [
    keyed_room("A", ["first", "nomad"]),
    keyed_room("B", ["second", "series"]),
    keyed_room("C", ["second", "nomad", "late"]),
    keyed_room("Spare", ["series", "nomad", "late"]),
  ]
  bookings = [
    keyholder("nomad", 9, 10),
    keyholder("first", 9, 10),
    daily(keyholder("series"), 2, one_room: true),
    keyholder("late", 10, 11),
    keyholder("second"),
  ]
  expect new_rooms(rooms, bookings) == "nomad:Spare first:A series:B second:C late:Spare series:B"
}

// The series keeps East on three dates, but only its first was announced there.
test "only the dates that are in their announced room count against clearing it" {
  rooms = [room("West", 30), room("East", 30), room("Nook", 4)]
  bookings = [
    daily(once("pair", 3, 9, 10), 2, one_room: true),
    daily(once("grown", 3, 9, 10), 3, one_room: true),
    once("many", 30, 9, 10),
  ]
  from = announce([("pair", 9, 10, "West"), ("pair", 33, 34, "West"), ("grown", 9, 10, "East")])
  expect new_rooms(rooms, bookings, from: from)
    == "pair:West grown:Nook many:East pair:West grown:Nook grown:Nook"
}

test "a meeting that moves takes the smallest free room that suits it, and then the plainest" {
  rooms = [
    room("Hall", 30),
    room("Studio", 10),
    room("Booth", 2),
    room("Lab", 4, ["screen"]),
    room("Nook", 4),
  ]
  expect new_rooms(rooms, [once("few", 3, 9, 10), once("many", 30, 9, 10)]) == "few:Nook many:Hall"
}

test "a chain is found just when it's within the bounds" {
  steps = each(1, 2, 5, 100)
  gains = (
    gains_of(reshuffle(ladder(steps), Bounds { ..ample, max_chain: steps }).plan).size,
    gains_of(reshuffle(ladder(steps), Bounds { ..ample, max_chain: steps - 1 }).plan).size,
    gains_of(reshuffle(ladder(steps), Bounds { max_chain: steps, max_tries: steps - 1 }).plan).size,
  )
  expect gains == (1, 0, 0)
}

test "a one-room series gets its tries for each date" {
  var office = ladder(2)
  office.bookings = office.bookings.map(booking => daily(booking, 20, one_room: booking.id == "b2"))
  expect gains_of(reshuffle(office, Bounds { max_chain: 2, max_tries: 2 }).plan).size == 20
  expect gains_of(reshuffle(office, Bounds { max_chain: 2, max_tries: 1 }).plan).size == 0
}

test "a long series can clear its room on every date, even with the tightest bounds" {
  bookings = [daily(once("few", 3, 9, 10), 50), daily(once("many", 30, 9, 10), 50, one_room: true)]
  expect new_rooms(hall_and_nook(), bookings, Bounds { max_chain: 1, max_tries: 1 })
    == List.filled(50, "few:Nook many:Hall").join(" ")
}

// Making a Plan validates both schedules, so this also tests that the search's answer always
// passes.
test "whoever is left without a room has no free room, and no simple chain to one" (
  seed: u64,
  crowd: Crowd,
  max_chain: Short,
) {
  plan = reshuffle(crowded_office(seed, 5, crowd), Bounds { ..ample, max_chain }).plan
  for meeting, room in plan.after {
    expect room is not none or not model.has_chain(plan, plan.after, meeting, max_chain, [])
  }
}

test "a search that runs out of tries still leaves a valid plan" (seed: u64, max_tries: Short) {
  plan = reshuffle(crowded_office(seed, 6, 20), Bounds { ..ample, max_tries }).plan
  for meeting, room in plan.after {
    expect room is not none or not model.has_chain(plan, plan.after, meeting, 0, [])
  }
}
