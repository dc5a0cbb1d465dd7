import ./baseline { Baseline }
import ./helpers {
  ample, announce, crowded_office, expand, keyed_room, keyholder, new_rooms, once, room,
}
import ./model
import ./office { Booking, Office, Repeat, Room }
import ./reshuffle { reshuffle }
import ./schedule { validate }
import ./search { Bounds }

fn ash_birch_and_nook() -> List<Room> { [room("Ash", 12), room("Birch", 12), room("Nook", 4)] }

// The workshop is gained by pushing the review out of Ash. Then the demo's chain empties Birch.
fn workshop_day() -> List<Booking> {
  [
    once("review", 3, 11, 13),
    once("catch-up", 3, 10, 12),
    once("workshop", 10, 11, 13),
    once("planning", 10, 9, 11),
    once("demo", 10, 10, 11),
  ]
}

// Runs just the step that spares moves, on rooms that a search might have given.
fn after_sparing(office: Office, first_fit: List<Size?>, searched: List<Size?>) -> List<Size?> {
  calendar = expand(office)
  validate(calendar, first_fit)
  var board = Board(calendar, Baseline.of_first_fit(calendar, first_fit))
  for number in 0..searched.size { board.move(PartyId.at(board.parties, number), none) }
  for number, room in searched { board.move(PartyId.at(board.parties, number), room) }
  _ = spare_moves(edit board)
  board.schedule()
}

test "a meeting that goes back to its kept room lets another go back too" {
  calendar = expand(Office {
    rooms: [room("A", 1), room("B", 1), room("C", 1)],
    bookings: [once("a", 1, 9, 10), once("b", 1, 9, 10)],
  })

  first_fit: List<Size?> = [0, 1]
  validate(calendar, first_fit)

  var board = Board(calendar, Baseline.of_first_fit(calendar, first_fit))
  board.move(PartyId.at(board.parties, 0), 2)
  board.move(PartyId.at(board.parties, 1), 0)
  undo_needless_moves(edit board)
  expect board.schedule() == first_fit
}

// `x` and `y` trade rooms so that `first` can have A. Then `second` pushes `first` out of A.
test "two meetings that traded rooms go back together once nobody needs the trade" {
  rooms = [
    keyed_room("A", ["x", "y", "dawn", "first", "second"]),
    keyed_room("B", ["x", "y"]),
    room("C", 2, ["first", "far"]),  // It is larger than A, so `first` tries it later.
    keyed_room("D", ["far", "last"]),
    keyed_room("Spare", ["dawn", "last"]),
  ]
  bookings = [
    keyholder("x", 10, 12),
    keyholder("y", 11, 13),
    keyholder("dawn", 8, 9),
    keyholder("far"),
    keyholder("last"),
    keyholder("first"),
  ]
  expect new_rooms(rooms, bookings) == "dawn:A far:C last:D first:A x:B y:A"
  expect new_rooms(rooms, bookings + [keyholder("second", 8, 10)])
    == "dawn:Spare second:A far:D last:Spare first:C x:A y:B"
}

// A needless move takes two chains that cross, which is rare, so this tries many large offices.
test "nobody is moved out of a room that then stays free" {
  for seed in 0..100 {
    plan = reshuffle(crowded_office(u64(seed), 16, 50), Bounds { ..ample, max_tries: 100 }).plan
    meetings = plan.calendar.meetings
    for meeting, kept_room in plan.baseline.kept {
      if kept_room is none or plan.after[meeting] == kept_room { continue }
      in_kept_room = List
        .filled_by(meetings.size, other => other)
        .filter(other => plan.after[other] == kept_room)
      expect model.party_of(plan, meeting)
        .any(member => in_kept_room.any(other => model.overlap(meetings[member], meetings[other])))
    }
  }
}

test "a meeting stays if the gained one in its way can have another room" {
  expect new_rooms(ash_birch_and_nook(), workshop_day())
    == "planning:Ash catch-up:Nook demo:Birch review:Ash workshop:Birch"
}

test "a meeting stays if the moved one in its way can have another room" {
  bookings = [
    once("review", 3, 11, 13),
    once("catch-up", 3, 10, 12),
    once("interview", 3, 9, 11),
    once("pairing", 3, 9, 11),
    once("workshop", 10, 11, 13),
    once("lunch-talk", 6, 12, 14),
  ]
  expect new_rooms([room("Ash", 8), room("Birch", 12), room("Nook", 4)], bookings)
    == "interview:Birch pairing:Nook catch-up:Ash review:Nook workshop:Birch lunch-talk:Ash"
}

test "a one-room series stays if the one in its way can have another room on every date" {
  repeat = Repeat { period: :week, count: 2 }
  bookings = workshop_day().map(booking => Booking { ..booking, repeat, one_room: true })
  each_week = "planning:Ash catch-up:Nook demo:Birch review:Ash workshop:Birch"
  expect new_rooms(ash_birch_and_nook(), bookings) == "{each_week} {each_week}"
}

test "the one that gives way takes the smallest room that's free or about to be" {
  rooms = [room("Hall", 30), room("Studio", 20), room("Lab", 10, ["screen"]), room("Den", 10)]
  office = Office { rooms, bookings: [once("few", 3, 9, 10), once("new", 10, 9, 10)] }
  expect after_sparing(office, [0, none], [each(1, 2, 3), 0]) == [0, 3]
}

// `new` can only give way to `a` once `b` has gone back, and that frees the room that `c` had.
test "sparing one move lets others be spared or taken back" {
  rooms = [
    keyed_room("A", ["a", "new"]),
    keyed_room("B", ["b", "other"]),
    keyed_room("C", ["c", "a"]),
    keyed_room("D", ["b", "new"]),
    keyed_room("Spare", ["other"]),
    keyed_room("Attic", ["c"]),
  ]
  office = Office { rooms, bookings: ["a", "b", "c", "new", "other"].map(id => keyholder(id)) }
  expect after_sparing(office, [0, 1, 2, none, none], [2, 3, 5, 0, 1]) == [0, 1, 2, 3, 4]
}

// These are rare too.
test "nobody is moved when the one meeting in their way could have another room" {
  bounds = each(Bounds { max_chain: 1, max_tries: 2 }, Bounds { max_chain: 4, max_tries: 100 })
  for seed in 100..200 {
    plan = reshuffle(crowded_office(u64(seed), 16, 40), bounds).plan
    for meeting in 0..plan.after.size { expect not model.can_be_spared(plan, meeting) }
  }
}

// `long` is turned away from A by `early`, and takes B. Then `new` pushes `early` out of A.
test "a displaced meeting gets the room that it asked for if that ends up free" {
  rooms = [
    keyed_room("A", ["long", "early", "new"]),
    keyed_room("B", ["long"]),
    keyed_room("Spare", ["early"]),
  ]
  from = announce([("early", 8, 10, "A"), ("long", 10, 11, "A")])
  bookings: List<Booking> = [keyholder("early", 8, 10), keyholder("long")]
  expect new_rooms(rooms, bookings, from: from) == "early:A long:B"
  expect new_rooms(rooms, bookings + [keyholder("new", 8, 9)], from: from)
    == "early:Spare new:A long:A"
}
