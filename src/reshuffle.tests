import ./calendar { BadMeeting }
import ./helpers {
  ample, announce, changed_office, crowded_office, expand, hall_and_nook, hour, keyed_room,
  keyholder, new_rooms, once, one_each, room, two_days,
}
import ./model
import ./office { Booking, Repeat, Room }
import ./suitable { BadFilter }

// Each guest needs a host's room, and a host can only move to the next host's room. So with chains
// of one link, each round has space for just the last guest that's still waiting.
fn staircase(steps: Size) -> Office {
  rooms = List.filled_by(steps + 1, n => room("r{n}", 1, ["guest{n}", "host{n}", "host{n - 1}"]))
  hosts = List.filled_by(steps, n => once("host{n}", 1, 0, n + 1, ["host{n}"]))
  guests = List.filled_by(steps, n => once("guest{n}", 1, n, n + 1, ["guest{n}"]))
  Office { rooms, bookings: hosts + guests }
}

test "a meeting is tried again for as long as others' chains open the way" {
  steps = each(2, 3, 10)
  expect reshuffle(staircase(steps), Bounds { ..ample, max_chain: 1 }).plan.gained().size == steps
}

test "a meeting that goes back to its kept room lets another go back too" {
  calendar = expand(Office {
    rooms: [room("A", 1), room("B", 1), room("C", 1)],
    bookings: [once("a", 1, 9, 10), once("b", 1, 9, 10)],
  })

  first_fit: List<Size?> = [0, 1]
  validate(calendar, first_fit)

  var board = Board(calendar, Baseline.of_first_fit(calendar, first_fit))
  board.move(PartyId.at(board.parties, 0), 2)
  board.move(PartyId.at(board.parties, 1), 0)
  undo_needless_moves(edit board)
  expect board.schedule() == first_fit
}

// `x` and `y` trade rooms so that `first` can have A. Then `second` pushes `first` out of A.
test "two meetings that traded rooms go back together once nobody needs the trade" {
  rooms = [
    keyed_room("A", ["x", "y", "dawn", "first", "second"]),
    keyed_room("B", ["x", "y"]),
    room("C", 2, ["first", "far"]),  // It is larger than A, so `first` tries it later.
    keyed_room("D", ["far", "last"]),
    keyed_room("Spare", ["dawn", "last"]),
  ]
  bookings = [
    keyholder("x", 10, 12),
    keyholder("y", 11, 13),
    keyholder("dawn", 8, 9),
    keyholder("far"),
    keyholder("last"),
    keyholder("first"),
  ]
  expect new_rooms(rooms, bookings) == "dawn:A far:C last:D first:A x:B y:A"
  expect new_rooms(rooms, bookings + [keyholder("second", 8, 10)])
    == "dawn:Spare second:A far:D last:Spare first:C x:A y:B"
}

// The workshop is gained by pushing the review out of Ash. Then the demo's chain empties Birch.
fn workshop_day() -> List<Booking> {
  [
    once("review", 3, 11, 13),
    once("catch-up", 3, 10, 12),
    once("workshop", 10, 11, 13),
    once("planning", 10, 9, 11),
    once("demo", 10, 10, 11),
  ]
}

fn ash_birch_and_nook() -> List<Room> { [room("Ash", 12), room("Birch", 12), room("Nook", 4)] }

test "a meeting stays if the gained one in its way can have another room" {
  expect new_rooms(ash_birch_and_nook(), workshop_day())
    == "planning:Ash catch-up:Nook demo:Birch review:Ash workshop:Birch"
}

test "a meeting stays if the moved one in its way can have another room" {
  bookings = [
    once("review", 3, 11, 13),
    once("catch-up", 3, 10, 12),
    once("interview", 3, 9, 11),
    once("pairing", 3, 9, 11),
    once("workshop", 10, 11, 13),
    once("lunch-talk", 6, 12, 14),
  ]
  expect new_rooms([room("Ash", 8), room("Birch", 12), room("Nook", 4)], bookings)
    == "interview:Birch pairing:Nook catch-up:Ash review:Nook workshop:Birch lunch-talk:Ash"
}

test "a one-room series stays if the one in its way can have another room on every date" {
  repeat = Repeat { period: :week, count: 2 }
  bookings = workshop_day().map(booking => Booking { ..booking, repeat, one_room: true })
  each_week = "planning:Ash catch-up:Nook demo:Birch review:Ash workshop:Birch"
  expect new_rooms(ash_birch_and_nook(), bookings) == "{each_week} {each_week}"
}

// Runs just the step that spares moves, on rooms that a search might have given.
fn after_sparing(office: Office, first_fit: List<Size?>, searched: List<Size?>) -> List<Size?> {
  calendar = expand(office)
  validate(calendar, first_fit)
  var board = Board(calendar, Baseline.of_first_fit(calendar, first_fit))
  for number in 0..searched.size { board.move(PartyId.at(board.parties, number), none) }
  for number, room in searched { board.move(PartyId.at(board.parties, number), room) }
  _ = spare_moves(edit board)
  board.schedule()
}

test "the one that gives way takes the smallest room that's free or about to be" {
  rooms = [room("Hall", 30), room("Studio", 20), room("Lab", 10, ["screen"]), room("Den", 10)]
  office = Office { rooms, bookings: [once("few", 3, 9, 10), once("new", 10, 9, 10)] }
  expect after_sparing(office, [0, none], [each(1, 2, 3), 0]) == [0, 3]
}

// `new` can only give way to `a` once `b` has gone back, and that frees the room that `c` had.
test "sparing one move lets others be spared or taken back" {
  rooms = [
    keyed_room("A", ["a", "new"]),
    keyed_room("B", ["b", "other"]),
    keyed_room("C", ["c", "a"]),
    keyed_room("D", ["b", "new"]),
    keyed_room("Spare", ["other"]),
    keyed_room("Attic", ["c"]),
  ]
  office = Office { rooms, bookings: ["a", "b", "c", "new", "other"].map(id => keyholder(id)) }
  expect after_sparing(office, [0, 1, 2, none, none], [2, 3, 5, 0, 1]) == [0, 1, 2, 3, 4]
}

test "a room that's freed by sparing a move goes to a meeting that's still waiting" {
  rooms = [room("Ash", 12, ["screen"]), room("Birch", 12), room("Nook", 4)]
  bookings = [once("few", 3, 9, 10), once("new", 10, 9, 11), once("talk", 10, 10, 11, ["screen"])]
  calendar = expand(Office { rooms, bookings })
  first_fit: List<Size?> = [0, none, none]
  validate(calendar, first_fit)

  var board = Board(calendar, Baseline.of_first_fit(calendar, first_fit))
  board.move(PartyId.at(board.parties, 0), 2)
  board.move(PartyId.at(board.parties, 1), 0)
  _ = place_waiting(edit board, [board.party_of[1], board.party_of[2]], Bounds {
    max_chain: 0,
    max_tries: 0,
  })

  expect board.schedule() == [0, 1, 0]
}

test "whoever gets a room from a search that spares no moves has one in the plan" {
  bounds = Bounds { max_chain: each(1, 4), max_tries: 100 }
  for seed in 0..100 {
    plan = reshuffle(crowded_office(u64(seed), 16, 50), bounds).plan
    var board = Board(plan.calendar, Baseline.of_first_fit(plan.calendar, plan.baseline.kept))
    loop {
      waiting = waiting_list(plan.calendar, plan.baseline.kept, board.schedule())
      for meeting in waiting { _ = make_space(edit board, board.party_of[meeting], bounds) }
      if waiting_list(plan.calendar, plan.baseline.kept, board.schedule()) == waiting { break }
      undo_needless_moves(edit board)
    }

    for meeting, room in board.schedule() { expect room is none or plan.after[meeting] is not none }
  }
}

test "a wrong answer from the old module is refused" {
  office = Office {
    rooms: hall_and_nook(),
    bookings: [once("few", 3, 9, 10), once("many", 30, 9, 10)],
  }

  right = Roombook.schedule(office)

  Roombook.schedule.answer_next(Answer { ..right, first_fit: [0, 0] })
  expect reshuffle(office, ample) fails BadPlan.old_schedule(
    :double_booked("many@2027-01-11T09:00")
  )

  Roombook.schedule.answer_next(Answer { ..right, suitable: one_each([[0, 1], [1]]) })
  expect reshuffle(office, ample) fails BadFilter.wrong_rooms("many")

  // With this list, `few` would have nowhere to go.
  Roombook.schedule.answer_next(Answer { ..right, suitable: one_each([[0], [0]]) })
  expect reshuffle(office, ample) fails BadFilter.wrong_rooms("few")
}

test "whatever the old module answers, a wrong part of it is refused by its check" (drawn: Answer) {
  office = Office { rooms: hall_and_nook(), bookings: [once("many", 30, 9, 10)] }
  right = Roombook.schedule(office)

  Roombook.schedule.answer_next(Answer { ..right, meetings: drawn.meetings })
  meetings_pass = drawn.meetings == right.meetings
  expect refuser(office) == if meetings_pass { "nobody" } else { "calendar" }

  Roombook.schedule.answer_next(Answer { ..right, suitable: drawn.suitable })
  lists_pass = drawn.suitable.list_of is [list]
    and drawn.suitable.lists.get(list) is some(rooms)
    and Set.of(rooms).keys() == [0]
  expect refuser(office) == if lists_pass { "nobody" } else { "filter" }

  Roombook.schedule.answer_next(Answer { ..right, first_fit: drawn.first_fit })
  rooms_pass = drawn.first_fit == [0] or drawn.first_fit == [none]
  expect refuser(office) == if rooms_pass { "nobody" } else { "schedule" }
}

fn refuser(office: Office) -> Text {
  _ = reshuffle(office, ample) catch e {
    return match e {
      BadMeeting(_) => "calendar"
      BadFilter(_) => "filter"
      BadPlan(:old_schedule(_)) => "schedule"
      else => "{e}"
    }
  }

  "nobody"
}

// `long` is turned away from A by `early`, and takes B. Then `new` pushes `early` out of A.
test "a displaced meeting gets the room that it asked for if that ends up free" {
  rooms = [
    keyed_room("A", ["long", "early", "new"]),
    keyed_room("B", ["long"]),
    keyed_room("Spare", ["early"]),
  ]
  from = announce([("early", 8, 10, "A"), ("long", 10, 11, "A")])
  bookings: List<Booking> = [keyholder("early", 8, 10), keyholder("long")]
  expect new_rooms(rooms, bookings, from: from) == "early:A long:B"
  expect new_rooms(rooms, bookings + [keyholder("new", 8, 9)], from: from)
    == "early:Spare new:A long:A"
}

test "first fit's rooms aren't looked at when others were announced" {
  office = Office { rooms: hall_and_nook(), bookings: [once("few", 3, 9, 10)] }
  Roombook.schedule.answer_next(Answer { ..Roombook.schedule(office), first_fit: [7, 7] })
  expect reshuffle(office, ample, announce([("few", 9, 10, "Hall")])).plan.after == [0]
}

// A needless move takes two chains that cross, which is rare, so this tries many large offices.
test "nobody is moved out of a room that then stays free" {
  for seed in 0..100 {
    plan = reshuffle(crowded_office(u64(seed), 16, 50), Bounds { ..ample, max_tries: 100 }).plan
    meetings = plan.calendar.meetings
    for meeting, kept_room in plan.baseline.kept {
      if kept_room is none or plan.after[meeting] == kept_room { continue }
      in_kept_room = List
        .filled_by(meetings.size, other => other)
        .filter(other => plan.after[other] == kept_room)
      expect model.party_of(plan, meeting)
        .any(member => in_kept_room.any(other => model.overlap(meetings[member], meetings[other])))
    }
  }
}

// These are rare too.
test "nobody is moved when the one meeting in their way could have another room" {
  bounds = each(Bounds { max_chain: 1, max_tries: 2 }, Bounds { max_chain: 4, max_tries: 100 })
  for seed in 100..200 {
    plan = reshuffle(crowded_office(u64(seed), 16, 40), bounds).plan
    for meeting in 0..plan.after.size { expect not model.can_be_spared(plan, meeting) }
  }
}

test "after any day's changes, the gains and notices compare each meeting with its own entry" (
  seed: u64,
) {
  now = each(none, some(hour(34)))
  office = crowded_office(seed, 6, 16)
  (yesterday, outcome) = two_days(office, changed_office(seed, office), now: now)
  today = outcome.plan
  var gained = List<Size>(), notices = Map<Text, List<Size>>()
  for meeting, room in today.after {
    had = model.entry_of(yesterday, today, meeting).map(((_, name)) => name)
    has = room.map(number => Text(today.calendar.office.rooms[number].name))
    expect today.baseline.announced[meeting].map(number => today.baseline.room_names[number]) == had
    if had == has or model.is_over(today, meeting) { continue }
    if had is none {
      gained.push(meeting)
    } else {
      notices.get_or_insert(today.calendar.booking(meeting).organizer, []).push(meeting)
    }
  }

  expect today.gained() == gained and today.notices() == notices
}

type Few = Int where 0 <= it <= 4

test "cancellations move nobody unless something is gained" (seed: u64, canceled: Few) {
  office = crowded_office(seed, 6, 16)
  today =
    two_days(office, Office { ..office, bookings: office.bookings[canceled..].reversed() }).1.plan
  expect today.notices().is_empty() or not today.gained().is_empty()
}
