import ./calendar { BadMeeting }
import ./helpers {
  ample, announce, busy_hour, changed_office, crowded_office, daily, expand, hall_and_nook, hour,
  keyed_room, keyholder, new_rooms, once, one_each, room, two_days,
}
import ./json_report
import ./model
import ./office { Booking, Repeat, Room }
import ./suitable { BadFilter }

test "the space goes to the larger group, and on a tie to the earlier booking" {
  few = once("few", 3, 9, 11)
  expect new_rooms(hall_and_nook(), [few, once("a", 20, 9, 11), once("b", 30, 10, 11)])
    == "few:Nook a:- b:Hall"
  expect new_rooms(hall_and_nook(), [few, once("a", 30, 10, 11), once("b", 30, 9, 11)])
    == "few:Nook b:- a:Hall"
}

test "a one-room series counts its people once for each date, and any other series doesn't" {
  rivals: List<Booking> = [once("few", 3, 9, 10), once("many", 30, 9, 10)]
  class = once("class", 12, 9, 10)
  expect new_rooms(hall_and_nook(), rivals + [daily(class, 3, one_room: true)])
    == "few:Nook many:- class:Hall class:Hall class:Hall"
  expect new_rooms(hall_and_nook(), rivals + [daily(class, 2, one_room: true)])
    == "few:Nook many:Hall class:- class:-"
  expect new_rooms(hall_and_nook(), rivals + [daily(class, 3)])
    == "few:Nook many:Hall class:- class:Hall class:Hall"
}

// Each guest needs a host's room, and a host can only move to the next host's room. So with chains
// of one link, each round has space for just the last guest that's still waiting.
fn staircase(steps: Size) -> Office {
  rooms = List.filled_by(steps + 1, n => room("r{n}", 1, ["guest{n}", "host{n}", "host{n - 1}"]))
  hosts = List.filled_by(steps, n => once("host{n}", 1, 0, n + 1, ["host{n}"]))
  guests = List.filled_by(steps, n => once("guest{n}", 1, n, n + 1, ["guest{n}"]))
  Office { rooms, bookings: hosts + guests }
}

test "a meeting is tried again for as long as others' chains open the way" {
  steps = each(2, 3, 10)
  expect reshuffle(staircase(steps), Bounds { ..ample, max_chain: 1 }).plan.gained().size == steps
}

test "a meeting that goes back to its kept room lets another go back too" {
  calendar = expand(Office {
    rooms: [room("A", 1), room("B", 1), room("C", 1)],
    bookings: [once("a", 1, 9, 10), once("b", 1, 9, 10)],
  })

  first_fit: List<Size?> = [0, 1]
  validate(calendar, first_fit)

  var board = Board(calendar, Baseline.of_first_fit(calendar, first_fit))
  board.move(PartyId.at(board.parties, 0), 2)
  board.move(PartyId.at(board.parties, 1), 0)
  undo_needless_moves(edit board)
  expect board.schedule() == first_fit
}

// `x` and `y` trade rooms so that `first` can have A. Then `second` pushes `first` out of A.
test "two meetings that traded rooms go back together once nobody needs the trade" {
  rooms = [
    keyed_room("A", ["x", "y", "dawn", "first", "second"]),
    keyed_room("B", ["x", "y"]),
    room("C", 2, ["first", "far"]),  // It is larger than A, so `first` tries it later.
    keyed_room("D", ["far", "last"]),
    keyed_room("Spare", ["dawn", "last"]),
  ]
  bookings = [
    keyholder("x", 10, 12),
    keyholder("y", 11, 13),
    keyholder("dawn", 8, 9),
    keyholder("far"),
    keyholder("last"),
    keyholder("first"),
  ]
  expect new_rooms(rooms, bookings) == "dawn:A far:C last:D first:A x:B y:A"
  expect new_rooms(rooms, bookings + [keyholder("second", 8, 10)])
    == "dawn:Spare second:A far:D last:Spare first:C x:A y:B"
}

// The workshop is gained by pushing the review out of Ash. Then the demo's chain empties Birch.
fn workshop_day() -> List<Booking> {
  [
    once("review", 3, 11, 13),
    once("catch-up", 3, 10, 12),
    once("workshop", 10, 11, 13),
    once("planning", 10, 9, 11),
    once("demo", 10, 10, 11),
  ]
}

fn ash_birch_and_nook() -> List<Room> { [room("Ash", 12), room("Birch", 12), room("Nook", 4)] }

test "a meeting stays if the gained one in its way can have another room" {
  expect new_rooms(ash_birch_and_nook(), workshop_day())
    == "planning:Ash catch-up:Nook demo:Birch review:Ash workshop:Birch"
}

test "a meeting stays if the moved one in its way can have another room" {
  bookings = [
    once("review", 3, 11, 13),
    once("catch-up", 3, 10, 12),
    once("interview", 3, 9, 11),
    once("pairing", 3, 9, 11),
    once("workshop", 10, 11, 13),
    once("lunch-talk", 6, 12, 14),
  ]
  expect new_rooms([room("Ash", 8), room("Birch", 12), room("Nook", 4)], bookings)
    == "interview:Birch pairing:Nook catch-up:Ash review:Nook workshop:Birch lunch-talk:Ash"
}

test "a one-room series stays if the one in its way can have another room on every date" {
  repeat = Repeat { period: :week, count: 2 }
  bookings = workshop_day().map(booking => Booking { ..booking, repeat, one_room: true })
  each_week = "planning:Ash catch-up:Nook demo:Birch review:Ash workshop:Birch"
  expect new_rooms(ash_birch_and_nook(), bookings) == "{each_week} {each_week}"
}

// Runs just the step that spares moves, on rooms that a search might have given.
fn after_sparing(office: Office, first_fit: List<Size?>, searched: List<Size?>) -> List<Size?> {
  calendar = expand(office)
  validate(calendar, first_fit)
  var board = Board(calendar, Baseline.of_first_fit(calendar, first_fit))
  for number in 0..searched.size { board.move(PartyId.at(board.parties, number), none) }
  for number, room in searched { board.move(PartyId.at(board.parties, number), room) }
  _ = spare_moves(edit board)
  board.schedule()
}

test "the one that gives way takes the smallest room that's free or about to be" {
  rooms = [room("Hall", 30), room("Studio", 20), room("Lab", 10, ["screen"]), room("Den", 10)]
  office = Office { rooms, bookings: [once("few", 3, 9, 10), once("new", 10, 9, 10)] }
  expect after_sparing(office, [0, none], [each(1, 2, 3), 0]) == [0, 3]
}

// `new` can only give way to `a` once `b` has gone back, and that frees the room that `c` had.
test "sparing one move lets others be spared or taken back" {
  rooms = [
    keyed_room("A", ["a", "new"]),
    keyed_room("B", ["b", "other"]),
    keyed_room("C", ["c", "a"]),
    keyed_room("D", ["b", "new"]),
    keyed_room("Spare", ["other"]),
    keyed_room("Attic", ["c"]),
  ]
  office = Office { rooms, bookings: ["a", "b", "c", "new", "other"].map(id => keyholder(id)) }
  expect after_sparing(office, [0, 1, 2, none, none], [2, 3, 5, 0, 1]) == [0, 1, 2, 3, 4]
}

test "a room that's freed by sparing a move goes to a meeting that's still waiting" {
  rooms = [room("Ash", 12, ["screen"]), room("Birch", 12), room("Nook", 4)]
  bookings = [once("few", 3, 9, 10), once("new", 10, 9, 11), once("talk", 10, 10, 11, ["screen"])]
  calendar = expand(Office { rooms, bookings })
  first_fit: List<Size?> = [0, none, none]
  validate(calendar, first_fit)

  var board = Board(calendar, Baseline.of_first_fit(calendar, first_fit))
  board.move(PartyId.at(board.parties, 0), 2)
  board.move(PartyId.at(board.parties, 1), 0)
  place_waiting(edit board, waiting_list(calendar, board), Bounds { max_chain: 0, max_tries: 0 })
  expect board.schedule() == [0, 1, 0]
}

test "whoever gets a room from a search that spares no moves has one in the plan" {
  bounds = Bounds { max_chain: each(1, 4), max_tries: 100 }
  for seed in 0..100 {
    plan = reshuffle(crowded_office(u64(seed), 16, 50), bounds).plan
    var board = Board(plan.calendar, Baseline.of_first_fit(plan.calendar, plan.kept))
    loop {
      waiting = waiting_list(plan.calendar, board)
      for party in waiting { _ = make_space(edit board, party, bounds) }
      if waiting_list(plan.calendar, board) == waiting { break }
      undo_needless_moves(edit board)
    }

    for meeting, room in board.schedule() { expect room is none or plan.after[meeting] is not none }
  }
}

test "a wrong answer from the old module is refused" {
  office = Office {
    rooms: hall_and_nook(),
    bookings: [once("few", 3, 9, 10), once("many", 30, 9, 10)],
  }

  right = Roombook.schedule(office)

  Roombook.schedule.answer_next(Answer { ..right, first_fit: [0, 0] })
  expect reshuffle(office, ample) fails BadPlan.old_schedule(
    :double_booked("many@2027-01-11T09:00")
  )

  Roombook.schedule.answer_next(Answer { ..right, suitable: one_each([[0, 1], [1]]) })
  expect reshuffle(office, ample) fails BadFilter.wrong_rooms("many")

  // With this list, `few` would have nowhere to go.
  Roombook.schedule.answer_next(Answer { ..right, suitable: one_each([[0], [0]]) })
  expect reshuffle(office, ample) fails BadFilter.wrong_rooms("few")
}

test "whatever the old module answers, a wrong part of it is refused by its check" (drawn: Answer) {
  office = Office { rooms: hall_and_nook(), bookings: [once("many", 30, 9, 10)] }
  right = Roombook.schedule(office)

  Roombook.schedule.answer_next(Answer { ..right, meetings: drawn.meetings })
  meetings_pass = drawn.meetings == right.meetings
  expect refuser(office) == if meetings_pass { "nobody" } else { "calendar" }

  Roombook.schedule.answer_next(Answer { ..right, suitable: drawn.suitable })
  lists_pass = drawn.suitable.list_of is [list]
    and drawn.suitable.lists.get(list) is some(rooms)
    and Set.of(rooms).keys() == [0]
  expect refuser(office) == if lists_pass { "nobody" } else { "filter" }

  Roombook.schedule.answer_next(Answer { ..right, first_fit: drawn.first_fit })
  rooms_pass = drawn.first_fit == [0] or drawn.first_fit == [none]
  expect refuser(office) == if rooms_pass { "nobody" } else { "schedule" }
}

fn refuser(office: Office) -> Text {
  _ = reshuffle(office, ample) catch e {
    return match e {
      BadMeeting(_) => "calendar"
      BadFilter(_) => "filter"
      BadPlan(:old_schedule(_)) => "schedule"
      else => "{e}"
    }
  }

  "nobody"
}

test "an announced room is kept, whatever first fit would choose and however large a newcomer is" {
  bookings = [once("many", 30, 9, 10), once("five", 5, 9, 10), once("few", 3, 11, 12)]
  from = announce([("five", 9, 10, "Hall"), ("few", 11, 12, "Nook")])
  expect new_rooms(hall_and_nook(), bookings, from: from) == "many:- five:Hall few:Nook"
}

test "a meeting within its hours keeps its room before a larger one that has grown longer" {
  from = announce([("many", 9, 10, "Hall"), ("five", 10, 11, "Hall")])
  expect new_rooms(hall_and_nook(), [once("many", 30, 9, 11), once("five", 5, 10, 11)], from: from)
    == "many:- five:Hall"
}

test "of two that grow into each other, the larger keeps the room, and on a tie the earlier" {
  from = announce([("a", 9, 10, "Hall"), ("b", 11, 12, "Hall")])
  (a, b) = (once("a", 20, 9, 11), once("b", 20, 10, 12))
  expect new_rooms(hall_and_nook(), [a, once("b", 21, 10, 12)], from: from) == "a:- b:Hall"
  expect new_rooms(hall_and_nook(), [a, b], from: from) == "a:Hall b:-"
  expect new_rooms(hall_and_nook(), [b, a], from: from) == "a:- b:Hall"
}

test "the displaced wait ahead of a larger newcomer, and by size among themselves" {
  from = announce([("five", 9, 10, each("Nook", "Attic")), ("six", 9, 10, "Cellar")])
  bookings: List<Booking> = [once("many", 30, 9, 10), once("five", 5, 9, 10)]
  expect new_rooms(hall_and_nook(), bookings, from: from) == "many:- five:Hall"
  expect new_rooms(hall_and_nook(), bookings + [once("six", 6, 9, 10)], from: from)
    == "many:- five:- six:Hall"
}

// `long` is turned away from A by `early`, and takes B. Then `new` pushes `early` out of A.
test "a displaced meeting gets the room that it asked for if that ends up free" {
  rooms = [
    keyed_room("A", ["long", "early", "new"]),
    keyed_room("B", ["long"]),
    keyed_room("Spare", ["early"]),
  ]
  from = announce([("early", 8, 10, "A"), ("long", 10, 11, "A")])
  bookings: List<Booking> = [keyholder("early", 8, 10), keyholder("long")]
  expect new_rooms(rooms, bookings, from: from) == "early:A long:B"
  expect new_rooms(rooms, bookings + [keyholder("new", 8, 9)], from: from)
    == "early:Spare new:A long:A"
}

test "first fit's rooms aren't looked at when others were announced" {
  office = Office { rooms: hall_and_nook(), bookings: [once("few", 3, 9, 10)] }
  Roombook.schedule.answer_next(Answer { ..Roombook.schedule(office), first_fit: [7, 7] })
  expect reshuffle(office, ample, announce([("few", 9, 10, "Hall")])).plan.after == [0]
}

test "a meeting stays from the minute that it starts, even once it's over" {
  bookings = [once("few", 3, 9, 11), once("many", 30, 10, 11)]
  expect new_rooms(hall_and_nook(), bookings, now: WallTime { minutes: hour(9).minutes - 1 })
    == "few:Nook many:Hall"
  expect new_rooms(hall_and_nook(), bookings, now: hour(each(9, 10, 100))) == "few:Hall many:-"
}

test "a series' later date may still move, unless the series needs one room" {
  (few, many) = (once("few", 3, 9, 10), once("many", 30, 33, 34))
  expect new_rooms(hall_and_nook(), [daily(few, 2), many], now: hour(12))
    == "few:Hall few:Nook many:Hall"

  office = Office { rooms: hall_and_nook(), bookings: [daily(few, 2, one_room: true), many] }
  Outcome { plan, obstacles } = reshuffle(office, ample, now: hour(12))
  expect plan.after == [0, 0, none] and obstacles.values() == [:no_space]
}

test "a started meeting stays in the room that it kept in step 2" {
  from = announce([("few", 9, 10, "Hall")])
  bookings = [once("few", 3, 9, 11), once("many", 30, 10, 11)]
  expect new_rooms(hall_and_nook(), bookings, from: from, now: hour(8)) == "few:Nook many:Hall"
  expect new_rooms(hall_and_nook(), bookings, from: from, now: hour(9)) == "few:Hall many:-"
}

// `early` is placed first, and takes A.
test "a started meeting that's displaced or new is placed, and may then give way" {
  rooms = [keyed_room("A", ["early", "late"]), room("B", 2, ["early"])]
  from = announce([(each("early", "canceled"), 9, 11, "Attic")])
  bookings = [keyholder("early"), keyholder("late", 10, 11)]
  expect new_rooms(rooms, bookings, from: from, now: hour(9)) == "early:B late:A"
}

test "a room with a started meeting is passed over at any link, and costs no try" {
  rooms = [
    keyed_room("A", ["new", "first"]),
    keyed_room("B", ["new", "later"]),
    keyed_room("C", ["later", "second"]),
    keyed_room("D", ["later", "last"]),
    keyed_room("Spare", ["first", "second", "last"]),
  ]
  bookings = ["first", "second"].map(id => keyholder(id))
    + ["later", "last", "new"].map(id => keyholder(id, 10, 11))

  // One try shows that B has no chain of one link, and the chain of two takes the others.
  expect new_rooms(rooms, bookings, Bounds { max_chain: 2, max_tries: 3 }, now: hour(9))
    == "first:A second:C later:D last:Spare new:B"
}

test "a meeting is over from the minute that it ends, and until then it waits" {
  (rooms, bookings, from) = (hall_and_nook(), [once("few", 3, 9, 10)], announce([]))
  expect new_rooms(rooms, bookings, from: from, now: WallTime { minutes: hour(10).minutes - 1 })
    == "few:Nook"
  expect new_rooms(rooms, bookings, from: from, now: hour(10)) == "few:-"
}

test "a one-room series counts its people on just the dates that aren't over" {
  bookings = [daily(once("class", 12, 9, 10), 3, one_room: true), once("many", 30, 57, 58)]
  expect new_rooms(hall_and_nook(), bookings, from: announce([]), now: hour(9))
    == "class:Hall class:Hall class:Hall many:-"
  expect new_rooms(hall_and_nook(), bookings, from: announce([]), now: hour(10))
    == "class:- class:- class:- many:Hall"
}

test "a one-room series that's turned away waits ahead, and its dates that are over have no room" {
  bookings = [
    daily(once("series", 3, 9, 10), 2, one_room: true),
    once("holder", 30, 33, 34),
    once("new", 4, 33, 34),
  ]
  from = announce([("series", 9, 10, "Hall"), ("holder", 33, 34, "Hall")])
  expect new_rooms(hall_and_nook(), bookings, from: from, now: hour(20))
    == "series:- series:Nook holder:Hall new:-"
}

test "a one-room series stays once its first date has started, even if that date had no room" {
  bookings = [daily(once("few", 3, 9, 10), 2, one_room: true), once("many", 30, 33, 34)]
  from = announce([("few", 33, 34, "Hall")])
  expect new_rooms(hall_and_nook(), bookings, from: from, now: hour(20)) == "few:- few:Hall many:-"
}

test "a one-room series gets a room once the dates that overlapped are over" {
  bookings = [daily(once("retreat", 3, 9, 34), 2, one_room: true)]
  expect new_rooms(hall_and_nook(), bookings, now: hour(33)) == "retreat:- retreat:-"
  expect new_rooms(hall_and_nook(), bookings, now: hour(34)) == "retreat:- retreat:Nook"

  from = announce([("retreat", 9, 34, "Hall")])
  expect new_rooms(hall_and_nook(), bookings, from: from, now: hour(34)) == "retreat:- retreat:Hall"
}

// `long` has been stretched back across the series' first date. If the series adds a second, that's
// taken, so it's displaced.
test "a date that's over holds its room against a meeting under way, unless it loses its claim" {
  from = announce([("series", 9, 10, "Hall"), ("long", 10, 12, "Hall"), ("rival", 33, 34, "Hall")])
  others: List<Booking> = [once("long", 4, 8, 12), once("new", 30, 11, 12)]
  bookings = others + [daily(once("series", 1, 9, 10), 2, one_room: true)]
  expect new_rooms(hall_and_nook(), bookings, from: from, now: hour(10))
    == "long:Nook series:Hall new:Hall series:Hall"
  expect new_rooms(
    hall_and_nook(),
    bookings + [once("rival", 30, 33, 34)],
    from: from,
    now: hour(10),
  ) == "long:Hall series:- new:- series:Nook rival:Hall"
}

// A needless move takes two chains that cross, which is rare, so this tries many large offices.
test "nobody is moved out of a room that then stays free" {
  for seed in 0..100 {
    plan = reshuffle(crowded_office(u64(seed), 16, 50), Bounds { ..ample, max_tries: 100 }).plan
    meetings = plan.calendar.meetings
    for meeting, kept_room in plan.kept {
      if kept_room is none or plan.after[meeting] == kept_room { continue }
      in_kept_room = List
        .filled_by(meetings.size, other => other)
        .filter(other => plan.after[other] == kept_room)
      expect model.party_of(plan, meeting)
        .any(member => in_kept_room.any(other => model.overlap(meetings[member], meetings[other])))
    }
  }
}

// These are rare too.
test "nobody is moved when the one meeting in their way could have another room" {
  bounds = each(Bounds { max_chain: 1, max_tries: 2 }, Bounds { max_chain: 4, max_tries: 100 })
  for seed in 100..200 {
    plan = reshuffle(crowded_office(u64(seed), 16, 40), bounds).plan
    for meeting in 0..plan.after.size { expect not model.can_be_spared(plan, meeting) }
  }
}

test "after any day's changes, rooms are kept as the steps say, and nothing is wasted" {
  bounds = Bounds { ..ample, max_chain: each(0, 1, 3) }
  for seed in 0..150 {
    office = crowded_office(u64(seed), 6, 16)
    (yesterday, Outcome { plan: today, .. }) =
      two_days(office, changed_office(u64(seed), office), bounds)
    (kept, displaced) = model.kept_rooms(yesterday, today)
    expect today.kept == kept
    for meeting, room in today.after {
      expect not model.can_be_spared(today, meeting)
      if room is none {
        expect kept[meeting] is none
        expect not model.has_chain(today, today.after, meeting, bounds.max_chain, [])
      }
    }

    for meeting in displaced {
      asked = model.asked_room(yesterday, today, meeting) else continue
      expect today.after[meeting] == asked
        or not model.has_space(today, today.after, asked, meeting)
    }

    // The first displaced meeting that has a free room is placed, whoever else wants it.
    first = displaced.first() else continue
    for number, room in today.calendar.office.rooms {
      if model.suits(room, today.calendar.booking(first))
          and model.has_space(today, kept, number, first) {
        expect today.after[first] is not none
      }
    }
  }
}

test "at any time, rooms are kept as the steps say, by the dates that aren't over" {
  for seed in 0..400 {
    now = hour([10, 12, 20, 34, 36, 44, 60, 100][seed % 8])
    office = crowded_office(u64(seed), 6, 16)
    (yesterday, Outcome { plan: today, .. }) =
      two_days(office, changed_office(u64(seed), office), now: now)
    expect today.kept == model.kept_rooms(yesterday, today).0
    for meeting in 0..today.after.size { expect not model.can_be_spared(today, meeting) }
  }
}

test "after any day's changes, the gains and notices compare each meeting with its own entry" (
  seed: u64,
) {
  now = each(none, some(hour(34)))
  office = crowded_office(seed, 6, 16)
  (yesterday, Outcome { plan: today, .. }) =
    two_days(office, changed_office(seed, office), now: now)
  var gained = List<Size>(), notices = Map<Text, List<Size>>()
  for meeting, room in today.after {
    had = model.entry_of(yesterday, today, meeting).map(((_, name)) => name)
    has = room.map(number => Text(today.calendar.office.rooms[number].name))
    expect today.baseline.announced[meeting].map(number => today.baseline.room_names[number]) == had
    if had == has or model.is_over(today, meeting) { continue }
    if had is none {
      gained.push(meeting)
    } else {
      notices.get_or_insert(today.calendar.booking(meeting).organizer, []).push(meeting)
    }
  }

  expect today.gained() == gained and today.notices() == notices
}

type Few = Int where 0 <= it <= 4

test "cancellations move nobody unless something is gained" (seed: u64, canceled: Few) {
  office = crowded_office(seed, 6, 16)
  today =
    two_days(office, Office { ..office, bookings: office.bookings[canceled..].reversed() }).1.plan
  expect today.notices().is_empty() or not today.gained().is_empty()
}

test "at any time, started meetings stay, and no simple chain of the others is missed" {
  (bounds, is_announced) = (Bounds { ..ample, max_chain: each(1, 3) }, each(false, true))
  for seed in 0..150 {
    office = crowded_office(u64(seed), 5, 12)
    changed = changed_office(u64(seed), office)
    plan = two_days(office, changed, bounds, busy_hour(seed), is_announced).1.plan
    if not is_announced or not model.has_past(plan) {
      expect plan.kept == two_days(office, changed, bounds, none, is_announced).1.plan.kept
    }

    pinned = model.pinned_meetings(plan, busy_hour(seed))
    for meeting, room in plan.after {
      expect room == plan.kept[meeting] or not pinned.has(meeting)
      expect room is not none
        or model.is_over(plan, meeting)
        or not model.has_chain(plan, plan.after, meeting, bounds.max_chain, pinned)
    }
  }
}

test "a time before every meeting's start changes nothing" (seed: u64, is_announced: Bool) {
  office = crowded_office(seed, 5, 12)
  changed = changed_office(seed, office)
  (_, without) = two_days(office, changed, ample, none, is_announced)
  now = WallTime { minutes: without.plan.calendar.meetings[0].start.minutes - 1 }
  (_, timed) = two_days(office, changed, ample, now, is_announced)
  expect json_report.as_json(timed) == json_report.as_json(without)
}

test "at any time, the past is left alone, and keeps no series out of a room or in two" {
  is_announced = each(false, true)
  for seed in 0..300 {
    now = hour([10, 11, 12, 13, 20, 34, 35, 36, 58, 60, 100][seed % 11])
    office = crowded_office(u64(seed), 5, 12)
    changed = changed_office(u64(seed), office)
    plan = two_days(office, changed, ample, now, is_announced).1.plan
    (meetings, listed) = (plan.calendar.meetings, plan.gained() + plan.notices().values().join([]))
    for meeting, given in plan.after {
      booking = plan.calendar.booking(meeting)
      dates = model.series_of(plan, meeting)
      expect Set.of(dates.filter_map(date => plan.after[date])).size <= 1

      if meetings[meeting].end.minutes <= now.minutes {
        expect not listed.has(meeting)
          and (given is none or given == plan.baseline.announced[meeting])
        continue
      }

      if given is not none { continue }
      needed = dates.filter(date => meetings[date].end.minutes > now.minutes)
      for number, room in plan.calendar.office.rooms {
        var has_clash = false
        for other, held in plan.after {
          if held != number and not needed.has(other) { continue }
          if needed.any(date => date != other and model.overlap(meetings[date], meetings[other])) {
            has_clash = true
          }
        }

        expect has_clash or not model.suits(room, booking)
      }
    }
  }
}
