// Who keeps an announced room, and who is displaced.
import ./helpers {
  ample, announce, changed_office, crowded_office, daily, hall_and_nook, hour, new_rooms, once,
  two_days,
}
import ./model
import ./office { Booking }
import ./search { Bounds }

test "an announced room is kept, whatever first fit would choose and however large a newcomer is" {
  bookings = [once("many", 30, 9, 10), once("five", 5, 9, 10), once("few", 3, 11, 12)]
  from = announce([("five", 9, 10, "Hall"), ("few", 11, 12, "Nook")])
  expect new_rooms(hall_and_nook(), bookings, from: from) == "many:- five:Hall few:Nook"
}

test "a meeting within its hours keeps its room before a larger one that has grown longer" {
  from = announce([("many", 9, 10, "Hall"), ("five", 10, 11, "Hall")])
  expect new_rooms(hall_and_nook(), [once("many", 30, 9, 11), once("five", 5, 10, 11)], from: from)
    == "many:- five:Hall"
}

test "of two that grow into each other, the larger keeps the room, and on a tie the earlier" {
  from = announce([("a", 9, 10, "Hall"), ("b", 11, 12, "Hall")])
  (a, b) = (once("a", 20, 9, 11), once("b", 20, 10, 12))
  expect new_rooms(hall_and_nook(), [a, once("b", 21, 10, 12)], from: from) == "a:- b:Hall"
  expect new_rooms(hall_and_nook(), [a, b], from: from) == "a:Hall b:-"
  expect new_rooms(hall_and_nook(), [b, a], from: from) == "a:- b:Hall"
}

test "a one-room series that's turned away waits ahead, and its dates that are over have no room" {
  bookings = [
    daily(once("series", 3, 9, 10), 2, one_room: true),
    once("holder", 30, 33, 34),
    once("new", 4, 33, 34),
  ]
  from = announce([("series", 9, 10, "Hall"), ("holder", 33, 34, "Hall")])
  expect new_rooms(hall_and_nook(), bookings, from: from, now: hour(20))
    == "series:- series:Nook holder:Hall new:-"
}

// `long` has been stretched back across the series' first date. If the series adds a second, that's
// taken, so it's displaced.
test "a date that's over holds its room against a meeting under way, unless it loses its claim" {
  from = announce([("series", 9, 10, "Hall"), ("long", 10, 12, "Hall"), ("rival", 33, 34, "Hall")])
  others: List<Booking> = [once("long", 4, 8, 12), once("new", 30, 11, 12)]
  bookings = others + [daily(once("series", 1, 9, 10), 2, one_room: true)]
  expect new_rooms(hall_and_nook(), bookings, from: from, now: hour(10))
    == "long:Nook series:Hall new:Hall series:Hall"
  expect new_rooms(
    hall_and_nook(),
    bookings + [once("rival", 30, 33, 34)],
    from: from,
    now: hour(10),
  ) == "long:Hall series:- new:- series:Nook rival:Hall"
}

test "after any day's changes, rooms are kept as the steps say, and nothing is wasted" {
  bounds = Bounds { ..ample, max_chain: each(0, 1, 3) }
  for seed in 0..150 {
    office = crowded_office(u64(seed), 6, 16)
    (yesterday, outcome) = two_days(office, changed_office(u64(seed), office), bounds)
    today = outcome.plan
    (kept, displaced) = model.kept_rooms(yesterday, today)
    expect today.baseline.kept == kept
    for meeting, room in today.after {
      expect not model.can_be_spared(today, meeting)
      if room is none {
        expect kept[meeting] is none
        expect not model.has_chain(today, today.after, meeting, bounds.max_chain, [])
      }
    }

    for meeting in displaced {
      asked = model.asked_room(yesterday, today, meeting) else continue
      expect today.after[meeting] == asked
        or not model.has_space(today, today.after, asked, meeting)
    }

    // The first displaced meeting that has a free room is placed, whoever else wants it.
    first = displaced.first() else continue
    for number, room in today.calendar.office.rooms {
      if model.suits(room, today.calendar.booking(first))
          and model.has_space(today, kept, number, first) {
        expect today.after[first] is not none
      }
    }
  }
}

test "at any time, rooms are kept as the steps say, by the dates that aren't over" {
  for seed in 0..400 {
    now = hour([10, 12, 20, 34, 36, 44, 60, 100][seed % 8])
    office = crowded_office(u64(seed), 6, 16)
    (yesterday, outcome) = two_days(office, changed_office(u64(seed), office), now: now)
    today = outcome.plan
    expect today.baseline.kept == model.kept_rooms(yesterday, today).0
    for meeting in 0..today.after.size { expect not model.can_be_spared(today, meeting) }
  }
}
