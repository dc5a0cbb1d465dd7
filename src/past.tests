import ./changes { gains_of, notices_of }
import ./helpers {
  ample, announce, busy_hour, changed_office, crowded_office, daily, expand, hall, hall_and_nook,
  hour, keyed_room, keyholder, new_rooms, nook, once, room, two_days,
}
import ./json_report
import ./model
import ./office { Office }
import ./plan { Plan, sample }
import ./reshuffle { reshuffle }
import ./schedule { Schedule }
import ./search { Bounds }
import ./wall_time { WallTime }

// The first date of `few` gives up the hall.
fn plan_at(now: WallTime?) -> Plan {
  kept: Schedule = [hall, none, hall]
  baseline = Baseline.of_first_fit(sample(), kept)
  Plan(sample(now), baseline, [nook, hall, hall])
}

test "a plan can't move a meeting from the minute that it starts, even once it's over" {
  expect gains_of(plan_at(none)) == [1]
  expect gains_of(plan_at(WallTime { minutes: hour(9).minutes - 1 })) == [1]
  expect plan_at(hour(each(9, 10, 100))) fails :untimely(:interrupted("few@2027-01-11T09:00"))
}

test "a one-room series can't move once its first date has started, even without a room" {
  bookings = [daily(once("few", 3, 9, 10), 2, one_room: true), once("many", 30, 33, 34)]
  calendar = expand(Office { rooms: hall_and_nook(), bookings }, hour(10))
  kept: Schedule = [none, hall, none]
  baseline = Baseline.of_first_fit(calendar, kept)
  expect Plan(calendar, baseline, [none, nook, hall]) fails :untimely(
    :interrupted("few@2027-01-12T09:00")
  )
}

test "a meeting that's over can't be given a room, even a free one, and needn't be" {
  kept: Schedule = [none, none, hall]
  baseline = Baseline.of_first_fit(sample(), kept)
  expect gains_of(Plan(sample(hour(10)), baseline, kept)) == []
  expect Plan(sample(hour(10)), baseline, [none, hall, hall]) fails :untimely(
    :placed_when_over("many@2027-01-11T09:00")
  )
}

test "a meeting stays from the minute that it starts, even once it's over" {
  bookings = [once("few", 3, 9, 11), once("many", 30, 10, 11)]
  expect new_rooms(hall_and_nook(), bookings, now: WallTime { minutes: hour(9).minutes - 1 })
    == "few:Nook many:Hall"
  expect new_rooms(hall_and_nook(), bookings, now: hour(each(9, 10, 100))) == "few:Hall many:-"
}

test "a series' later date may still move, unless the series needs one room" {
  (few, many) = (once("few", 3, 9, 10), once("many", 30, 33, 34))
  expect new_rooms(hall_and_nook(), [daily(few, 2), many], now: hour(12))
    == "few:Hall few:Nook many:Hall"

  office = Office { rooms: hall_and_nook(), bookings: [daily(few, 2, one_room: true), many] }
  outcome = reshuffle(office, ample, now: hour(12))
  expect outcome.plan.after == [0, 0, none] and outcome.obstacles.values() == [:no_space]
}

test "a one-room series stays once its first date has started, even if that date had no room" {
  bookings = [daily(once("few", 3, 9, 10), 2, one_room: true), once("many", 30, 33, 34)]
  from = announce([("few", 33, 34, "Hall")])
  expect new_rooms(hall_and_nook(), bookings, from: from, now: hour(20)) == "few:- few:Hall many:-"
}

test "a started meeting stays in the room that it kept in step 2" {
  from = announce([("few", 9, 10, "Hall")])
  bookings = [once("few", 3, 9, 11), once("many", 30, 10, 11)]
  expect new_rooms(hall_and_nook(), bookings, from: from, now: hour(8)) == "few:Nook many:Hall"
  expect new_rooms(hall_and_nook(), bookings, from: from, now: hour(9)) == "few:Hall many:-"
}

// `early` is placed first, and takes A.
test "a started meeting that's displaced or new is placed, and may then give way" {
  rooms = [keyed_room("A", ["early", "late"]), room("B", 2, ["early"])]
  from = announce([(each("early", "canceled"), 9, 11, "Attic")])
  bookings = [keyholder("early"), keyholder("late", 10, 11)]
  expect new_rooms(rooms, bookings, from: from, now: hour(9)) == "early:B late:A"
}

test "a room with a started meeting is passed over at any link, and costs no try" {
  rooms = [
    keyed_room("A", ["new", "first"]),
    keyed_room("B", ["new", "later"]),
    keyed_room("C", ["later", "second"]),
    keyed_room("D", ["later", "last"]),
    keyed_room("Spare", ["first", "second", "last"]),
  ]
  bookings = ["first", "second"].map(id => keyholder(id))
    + ["later", "last", "new"].map(id => keyholder(id, 10, 11))

  // One try shows that B has no chain of one link, and the chain of two takes the others.
  expect new_rooms(rooms, bookings, Bounds { max_chain: 2, max_tries: 3 }, now: hour(9))
    == "first:A second:C later:D last:Spare new:B"
}

test "at any time, started meetings stay, and no simple chain of the others is missed" {
  (bounds, is_announced) = (Bounds { ..ample, max_chain: each(1, 3) }, each(false, true))
  for seed in 0..150 {
    office = crowded_office(u64(seed), 5, 12)
    changed = changed_office(u64(seed), office)
    plan = two_days(office, changed, bounds, busy_hour(seed), is_announced).1.plan
    if not is_announced or not model.has_past(plan) {
      expect plan.baseline.kept
        == two_days(office, changed, bounds, none, is_announced).1.plan.baseline.kept
    }

    pinned = model.pinned_meetings(plan, busy_hour(seed))
    for meeting, room in plan.after {
      expect room == plan.baseline.kept[meeting] or not pinned.has(meeting)
      expect room is not none
        or model.is_over(plan, meeting)
        or not model.has_chain(plan, plan.after, meeting, bounds.max_chain, pinned)
    }
  }
}

test "a meeting is over from the minute that it ends, and until then it waits" {
  (rooms, bookings, from) = (hall_and_nook(), [once("few", 3, 9, 10)], announce([]))
  expect new_rooms(rooms, bookings, from: from, now: WallTime { minutes: hour(10).minutes - 1 })
    == "few:Nook"
  expect new_rooms(rooms, bookings, from: from, now: hour(10)) == "few:-"
}

test "a one-room series gets a room once the dates that overlapped are over" {
  bookings = [daily(once("retreat", 3, 9, 34), 2, one_room: true)]
  expect new_rooms(hall_and_nook(), bookings, now: hour(33)) == "retreat:- retreat:-"
  expect new_rooms(hall_and_nook(), bookings, now: hour(34)) == "retreat:- retreat:Nook"

  from = announce([("retreat", 9, 34, "Hall")])
  expect new_rooms(hall_and_nook(), bookings, from: from, now: hour(34)) == "retreat:- retreat:Hall"
}

test "at any time, the past is left alone, and keeps no series out of a room or in two" {
  is_announced = each(false, true)
  for seed in 0..300 {
    now = hour([10, 11, 12, 13, 20, 34, 35, 36, 58, 60, 100][seed % 11])
    office = crowded_office(u64(seed), 5, 12)
    changed = changed_office(u64(seed), office)
    plan = two_days(office, changed, ample, now, is_announced).1.plan
    (meetings, listed) =
      (plan.calendar.meetings, gains_of(plan) + notices_of(plan).values().join([]))
    for meeting, given in plan.after {
      booking = plan.calendar.booking(meeting)
      dates = model.series_of(plan, meeting)
      expect Set.of(dates.filter_map(date => plan.after[date])).size <= 1

      if meetings[meeting].end.minutes <= now.minutes {
        expect not listed.has(meeting)
          and (given is none or given == plan.baseline.announced[meeting])
        continue
      }

      if given is not none { continue }
      needed = dates.filter(date => meetings[date].end.minutes > now.minutes)
      for number, room in plan.calendar.office.rooms {
        var has_clash = false
        for other, held in plan.after {
          if held != number and not needed.has(other) { continue }
          if needed.any(date => date != other and model.overlap(meetings[date], meetings[other])) {
            has_clash = true
          }
        }

        expect has_clash or not model.suits(room, booking)
      }
    }
  }
}

test "a time before every meeting's start changes nothing" (seed: u64, is_announced: Bool) {
  office = crowded_office(seed, 5, 12)
  changed = changed_office(seed, office)
  (_, without) = two_days(office, changed, ample, none, is_announced)
  now = WallTime { minutes: without.plan.calendar.meetings[0].start.minutes - 1 }
  (_, timed) = two_days(office, changed, ample, now, is_announced)
  expect json_report.as_json(timed) == json_report.as_json(without)
}
