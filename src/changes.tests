import ./helpers { changed_office, crowded_office, hall, hour, nook, two_days }
import ./model
import ./office { Office }
import ./plan { contested, plan_of, sample }

type Few = Int where 0 <= it <= 4

test "a plan lists what was gained, and only the dates that moved" {
  plan = plan_of([hall, none, hall], [nook, hall, hall])
  expect gains_of(plan) == [1]
  expect notices_of(plan).keys() == ["few-lead"] and notices_of(plan).values() == [[0]]
}

test "the gains and notices go by what was announced, and not by what was kept" {
  plan = Plan(sample(), contested(), [nook, hall, hall])
  expect gains_of(plan) == [] and notices_of(plan).values() == [[0]]
  expect notices_of(Plan(sample(), contested(), [hall, none, hall])).keys() == ["many-lead"]
}

test "after any day's changes, the gains and notices compare each meeting with its own entry" (
  seed: u64,
) {
  now = each(none, some(hour(34)))
  office = crowded_office(seed, 6, 16)
  (yesterday, outcome) = two_days(office, changed_office(seed, office), now: now)
  today = outcome.plan
  var gained = List<Size>(), notices = Map<Text, List<Size>>()
  for meeting, room in today.after {
    had = model.entry_of(yesterday, today, meeting).map(((_, name)) => name)
    has = room.map(number => Text(today.calendar.office.rooms[number].name))
    expect today.baseline.announced[meeting].map(number => today.baseline.room_names[number]) == had
    if had == has or model.is_over(today, meeting) { continue }
    if had is none {
      gained.push(meeting)
    } else {
      notices.get_or_insert(today.calendar.booking(meeting).organizer, []).push(meeting)
    }
  }

  expect gains_of(today) == gained and notices_of(today) == notices
}

test "cancellations move nobody unless something is gained" (seed: u64, canceled: Few) {
  office = crowded_office(seed, 6, 16)
  today =
    two_days(office, Office { ..office, bookings: office.bookings[canceled..].reversed() }).1.plan
  expect notices_of(today).is_empty() or not gains_of(today).is_empty()
}
