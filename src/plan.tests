import ./helpers { daily, expand, hall, hall_and_nook, nook, once }
import ./office { Office }
import ./wall_time { WallTime }

// In order of time, the meetings are: few, many, and few again.
pub fn sample(now: WallTime? = none) -> Calendar {
  bookings = [daily(once("few", 3, 9, 10), 2), once("many", 30, 9, 10)]
  expand(Office { rooms: hall_and_nook(), bookings }, now)
}

pub fn plan_of(kept: Schedule, after: Schedule) -> Plan {
  Plan(sample(), Baseline.of_first_fit(sample(), kept), after)
}

test "a fault in either schedule is refused, and so is a lost room" {
  expect plan_of([hall, hall, hall], [nook, hall, hall]) fails :old_schedule(
    :double_booked("many@2027-01-11T09:00")
  )
  expect plan_of([hall, none, hall], [hall, nook, hall]) fails :new_schedule(
    :unsuitable("many@2027-01-11T09:00")
  )
  expect plan_of([hall, none, hall], [none, hall, hall]) fails :lost_room("few@2027-01-11T09:00")
}

test "a plan that wastes a room is refused" {
  expect plan_of([hall, none, hall], [nook, none, hall]) fails :wasteful(
    :needless_move("few@2027-01-11T09:00")
  )
}

// `few` was announced in the hall, and so was `many`, which asks to keep it for longer.
pub fn contested() -> Baseline {
  Baseline {
    ..Baseline.of_first_fit(sample(), [hall, hall, hall]),
    promised: [hall, none, hall],
    kept: [hall, none, hall],
  }
}

test "a plan has to start with each promised room, and with no room that wasn't asked for" {
  stolen: Schedule = [each(none, some(Size(nook))), hall, hall]
  expect Plan(sample(), Baseline { ..contested(), kept: stolen }, stolen) fails :wrong_start(
    "few@2027-01-11T09:00"
  )

  unasked = Baseline {
    ..Baseline.of_first_fit(sample(), [nook, none, hall]),
    kept: [nook, hall, hall],
  }

  expect Plan(sample(), unasked, [nook, hall, hall]) fails :wrong_start("many@2027-01-11T09:00")
}

test "a displaced meeting has to get the room that it asked for if that's free" {
  displaced = Baseline { ..contested(), promised: [hall, none, none], kept: [hall, none, none] }
  expect Plan(sample(), displaced, [hall, none, nook]) fails :wasteful(
    :needless_move("few@2027-01-12T09:00")
  )
}
