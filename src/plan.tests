import ./helpers { daily, expand, once, room }
import ./office { Office }

const hall = 0
const nook = 1

// In order of time, the meetings are: few, many, and few again.
fn plan_of(before: Schedule, after: Schedule) -> Plan {
  office = Office {
    rooms: [room("Hall", 30), room("Nook", 4)],
    bookings: [daily(once("few", 3, 9, 10), 2), once("many", 30, 9, 10)],
  }

  Plan(expand(office), before, after)
}

test "a plan lists what was gained, and only the dates that moved" {
  plan = plan_of([hall, none, hall], [nook, hall, hall])
  expect plan.gained() == [1]
  expect plan.notices().keys() == ["few-lead"] and plan.notices().values() == [[0]]
}

test "a fault in either schedule is refused, and so is a lost room" {
  expect plan_of([hall, hall, hall], [nook, hall, hall]) fails :old_schedule(
    :double_booked("many@2027-01-11T09:00")
  )
  expect plan_of([hall, none, hall], [hall, nook, hall]) fails :new_schedule(
    :unsuitable("many@2027-01-11T09:00")
  )
  expect plan_of([hall, none, hall], [none, hall, hall]) fails :lost_room("few@2027-01-11T09:00")
}

test "a plan that wastes a room is refused" {
  expect plan_of([hall, none, hall], [nook, none, hall]) fails :wasteful(
    :needless_move("few@2027-01-11T09:00")
  )
}
