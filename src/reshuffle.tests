import ./calendar { BadMeeting }
import ./helpers { ample, announce, hall_and_nook, once, one_each }
import ./suitable { BadFilter }

fn refuser(office: Office) -> Text {
  _ = reshuffle(office, ample) catch e {
    return match e {
      BadMeeting(_) => "calendar"
      BadFilter(_) => "filter"
      BadPlan(:old_schedule(_)) => "schedule"
      else => "{e}"
    }
  }

  "nobody"
}

test "a wrong answer from the old module is refused" {
  office = Office {
    rooms: hall_and_nook(),
    bookings: [once("few", 3, 9, 10), once("many", 30, 9, 10)],
  }

  right = Roombook.schedule(office)

  Roombook.schedule.answer_next(Answer { ..right, first_fit: [0, 0] })
  expect reshuffle(office, ample) fails BadPlan.old_schedule(
    :double_booked("many@2027-01-11T09:00")
  )

  Roombook.schedule.answer_next(Answer { ..right, suitable: one_each([[0, 1], [1]]) })
  expect reshuffle(office, ample) fails BadFilter.wrong_rooms("many")

  // With this list, `few` would have nowhere to go.
  Roombook.schedule.answer_next(Answer { ..right, suitable: one_each([[0], [0]]) })
  expect reshuffle(office, ample) fails BadFilter.wrong_rooms("few")
}

test "whatever the old module answers, a wrong part of it is refused by its check" (drawn: Answer) {
  office = Office { rooms: hall_and_nook(), bookings: [once("many", 30, 9, 10)] }
  right = Roombook.schedule(office)

  Roombook.schedule.answer_next(Answer { ..right, meetings: drawn.meetings })
  meetings_pass = drawn.meetings == right.meetings
  expect refuser(office) == if meetings_pass { "nobody" } else { "calendar" }

  Roombook.schedule.answer_next(Answer { ..right, suitable: drawn.suitable })
  lists_pass = drawn.suitable.list_of is [list]
    and drawn.suitable.lists.get(list) is some(rooms)
    and Set.of(rooms).keys() == [0]
  expect refuser(office) == if lists_pass { "nobody" } else { "filter" }

  Roombook.schedule.answer_next(Answer { ..right, first_fit: drawn.first_fit })
  rooms_pass = drawn.first_fit == [0] or drawn.first_fit == [none]
  expect refuser(office) == if rooms_pass { "nobody" } else { "schedule" }
}

test "first fit's rooms aren't looked at when others were announced" {
  office = Office { rooms: hall_and_nook(), bookings: [once("few", 3, 9, 10)] }
  Roombook.schedule.answer_next(Answer { ..Roombook.schedule(office), first_fit: [7, 7] })
  expect reshuffle(office, ample, announce([("few", 9, 10, "Hall")])).plan.after == [0]
}
