import ./helpers { daily, hour, once }

fn calendar_of(meetings: List<Meeting>) -> Calendar {
  bookings = [daily(once("series", 1, 9, 10), 2), once("single", 1, 9, 11)]
  Calendar(Office { rooms: [], bookings }, meetings)
}

fn meeting(booking: Size, from: Int, to: Int) -> Meeting {
  Meeting { booking, start: hour(from), end: hour(to) }
}

test "meetings at their booked times are accepted" {
  calendar = calendar_of([meeting(0, 9, 10), meeting(1, 9, 11), meeting(0, 33, 34)])
  expect calendar.booking(1).id == "single" and calendar.booking(2).id == "series"
}

test "a meeting that's late, long or on an impossible date is refused" {
  expect calendar_of([meeting(0, 10, 11)]) fails :wrong_time("series")
  expect calendar_of([meeting(0, 9, 11)]) fails :wrong_time("series")
  expect calendar_of([meeting(0, -15, -14)]) fails :wrong_time("series")
  expect calendar_of([meeting(1, 33, 35)]) fails :wrong_time("single")
}

test "meetings that nobody booked, or that are out of order, are refused" {
  expect calendar_of([meeting(2, 9, 10)]) fails :unknown_booking
  expect calendar_of([meeting(0, 33, 34), meeting(0, 9, 10)]) fails :out_of_order
}
