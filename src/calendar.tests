import ./helpers { daily, expand, hour, once, one_each }
import ./office { Repeat }

fn calendar_of(meetings: List<Meeting>) -> Calendar {
  bookings = [daily(once("series", 1, 9, 10), 2), once("single", 1, 9, 11)]
  Calendar(Office { rooms: [], bookings }, meetings, one_each([[], []]))
}

fn meeting(booking: Size, from: Int, to: Int) -> Meeting {
  Meeting { booking, start: hour(from), end: hour(to) }
}

test "meetings at their booked times are accepted" {
  calendar = calendar_of([meeting(0, 9, 10), meeting(1, 9, 11), meeting(0, 33, 34)])
  expect calendar.booking(1).id == "single" and calendar.booking(2).id == "series"
}

test "a meeting that's late, long or on an impossible date is refused" {
  expect calendar_of([meeting(0, 10, 11)]) fails :wrong_time("series")
  expect calendar_of([meeting(0, 9, 11)]) fails :wrong_time("series")
  expect calendar_of([meeting(0, -15, -14)]) fails :wrong_time("series")
  expect calendar_of([meeting(1, 33, 35)]) fails :wrong_time("single")
}

test "meetings that nobody booked, or that are out of order, are refused" {
  expect calendar_of([meeting(2, 9, 10)]) fails :unknown_booking
  expect calendar_of([meeting(0, 33, 34), meeting(0, 9, 10)]) fails :out_of_order
}

// A series on three Mondays, of which the second is canceled, is said to meet on these days.
fn weekly_on(days: List<Int>) -> Calendar {
  repeat = Repeat { period: :week, count: 3, canceled: [hour(7 * 24).date()] }
  office = Office { rooms: [], bookings: [Booking { ..once("weekly", 1, 9, 10), repeat }] }
  Calendar(office, days.map(day => meeting(0, 24 * day + 9, 24 * day + 10)), one_each([[]]))
}

test "a series has to have each date that was booked, once, and no other" {
  expect weekly_on([0, 14]).by_booking == [[0, 1]]
  expect weekly_on([0, 15]) fails :wrong_dates("weekly")      // on a Tuesday
  expect weekly_on([0, 7, 14]) fails :wrong_dates("weekly")   // on the canceled date
  expect weekly_on([0, 14, 21]) fails :wrong_dates("weekly")  // after its end
  expect weekly_on([0, 14, 14]) fails :wrong_dates("weekly")
  expect weekly_on([0]) fails :wrong_dates("weekly")
  expect weekly_on([]) fails :wrong_dates("weekly")
}

test "a single meeting that's missing or repeated is refused" {
  (first, single, second) = (meeting(0, 9, 10), meeting(1, 9, 11), meeting(0, 33, 34))
  expect calendar_of([first, second]) fails :wrong_dates("single")
  expect calendar_of([first, single, single, second]) fails :wrong_dates("single")
}

test "a one-room series overlaps itself only if a meeting lasts past the start of the next" {
  (hours, one_room) = (each(24, 25), each(true, false))
  calendar = expand(Office { rooms: [], bookings: [daily(once("a", 3, 0, hours), 2, one_room)] })
  expect calendar.overlaps_itself(0) == (hours == 25 and one_room)
}
