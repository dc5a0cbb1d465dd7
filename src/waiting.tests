import ./helpers { announce, daily, hall_and_nook, hour, new_rooms, once }
import ./office { Booking }

test "the space goes to the larger group, and on a tie to the earlier booking" {
  few = once("few", 3, 9, 11)
  expect new_rooms(hall_and_nook(), [few, once("a", 20, 9, 11), once("b", 30, 10, 11)])
    == "few:Nook a:- b:Hall"
  expect new_rooms(hall_and_nook(), [few, once("a", 30, 10, 11), once("b", 30, 9, 11)])
    == "few:Nook b:- a:Hall"
}

test "a one-room series counts its people once for each date, and any other series doesn't" {
  rivals: List<Booking> = [once("few", 3, 9, 10), once("many", 30, 9, 10)]
  class = once("class", 12, 9, 10)
  expect new_rooms(hall_and_nook(), rivals + [daily(class, 3, one_room: true)])
    == "few:Nook many:- class:Hall class:Hall class:Hall"
  expect new_rooms(hall_and_nook(), rivals + [daily(class, 2, one_room: true)])
    == "few:Nook many:Hall class:- class:-"
  expect new_rooms(hall_and_nook(), rivals + [daily(class, 3)])
    == "few:Nook many:Hall class:- class:Hall class:Hall"
}

test "a one-room series counts its people on just the dates that aren't over" {
  bookings = [daily(once("class", 12, 9, 10), 3, one_room: true), once("many", 30, 57, 58)]
  expect new_rooms(hall_and_nook(), bookings, from: announce([]), now: hour(9))
    == "class:Hall class:Hall class:Hall many:-"
  expect new_rooms(hall_and_nook(), bookings, from: announce([]), now: hour(10))
    == "class:- class:- class:- many:Hall"
}

test "the displaced wait ahead of a larger newcomer, and by size among themselves" {
  from = announce([("five", 9, 10, each("Nook", "Attic")), ("six", 9, 10, "Cellar")])
  bookings: List<Booking> = [once("many", 30, 9, 10), once("five", 5, 9, 10)]
  expect new_rooms(hall_and_nook(), bookings, from: from) == "many:- five:Hall"
  expect new_rooms(hall_and_nook(), bookings + [once("six", 6, 9, 10)], from: from)
    == "many:- five:- six:Hall"
}
