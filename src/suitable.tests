import ./helpers { once, room }

fn check(lists: List<List<Size>>) {
  office = Office {
    rooms: [room("Hall", 30, ["Screen"]), room("Nook", 4, ["screen"])],
    bookings: [once("four", 4, 9, 10), once("five", 5, 9, 10), once("demo", 1, 9, 10, ["screen"])],
  }

  check_lists(office, lists)
}

test "the right rooms are accepted, in any order" {
  check([[0, 1], [0], [1]])
  check([[1, 0], [0], [1]])
}

test "a list that leaves a room out, or has one too many, is refused" {
  expect check([[0], [0], [1]]) fails :wrong_rooms("four")
  expect check([[0, 1], [], [1]]) fails :wrong_rooms("five")
  expect check([[0, 1], [0, 1], [1]]) fails :wrong_rooms("five")
  expect check([[0, 1], [0], [0, 1]]) fails :wrong_rooms("demo")
  expect check([[0, 1, 2], [0], [1]]) fails :wrong_rooms("four")
  expect check([[0, 1], [0]]) fails :wrong_size
}
