import ./helpers { once, one_each, room }

fn check(lists: List<List<Size>>) {
  office = Office {
    rooms: [room("Hall", 30, ["Screen"]), room("Nook", 4, ["screen"])],
    bookings: [once("four", 4, 9, 10), once("five", 5, 9, 10), once("demo", 1, 9, 10, ["screen"])],
  }

  check_lists(office, one_each(lists))
}

test "the right rooms are accepted, in any order" {
  check([[0, 1], [0], [1]])
  check([[1, 0], [0], [1]])
}

test "a list that leaves a room out, or has one too many, is refused" {
  expect check([[0], [0], [1]]) fails :wrong_rooms("four")
  expect check([[0, 1], [], [1]]) fails :wrong_rooms("five")
  expect check([[0, 1], [0, 1], [1]]) fails :wrong_rooms("five")
  expect check([[0, 1], [0], [0, 1]]) fails :wrong_rooms("demo")
  expect check([[0, 1, 2], [0], [1]]) fails :wrong_rooms("four")
  expect check([[0, 1], [0]]) fails :wrong_size
}

test "bookings may share a list only if it's right for each" {
  office = Office {
    rooms: [room("Hall", 30), room("Nook", 4, ["screen"])],
    bookings: [once("four", 4, 9, 10), once("other", 4, 9, 10)],
  }

  shared_list = Filter { lists: [[0, 1]], list_of: [0, 0] }
  check_lists(office, shared_list)
  expect check_lists(office, Filter { ..shared_list, list_of: [0, 1] }) fails :wrong_size

  other = each(once("other", 5, 9, 10), once("other", 4, 9, 10, ["screen"]))
  changed = Office { ..office, bookings: [office.bookings[0], other] }
  expect check_lists(changed, shared_list) fails :wrong_rooms("other")
}
