// Which rooms suit a booking, and the check on the old module's lists of them. A list that left a
// room out would keep the search from using it, and no schedule would look wrong.
import ./office { Booking, Office, Room }

pub spec fn meets_needs(room: Room, booking: Booking) -> Bool {
  booking.attendees <= room.seats and every item in booking.equipment { room.equipment.has(item) }
}

// The rooms that passed the old module's filter. Bookings with the same needs share a list, since a
// large site has too many of both to keep one for each.
pub data Filter {
  lists: List<List<Size>>,
  list_of: List<Size>,  // for each booking, the index of its list
}

pub spec fn lists_suitable_rooms(office: Office, filter: Filter) -> Bool {
  filter.list_of.size == office.bookings.size and every booking, list in filter.list_of {
    list < filter.lists.size
      and is_right_list(office.rooms, office.bookings[booking], filter.lists[list])
  }
}

pub spec fn is_right_list(rooms: [Room], booking: Booking, listed: [Size]) -> Bool {
  (every room in listed { room < rooms.size })
    and every number, room in rooms { listed.has(number) == meets_needs(room, booking) }
}

pub type BadFilter = wrong_size | wrong_rooms(id: Text)

pub BadFilter is Shown {
  fn text(self) -> LogLine {
    match self {
      :wrong_size => "there isn't one list of rooms for each booking"
      :wrong_rooms(id) => "the rooms that are listed for {id} aren't just those that suit it"
    }
  }
}

pub fn check_lists(office: Office, filter: Filter) {
  claim succeeds == lists_suitable_rooms(office, filter)

  Office { rooms, bookings } = office
  if filter.list_of.size != bookings.size { fail BadFilter.wrong_size }
  var checked_for = Map<Size, Size>()  // By a list's index, a booking that it's right for.
  for number, booking in bookings {
    invariant every list, earlier in checked_for {
      earlier < number and filter.list_of[earlier] == list
    }

    list = filter.list_of[number]
    if checked_for.get(list) is some(earlier)
        and bookings[earlier].attendees == booking.attendees
        and bookings[earlier].equipment == booking.equipment {
      continue
    }

    listed = filter.lists.get(list) else fail BadFilter.wrong_size
    if not has_right_rooms(rooms, booking, listed) { fail BadFilter.wrong_rooms(booking.id) }
    checked_for[list] = number
  }
}

fn has_right_rooms(rooms: [Room], booking: Booking, listed: [Size]) -> Bool {
  claim result == is_right_list(rooms, booking, listed)

  members = Set.of(listed)
  for number, room in rooms {
    if members.has(number) != suits(room, booking) { return false }
  }

  listed.all(room => room < rooms.size)
}

pub fn suits(room: Room, booking: Booking) -> Bool {
  claim result == meets_needs(room, booking)

  room.seats >= booking.attendees and booking.equipment.all(item => room.equipment.has(item))
}
