// Which rooms suit a booking, and the check on the old module's lists of them. A list that left a
// room out would keep the search from using it, and no schedule would look wrong.
import ./office { Booking, Office, Room }

pub spec fn meets_needs(room: Room, booking: Booking) -> Bool {
  booking.attendees <= room.seats and every item in booking.equipment { room.equipment.has(item) }
}

pub spec fn lists_suitable_rooms(office: Office, lists: [List<Size>]) -> Bool {
  lists.size == office.bookings.size and every booking, listed in lists {
    is_right_list(office.rooms, office.bookings[booking], listed)
  }
}

pub spec fn is_right_list(rooms: [Room], booking: Booking, listed: [Size]) -> Bool {
  (every room in listed { room < rooms.size })
    and every number, room in rooms { listed.has(number) == meets_needs(room, booking) }
}

pub type BadFilter = wrong_size | wrong_rooms(id: Text)

pub BadFilter is Shown {
  fn text(self) -> LogLine {
    match self {
      :wrong_size => "there isn't one list of rooms for each booking"
      :wrong_rooms(id) => "the rooms that are listed for {id} aren't just those that suit it"
    }
  }
}

pub fn check_lists(office: Office, lists: [List<Size>]) {
  claim succeeds == lists_suitable_rooms(office, lists)

  if lists.size != office.bookings.size { fail BadFilter.wrong_size }
  for number, booking in office.bookings {
    if not has_right_rooms(office.rooms, booking, lists[number]) {
      fail BadFilter.wrong_rooms(booking.id)
    }
  }
}

fn has_right_rooms(rooms: [Room], booking: Booking, listed: [Size]) -> Bool {
  claim result == is_right_list(rooms, booking, listed)

  members = Set.of(listed)
  for number, room in rooms {
    if members.has(number) != suits(room, booking) { return false }
  }

  listed.all(room => room < rooms.size)
}

pub fn suits(room: Room, booking: Booking) -> Bool {
  claim result == meets_needs(room, booking)

  room.seats >= booking.attendees and booking.equipment.all(item => room.equipment.has(item))
}
