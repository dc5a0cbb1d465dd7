// Ways to build offices and reshuffle them, for the other tests.
import random
import ./announcement { Announcement, Place }
import ./calendar { Calendar }
import ./json_report
import ./office { Booking, Name, Office, Positive, Repeat, Room }
import ./plan { Plan }
import ./reshuffle { Outcome, reshuffle }
import ./roombook { Roombook }
import ./search { Bounds }
import ./suitable { Filter }
import ./wall_time { WallTime }

// Returns the time that's so many hours after midnight on Monday, 2027-01-11.
pub fn hour(hours: Int) -> WallTime {
  monday = WallTime.read("2027-01-11T00:00") else panic("that's a time")
  WallTime { minutes: monday.minutes + hours * 60 }
}

pub fn room(name: Str, seats: Positive, equipment: List<Name> = []) -> Room {
  Room { name, seats, equipment }
}

pub fn hall_and_nook() -> List<Room> { [room("Hall", 30), room("Nook", 4)] }

// Their indexes, for a schedule.
pub const hall = 0
pub const nook = 1

// Returns a single meeting, whose organizer is named after it.
pub fn once(
  id: Str,
  attendees: Positive,
  from: Int,
  to: Int,
  equipment: List<Name> = [],
) -> Booking {
  Booking { id, organizer: "{id}-lead", attendees, equipment, start: hour(from), end: hour(to) }
}

// Whoever needs a key can use just the rooms that have it.
pub fn keyed_room(name: Str, keys: List<Name>) -> Room { room(name, 1, keys) }

pub fn keyholder(id: Str, from: Int = 9, to: Int = 11) -> Booking { once(id, 1, from, to, [id]) }

pub fn daily(first: Booking, count: Positive, one_room: Bool = false) -> Booking {
  Booking { ..first, repeat: Repeat { period: :day, count }, one_room }
}

// Returns an office whose bookings are packed into a few hours of three days, so that they compete.
// Some last overnight, and a series of those overlaps itself.
pub fn crowded_office(seed: u64, room_count: Int, booking_count: Int) -> Office {
  var rng = random.new(seed)
  rooms =
    List.filled_by(room_count, n => room("r{n}", 2 + rng.below(3), some_equipment(edit rng, 2)))
  bookings = List.filled_by(booking_count, n => {
    from = 24 * rng.below(2) + 9 + rng.below(4)
    hours = if rng.below(20) == 0 { 25 } else { 1 + rng.below(3) }
    var booking = once("b{n}", 1 + rng.below(4), from, from + hours, some_equipment(edit rng, 6))
    booking.organizer = "o{rng.below(3)}"
    if rng.below(2) == 0 { daily(booking, 2, one_room: rng.below(2) == 0) } else { booking }
  })

  Office { rooms, bookings }
}

// Returns an hour of the first or second morning, when a crowded office's meetings start.
pub fn busy_hour(seed: Int) -> WallTime { hour([9, 10, 11, 12, 33, 34, 35][seed % 7]) }

// Has each item one time in `odds`.
fn some_equipment(edit rng: random.Rng, odds: Positive) -> List<Name> {
  var equipment = List<Name>()
  for item in ["screen", "phone"] {
    if rng.below(odds) == 0 { equipment.push(item) }
  }

  equipment
}

// Gives each booking a list of rooms to itself.
pub fn one_each(lists: List<List<Size>>) -> Filter {
  Filter { lists, list_of: List.filled_by(lists.size, index => index) }
}

// Runs the real Go module, and returns the meetings that it expanded.
pub fn expand(office: Office, now: WallTime? = none) -> Calendar {
  answer = Roombook.schedule(office)
  Calendar(office, answer.meetings, answer.suitable, now)
}

// Each entry has a booking's id, the hours of its start and its end, and a room.
pub fn announce(entries: [(Str, Int, Int, Str)]) -> Announcement {
  var announcement = Announcement { places: Map() }
  for (id, from, to, name) in entries {
    announcement.places[(Text(id), hour(from).day())] = Place {
      room: name,
      start: hour(from),
      end: hour(to),
    }
  }

  announcement
}

// Returns an office after a busy day. Rooms close and shrink, and bookings are made, canceled,
// reordered and changed in every way.
pub fn changed_office(seed: u64, office: Office) -> Office {
  var rng = random.new(seed), rooms = List<Room>(), bookings = List<Booking>()
  for existing in office.rooms {
    match rng.below(12) {
      0 => {}
      1 => rooms.push(Room { ..existing, seats: 2 })
      else => rooms.push(existing)
    }
  }

  for old_booking in office.bookings {
    var booking = old_booking
    match rng.below(16) {
      0 => continue
      1 => booking.attendees = 1 + rng.below(4)
      2 => booking.equipment = some_equipment(edit rng, 2)
      3 | 4 => booking.start = WallTime { minutes: booking.start.minutes + 30 - 30 * rng.below(4) }
      5 | 6 => booking.end = WallTime { minutes: booking.end.minutes - 30 + 30 * rng.below(5) }
      7 => booking.end = WallTime { minutes: booking.end.minutes + 24 * 60 }
      8 | 9 => booking = daily(booking, 1 + rng.below(3), one_room: rng.below(3) > 0)
      else => {}
    }

    bookings.push(booking)
  }

  for booking in crowded_office(seed, 0, office.bookings.size / 4).bookings {
    bookings.push(Booking { ..booking, id: "new-{booking.id}" })
  }

  rng.shuffle(edit rooms)
  rng.shuffle(edit bookings)
  Office { rooms, bookings }
}

pub const ample = Bounds { max_chain: 4, max_tries: 1_000_000 }

// Returns each meeting's id and new room, in order of time.
pub fn new_rooms(
  rooms: List<Room>,
  bookings: List<Booking>,
  bounds: Bounds = ample,
  from: Announcement? = none,
  now: WallTime? = none,
) -> Text {
  plan = reshuffle(Office { rooms, bookings }, bounds, from, now).plan
  List
    .filled_by(plan.after.size, meeting => {
      name = plan.after[meeting].map(room => rooms[room].name) else "-"
      "{plan.calendar.booking(meeting).id}:{name}"
    })
    .join(" ")
}

// Runs the daily round, and returns yesterday's plan and what comes of today. Today starts from
// yesterday's JSON, or else from first fit.
pub fn two_days(
  office: Office,
  changed: Office,
  bounds: Bounds = ample,
  now: WallTime? = none,
  is_announced: Bool = true,
) -> (Plan, Outcome) {
  yesterday = reshuffle(office, bounds)
  from = Announcement.read(json_report.as_json(yesterday))
  (yesterday.plan, reshuffle(changed, bounds, if is_announced { from } else { none }, now))
}
