// Why a meeting still has no room, which tells its organizer what might help.
import ./calendar { Calendar }
import ./plan { Plan }
import ./schedule { booking_of }
import ./suitable { meets_needs }

pub table Obstacle | message: Str {
  no_suitable_room | "no room has its seats and equipment"
  overlaps_itself  | "its dates overlap, so one room can't hold them all"
  no_space         | "the rooms that suit it can't be spared"
  no_chain_found   | "no chain of moves was found within the bounds"
  over             | "it's over"
}

// Just the meetings with no room have an obstacle, and all but the search's two are exact.
pub spec fn explains(plan: Plan, obstacles: Map<Size, Obstacle>) -> Bool {
  (every i: Size {
    obstacles.has(i) == (i < plan.after.size and plan.after[i] is none)
  }) and every meeting, obstacle in obstacles { is_fair(plan.calendar, meeting, obstacle) }
}

spec fn is_fair(calendar: Calendar, meeting: Size, obstacle: Obstacle) -> Bool {
  if meeting >= calendar.meetings.size { return false }
  if calendar.is_over(meeting) { return obstacle is :over }
  is_suited = any room in calendar.office.rooms { meets_needs(room, booking_of(calendar, meeting)) }
  is_tangled = calendar.cannot_share_a_room(calendar.meetings[meeting].booking)
  match obstacle {
    :no_suitable_room => not is_suited
    :overlaps_itself => is_suited and is_tangled
    :no_space | :no_chain_found => is_suited and not is_tangled
    :over => false
  }
}

// Returns an obstacle for each meeting that has no room, by the meeting's index. `shut_out` has
// those that the search knows no rearrangement could fit in.
pub fn find_obstacles(plan: Plan, shut_out: Set<Size>) -> Map<Size, Obstacle> {
  claim explains(plan, result)

  calendar = plan.calendar
  tangled =
    List.filled_by(calendar.office.bookings.size, booking => calendar.overlaps_itself(booking))
  var obstacles = Map<Size, Obstacle>()
  for meeting, room in plan.after {
    if room is not none { continue }
    booking = calendar.meetings[meeting].booking
    obstacles[meeting] = if calendar.is_over(meeting) {
      :over
    } else if not has_suitable_room(calendar, booking) {
      :no_suitable_room
    } else if tangled[booking] {
      :overlaps_itself
    } else if shut_out.has(meeting) {
      :no_space
    } else {
      :no_chain_found
    }
  }

  obstacles
}

fn has_suitable_room(calendar: Calendar, booking: Size) -> Bool {
  require booking < calendar.office.bookings.size
  claim result
    == any room in calendar.office.rooms { meets_needs(room, calendar.office.bookings[booking]) }

  listed = calendar.rooms_for(booking)
  prove if listed.first() is some(room) {
    meets_needs(calendar.office.rooms[room], calendar.office.bookings[booking])
  }

  not listed.is_empty()
}
