// The harms that no plan can do, each put from the side of someone who has a meeting. They follow
// from the Plan's claims, and are worded apart from those so that they can't share a mistake.
import ./announcement { Announcement }
import ./baseline { asks_for_no_more, follows, place_of }
import ./calendar { Calendar, are_apart, are_in_one_series }
import ./changes { notices_of }
import ./moves { no_gain_means_no_move }
import ./plan { Plan }
import ./schedule { booking_of }
import ./suitable { meets_needs }
import ./wall_time { WallTime }

// At no minute is another meeting in my room.
pub proof fn nobody_finds_their_room_taken(plan: Plan, mine: Size, other: Size, minute: Int) {
  require mine < plan.after.size and other < plan.after.size and mine != other
  require plan.calendar.meetings[mine].start.minutes
    <= minute
    < plan.calendar.meetings[mine].end.minutes
  require plan.calendar.meetings[other].start.minutes
    <= minute
    < plan.calendar.meetings[other].end.minutes
  claim plan.after[mine] is none or plan.after[mine] != plan.after[other]
}

// If nobody tells me anything, I can go to the room that I had.
pub proof fn no_news_means_the_same_room(plan: Plan, mine: Size) {
  require mine < plan.after.size and plan.baseline.announced[mine] is not none
  require not plan.calendar.is_over(mine)
  claim notices_of(plan).has(booking_of(plan.calendar, mine).organizer)
    or plan.after[mine] == plan.baseline.announced[mine]
}

// My one-room series is never in two rooms, even on dates that are over.
pub proof fn no_series_has_two_rooms(plan: Plan, mine: Size, other: Size) {
  require mine < plan.after.size and other < plan.after.size
  require are_in_one_series(plan.calendar, mine, other)
  claim plan.after[mine] is none
    or plan.after[other] is none
    or plan.after[mine] == plan.after[other]
}

// If I ask for no more than was announced, and my room still exists and suits me, I have a room.
pub proof fn nobody_is_booked_out(plan: Plan, announcement: Announcement, mine: Size) {
  require follows(plan.calendar, announcement, plan.baseline) and mine < plan.after.size
  require asks_for_no_more(plan.calendar, announcement, mine)
  claim plan.after[mine] is not none
}

// I'm told of a meeting just when it isn't over, and its room's name isn't the announced one.
pub proof fn news_means_another_room(plan: Plan, announcement: Announcement, mine: Size) {
  require follows(plan.calendar, announcement, plan.baseline) and mine < plan.after.size
  claim (notices_of(plan).get(booking_of(plan.calendar, mine).organizer) is some(moved)
      and moved.has(mine))
    == (not plan.calendar.is_over(mine)
      and place_of(plan.calendar, announcement, mine) is some(place)
      and not (plan.after[mine] is some(room)
        and plan.calendar.office.rooms[room].name == place.room))
}

// If every announced meeting is canceled or asks for no more, and nothing is gained, nobody moves.
pub proof fn a_quiet_day_moves_nobody(plan: Plan, announcement: Announcement) {
  require follows(plan.calendar, announcement, plan.baseline)
  require every i in 0..plan.after.size {
    if place_of(plan.calendar, announcement, i) is not none {
      asks_for_no_more(plan.calendar, announcement, i)
    } else {
      plan.after[i] is none
    }
  }

  claim plan.after == plan.baseline.announced

  no_gain_means_no_move(plan.calendar, plan.baseline.kept, plan.after)
}

// If I've sat down where I was told to, and ask for no more, nobody else is sent there meanwhile.
pub proof fn nobody_is_turned_out(plan: Plan, announcement: Announcement, mine: Size, other: Size) {
  require follows(plan.calendar, announcement, plan.baseline)
  require mine < plan.after.size and other < plan.after.size and mine != other
  require plan.calendar.has_started(mine) and asks_for_no_more(plan.calendar, announcement, mine)
  claim if place_of(plan.calendar, announcement, mine) is some(place)
      and plan.after[other] is some(room)
      and plan.calendar.office.rooms[room].name == place.room {
    are_apart(plan.calendar.meetings[mine], plan.calendar.meetings[other])
  }
}

// Whether a meeting isn't over, and a room that suits it could hold all of the dates that it needs.
pub spec fn could_still_have(plan: Plan, now: WallTime, mine: Int, room: Int) -> Bool {
  require 0 <= mine < plan.after.size and 0 <= room < plan.calendar.office.rooms.size

  Plan { calendar, after, .. } = plan
  still_needs(calendar, now, mine, mine)
    and meets_needs(calendar.office.rooms[room], booking_of(calendar, mine))
    and every date in 0..after.size {
      every other in 0..after.size {
        if still_needs(calendar, now, mine, date)
            and other != date
            and (after[other] == room or still_needs(calendar, now, mine, other)) {
          are_apart(calendar.meetings[date], calendar.meetings[other])
        }
      }
    }
}

// Whether a date isn't over, and is my meeting or another of my one-room series.
spec fn still_needs(calendar: Calendar, now: WallTime, mine: Int, date: Int) -> Bool {
  require 0 <= mine < calendar.meetings.size and 0 <= date < calendar.meetings.size

  calendar.meetings[date].end.minutes > now.minutes
    and (date == mine
      or (calendar.meetings[date].booking == calendar.meetings[mine].booking
        and booking_of(calendar, mine).one_room))
}

// I'm not left without a room while a suitable one is free for all of my dates that aren't over.
pub proof fn nobody_waits_on_the_past(plan: Plan) {
  claim if plan.calendar.now is some(now) {
    every i in 0..plan.after.size {
      every room in 0..plan.calendar.office.rooms.size {
        if plan.after[i] is none { not could_still_have(plan, now, i, room) }
      }
    }
  }
}
