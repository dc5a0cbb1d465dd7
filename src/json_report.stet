// The report that a program reads. Unlike the one for people, it has both schedules in full.
import json { Json }
import ./changes { gains_of, notices_of }
import ./obstacle { Obstacle }
import ./reshuffle { Outcome }
import ./wall_time { WallTime }

data Entry {
  booking: Text,
  organizer: Text,
  start: WallTime,
  end: WallTime,
  announced_room: Text?,
  room: Text?,
  obstacle: Obstacle?,
}

data Notice { organizer: Text, moved: List<Entry> }
data Report { gained: List<Entry>, notices: List<Notice>, meetings: List<Entry> }

Entry is Json {
  writes_null = true
  announced_room as "old_room"
}

Report is Json

pub fn as_json(outcome: Outcome) -> Text { json.encode(report_of(outcome)) + "\n" }

fn report_of(outcome: Outcome) -> Report {
  // Each organizer who has to be told is listed, with all their moves, and nobody else is.
  claim every organizer, _ in notices_of(outcome.plan) {
    any notice in result.notices { notice.organizer == organizer }
  }

  claim every notice in result.notices {
    notices_of(outcome.plan).get(notice.organizer) is some(moved)
      and notice.moved.size == moved.size
      and every i in 0..moved.size { notice.moved[i] == entry(outcome, moved[i]) }
  }

  plan = outcome.plan
  notices = notices_of(plan)
  Report {
    gained: gains_of(plan).map(meeting => entry(outcome, meeting)),
    notices: notices.keys().sorted().map(organizer => Notice {
      organizer,
      moved: notices[organizer].map(meeting => entry(outcome, meeting)),
    }),
    meetings: List.filled_by(plan.after.size, meeting => entry(outcome, meeting)),
  }
}

fn entry(outcome: Outcome, meeting: Size) -> Entry {
  Outcome { plan, obstacles } = outcome
  booking = plan.calendar.booking(meeting)
  rooms = plan.calendar.office.rooms
  Entry {
    booking: booking.id,
    organizer: booking.organizer,
    start: plan.calendar.meetings[meeting].start,
    end: plan.calendar.meetings[meeting].end,
    announced_room: plan.baseline.announced[meeting].map(room => plan.baseline.room_names[room]),
    room: plan.after[meeting].map(room => rooms[room].name),
    obstacle: obstacles.get(meeting),
  }
}
