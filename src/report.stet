// The report that a person reads.
import unicode
import ./changes { gains_of, notices_of }
import ./plan { Plan }
import ./reshuffle { Outcome }
import ./roombook { Meeting }

pub fn as_text(outcome: Outcome) -> Text {
  // Nobody who has to be told is left out.
  claim every organizer, moved in notices_of(outcome.plan) {
    result.contains("  {organizer}\n" + moves(outcome.plan, moved))
  }

  summary(outcome.plan) + gains(outcome.plan) + to_tell(outcome.plan) + left_out(outcome)
}

fn summary(plan: Plan) -> Text {
  (meetings, had) =
    (plan.after.size.with_noun("meeting", "meetings"), placed(plan.baseline.announced))
  opening = match plan.baseline.source {
    :first_fit => "Both schedules are valid. Of {meetings}, first fit placed {had}"
    :report => "The new schedule is valid. Of {meetings}, {had} had a room"
  }

  "{opening} and the reshuffle places {placed(plan.after)}.\n"
}

fn gains(plan: Plan) -> Text {
  gained = gains_of(plan)
  "\nMeetings gained: {gained.size.with_commas()}\n"
    + columns("  ", gained.map(meeting => row(plan, meeting, [
      plan.calendar.booking(meeting).organizer,
      room_name(plan, plan.after[meeting]),
    ])))
}

fn to_tell(plan: Plan) -> Text {
  claim every organizer, moved in notices_of(plan) {
    result.contains("  {organizer}\n" + moves(plan, moved))
  }

  notices = notices_of(plan)
  organizers = notices.keys().sorted()
  var text = "\nOrganizers to tell: {notices.size.with_commas()}\n"
  for at, organizer in organizers {
    invariant every listed in organizers[..at] {
      text.contains("  {listed}\n" + moves(plan, notices[listed]))
    }

    text += "  {organizer}\n" + moves(plan, notices[organizer])
  }

  text
}

fn moves(plan: Plan, moved: [Size]) -> Text {
  columns("    ", moved.map(meeting => row(plan, meeting, [
    "{room_name(plan, plan.baseline.announced[meeting])} -> {room_name(plan, plan.after[meeting])}",
  ])))
}

fn left_out(outcome: Outcome) -> Text {
  Outcome { plan, obstacles } = outcome
  waiting = obstacles.keys().filter(meeting => obstacles[meeting] is not :over).sorted()
  over = obstacles.size - waiting.size
  "\nStill without a room: {waiting.size.with_commas()}\n"
    + columns("  ", waiting.map(meeting => row(plan, meeting, [
      plan.calendar.booking(meeting).organizer,
      obstacles[meeting].message,
    ])))
    + if over > 0 { "\nOver, with no room: {over.with_commas()}\n" } else { "" }
}

fn placed(schedule: [Size?]) -> Text { schedule.count(room => room is not none).with_commas() }

fn room_name(plan: Plan, room: Size?) -> Text {
  plan.baseline.room_names[room else return "no room"]
}

fn row(plan: Plan, meeting: Size, take details: List<Text>) -> List<Text> {
  var cells: List<Text> = [when(plan.calendar.meetings[meeting]), plan.calendar.booking(meeting).id]
  cells + details
}

// The end has a date only if it isn't the start's.
fn when(meeting: Meeting) -> Text {
  Meeting { start, end, .. } = meeting
  if end.date() == start.date() {
    "{start.date()} {start.clock()}-{end.clock()}"
  } else {
    "{start.date()} {start.clock()} to {end.date()} {end.clock()}"
  }
}

fn columns(indent: Str, rows: [List<Text>]) -> Text {
  unicode.format_table(rows, []).lines().map(line => "{indent}{line}\n").join("")
}
