// The rules about meetings that have started or are over, and their checks on a new schedule.
import ./baseline { Baseline }
import ./calendar { Calendar }

// A meeting that has started stays in its kept room. That goes for every date of a one-room series,
// once its first has started.
pub spec fn started_meetings_stay(calendar: Calendar, kept: [Size?], after: [Size?]) -> Bool {
  kept.size == calendar.meetings.size and after.size == kept.size and every i in 0..after.size {
    if calendar.is_too_late_to_move(i) and kept[i] is not none { after[i] == kept[i] }
  }
}

// The search changes nothing for a meeting that's over.
pub spec fn leaves_the_past(calendar: Calendar, kept: [Size?], after: [Size?]) -> Bool {
  kept.size == calendar.meetings.size and after.size == kept.size and every i in 0..after.size {
    if calendar.is_over(i) { after[i] == kept[i] }
  }
}

// A meeting that's over has its announced room, or none.
pub spec fn past_is_as_announced(calendar: Calendar, baseline: Baseline, after: [Size?]) -> Bool {
  after.size == calendar.meetings.size
    and baseline.announced.size == after.size
    and every i in 0..after.size {
      if calendar.is_over(i) { after[i] is none or after[i] == baseline.announced[i] }
    }
}

// A case holds the label of the meeting.
pub type Untimely = interrupted(Text) | placed_when_over(Text)

pub Untimely is Shown {
  fn text(self) -> LogLine {
    match self {
      :interrupted(label) => "the new schedule moves {label}, which has started"
      :placed_when_over(label) => "the new schedule gives {label} a room, though it's over"
    }
  }
}

pub fn check_started(calendar: Calendar, kept: [Size?], after: [Size?]) {
  proved require kept.size == calendar.meetings.size and after.size == kept.size
  claim succeeds == started_meetings_stay(calendar, kept, after)

  for meeting, room in kept {
    if room is not none and after[meeting] != room and calendar.is_too_late_to_move(meeting) {
      fail Untimely.interrupted(calendar.label(meeting))
    }
  }
}

// A meeting that's over has started, so it's known to have any room that it kept.
pub fn check_over(calendar: Calendar, baseline: Baseline, after: [Size?]) {
  proved require started_meetings_stay(calendar, baseline.kept, after)
    and baseline.announced.size == after.size
  claim succeeds
    == (leaves_the_past(calendar, baseline.kept, after)
      and past_is_as_announced(calendar, baseline, after))

  for meeting, room in after {
    if room is none or not calendar.is_over(meeting) { continue }
    if room != baseline.kept[meeting] or room != baseline.announced[meeting] {
      fail Untimely.placed_when_over(calendar.label(meeting))
    }
  }
}
