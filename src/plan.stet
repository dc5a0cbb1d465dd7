// An old schedule and a new one for the same meetings, and the differences between them.
import ./calendar { Calendar }
import ./moves { NeedlessMove, check_moves, every_move_is_needed }
import ./schedule { Fault, Schedule, booking_of, is_valid, validate }
import ./sparing { AvoidableMove, check_sparing, no_move_can_be_spared }
import ./vacancy { Waste, check_vacancies, wastes_no_room }

pub type Plan {
  pub readonly calendar: Calendar,
  pub readonly before: Schedule,
  pub readonly after: Schedule,
}
  claim is_valid(@calendar, @before) and is_valid(@calendar, @after)
  claim nobody_loses_a_room(@before, @after)
  claim wastes_no_room(@calendar, @before, @after)
  claim every_move_is_needed(@calendar, @before, @after)
  claim no_move_can_be_spared(@calendar, @before, @after)

spec fn nobody_loses_a_room(before: [Size?], after: [Size?]) -> Bool {
  before.size == after.size and every i in 0..before.size {
    if before[i] is not none { after[i] is not none }
  }
}

pub type BadPlan =
  | old_schedule(Fault)
  | new_schedule(Fault)
  | lost_room(label: Text)
  | wasteful(Waste)
  | disruptive(NeedlessMove)
  | unsparing(AvoidableMove)

pub BadPlan is Shown {
  fn text(self) -> LogLine {
    match self {
      :old_schedule(fault) => "the old schedule is invalid: {fault}"
      :new_schedule(fault) => "the new schedule is invalid: {fault}"
      :lost_room(label) => "the new schedule leaves {label} without the room that it had"
      :wasteful(waste) => "the new schedule is invalid: {waste}"
      :disruptive(needless) => "the new schedule is invalid: {needless}"
      :unsparing(avoidable) => "the new schedule is invalid: {avoidable}"
    }
  }
}

// Validates both schedules. This is the only way to make a Plan, so a search needn't be trusted.
pub fn Plan.new(take calendar: Calendar, take before: Schedule, take after: Schedule) -> Plan {
  claim succeeds
    == (is_valid(old calendar, old before)
      and is_valid(old calendar, old after)
      and nobody_loses_a_room(old before, old after)
      and wastes_no_room(old calendar, old before, old after)
      and every_move_is_needed(old calendar, old before, old after)
      and no_move_can_be_spared(old calendar, old before, old after))
  claim if succeeds {
    result.calendar == old calendar and result.before == old before and result.after == old after
  }

  validate(calendar, before) catch fault { fail BadPlan.old_schedule(fault) }
  validate(calendar, after) catch fault { fail BadPlan.new_schedule(fault) }
  for meeting, room in before {
    if room is not none and after[meeting] is none {
      fail BadPlan.lost_room(calendar.label(meeting))
    }
  }

  check_vacancies(calendar, before, after) catch waste { fail BadPlan.wasteful(waste) }
  check_moves(calendar, before, after) catch needless { fail BadPlan.disruptive(needless) }
  check_sparing(calendar, before, after) catch avoidable { fail BadPlan.unsparing(avoidable) }
  Plan { calendar, before, after }
}

// Lists the meetings that had no room and now have one, in order of time.
pub fn Plan.gained(self) -> List<Size> {
  claim every i: Size {
    result.has(i) == (i < @after.size and @before[i] is none and @after[i] is not none)
  }

  claim every i in 1..result.size { result[i - 1] < result[i] }

  var gained = List<Size>()
  for meeting, room in @after {
    if room is not none and @before[meeting] is none { gained.push(meeting) }
  }

  gained
}

spec fn Plan.is_move_of(self, organizer: Text, meeting: Size) -> Bool {
  meeting < @before.size
    and @before[meeting] is not none
    and @before[meeting] != @after[meeting]
    and booking_of(@calendar, meeting).organizer == organizer
}

// Returns each organizer who has to be told of a move, with their meetings that moved.
pub fn Plan.notices(self) -> Map<Text, List<Size>> {
  claim every organizer: Text, i: Size {
    (result.get(organizer) is some(moved) and moved.has(i)) == @is_move_of(organizer, i)
  }

  claim every _, moved in result { not moved.is_empty() }
  claim every _, moved in result {
    every i in 1..moved.size { moved[i - 1] < moved[i] }
  }

  var notices = Map<Text, List<Size>>()
  for meeting, room in @before {
    invariant every organizer: Text, i: Size {
      (notices.get(organizer) is some(moved) and moved.has(i))
        == (i < meeting and @is_move_of(organizer, i))
    }

    invariant every _, moved in notices {
      every i in 0..moved.size { moved[i] < meeting }
    }

    if room is none or room == @after[meeting] { continue }
    notices.get_or_insert(@calendar.booking(meeting).organizer, []).push(meeting)
  }

  notices
}

// The harm, from the side of someone who walks in: at no minute is another meeting in my room.
pub proof fn nobody_finds_their_room_taken(plan: Plan, mine: Size, other: Size, minute: Int) {
  require mine < plan.after.size and other < plan.after.size and mine != other
  require plan.calendar.meetings[mine].start.minutes
    <= minute
    < plan.calendar.meetings[mine].end.minutes
  require plan.calendar.meetings[other].start.minutes
    <= minute
    < plan.calendar.meetings[other].end.minutes
  claim plan.after[mine] is none or plan.after[mine] != plan.after[other]
}

// And from an organizer's side: if nobody tells me anything, I can go to the room that I had.
pub proof fn no_news_means_the_same_room(plan: Plan, mine: Size) {
  require mine < plan.before.size and plan.before[mine] is not none
  claim plan.notices().has(booking_of(plan.calendar, mine).organizer)
    or plan.after[mine] == plan.before[mine]
}
