// The schedules before and after the search, and how the new one differs from what people know.
import ./announcement { Announcement }
import ./baseline { Baseline, asks_for_no_more, follows, place_of }
import ./calendar { Calendar, are_apart, are_in_one_series }
import ./moves {
  NeedlessMove, check_moves, every_move_is_needed, leaves_the_past, no_gain_means_no_move,
}
import ./schedule {
  Fault, Schedule, booking_of, is_valid, is_valid_request, validate, validate_request,
}
import ./sparing { AvoidableMove, check_sparing, no_move_can_be_spared }
import ./suitable { meets_needs }
import ./vacancy { Waste, check_vacancies, wastes_no_room }
import ./wall_time { WallTime }

pub type Plan {
  pub readonly calendar: Calendar,
  pub readonly baseline: Baseline,
  pub readonly after: Schedule,
}
  claim is_valid(@calendar, @baseline.kept) and is_valid(@calendar, @after)
  claim is_valid_request(@calendar, @baseline.asked) and starts_as_claimed(@baseline)
  claim nobody_loses_a_room(@baseline.kept, @after)
  claim started_meetings_stay(@calendar, @baseline.kept, @after)
  claim leaves_the_past(@calendar, @baseline.kept, @after)
    and past_is_as_announced(@calendar, @baseline, @after)
  claim wastes_no_room(@calendar, @baseline.asked, @after)
  claim every_move_is_needed(@calendar, @baseline.kept, @after)
  claim no_move_can_be_spared(@calendar, @baseline.kept, @after)

// A meeting starts in any room that it was promised, and in none but the one that it asked for.
spec fn starts_as_claimed(baseline: Baseline) -> Bool {
  Baseline { announced, promised, asked, kept, .. } = baseline
  announced.size == kept.size
    and promised.size == kept.size
    and asked.size == kept.size
    and every i in 0..kept.size {
      (promised[i] is none or kept[i] == promised[i]) and (kept[i] is none or kept[i] == asked[i])
    }
}

spec fn nobody_loses_a_room(kept: [Size?], after: [Size?]) -> Bool {
  kept.size == after.size and every i in 0..kept.size {
    if kept[i] is not none { after[i] is not none }
  }
}

// That goes for every date of a one-room series, once its first has started.
spec fn started_meetings_stay(calendar: Calendar, kept: [Size?], after: [Size?]) -> Bool {
  kept.size == calendar.meetings.size and after.size == kept.size and every i in 0..after.size {
    if calendar.is_too_late_to_move(i) and kept[i] is not none { after[i] == kept[i] }
  }
}

// A meeting that's over has its announced room, or none.
spec fn past_is_as_announced(calendar: Calendar, baseline: Baseline, after: [Size?]) -> Bool {
  after.size == calendar.meetings.size
    and baseline.announced.size == after.size
    and every i in 0..after.size {
      if calendar.is_over(i) { after[i] is none or after[i] == baseline.announced[i] }
    }
}

pub type BadPlan =
  | old_schedule(Fault)
  | new_schedule(Fault)
  | wrong_start(label: Text)
  | lost_room(label: Text)
  | interrupted(label: Text)
  | too_late(label: Text)
  | wasteful(Waste)
  | disruptive(NeedlessMove)
  | unsparing(AvoidableMove)

pub BadPlan is Shown {
  fn text(self) -> LogLine {
    match self {
      :old_schedule(fault) => "the old schedule is invalid: {fault}"
      :new_schedule(fault) => "the new schedule is invalid: {fault}"
      :wrong_start(label) => "{label} didn't start in the room that it had a claim to"
      :lost_room(label) => "the new schedule leaves {label} without the room that it had"
      :interrupted(label) => "the new schedule moves {label}, which has started"
      :too_late(label) => "the new schedule gives {label} a room, though it's over"
      :wasteful(waste) => "the new schedule is invalid: {waste}"
      :disruptive(needless) => "the new schedule is invalid: {needless}"
      :unsparing(avoidable) => "the new schedule is invalid: {avoidable}"
    }
  }
}

// Validates both schedules. This is the only way to make a Plan, so a search needn't be trusted.
pub fn Plan.new(take calendar: Calendar, take baseline: Baseline, take after: Schedule) -> Plan {
  claim succeeds
    == (is_valid(old calendar, (old baseline).kept)
      and is_valid(old calendar, old after)
      and is_valid_request(old calendar, (old baseline).asked)
      and starts_as_claimed(old baseline)
      and nobody_loses_a_room((old baseline).kept, old after)
      and started_meetings_stay(old calendar, (old baseline).kept, old after)
      and leaves_the_past(old calendar, (old baseline).kept, old after)
      and past_is_as_announced(old calendar, old baseline, old after)
      and wastes_no_room(old calendar, (old baseline).asked, old after)
      and every_move_is_needed(old calendar, (old baseline).kept, old after)
      and no_move_can_be_spared(old calendar, (old baseline).kept, old after))
  claim if succeeds {
    result.calendar == old calendar
      and result.baseline == old baseline
      and result.after == old after
  }

  kept = baseline.kept
  validate(calendar, kept) catch fault { fail BadPlan.old_schedule(fault) }
  validate(calendar, after) catch fault { fail BadPlan.new_schedule(fault) }
  validate_request(calendar, baseline.asked) catch fault { fail BadPlan.old_schedule(fault) }
  check_start(calendar, baseline)
  for meeting, room in kept {
    if room is none or after[meeting] == room { continue }
    if after[meeting] is none { fail BadPlan.lost_room(calendar.label(meeting)) }
    if calendar.is_too_late_to_move(meeting) { fail BadPlan.interrupted(calendar.label(meeting)) }
  }

  for meeting, room in after {
    if room is none or not calendar.is_over(meeting) { continue }
    if room != kept[meeting] or room != baseline.announced[meeting] {
      fail BadPlan.too_late(calendar.label(meeting))
    }
  }

  check_vacancies(calendar, baseline.asked, after) catch waste { fail BadPlan.wasteful(waste) }
  check_moves(calendar, kept, after) catch needless { fail BadPlan.disruptive(needless) }
  check_sparing(calendar, kept, after) catch avoidable { fail BadPlan.unsparing(avoidable) }
  Plan { calendar, baseline, after }
}

fn check_start(calendar: Calendar, baseline: Baseline) {
  proved require baseline.kept.size == calendar.meetings.size
    and baseline.asked.size == baseline.kept.size
  claim succeeds == starts_as_claimed(baseline)

  Baseline { announced, promised, asked, kept, .. } = baseline
  if announced.size != kept.size or promised.size != kept.size {
    fail BadPlan.old_schedule(:wrong_size)
  }

  for meeting, room in kept {
    if (promised[meeting] is not none and room != promised[meeting])
        or (room is not none and room != asked[meeting]) {
      fail BadPlan.wrong_start(calendar.label(meeting))
    }
  }
}

// Lists the meetings that had no announced room and now have one, in order of time.
pub fn Plan.gained(self) -> List<Size> {
  claim every i: Size {
    result.has(i) == (i < @after.size and @baseline.announced[i] is none and @after[i] is not none)
  }

  claim every i in 1..result.size { result[i - 1] < result[i] }

  var gained = List<Size>()
  for meeting, room in @after {
    if room is not none and @baseline.announced[meeting] is none { gained.push(meeting) }
  }

  gained
}

spec fn Plan.is_move_of(self, organizer: Text, meeting: Size) -> Bool {
  meeting < @after.size
    and not @calendar.is_over(meeting)
    and @baseline.announced[meeting] is not none
    and @baseline.announced[meeting] != @after[meeting]
    and booking_of(@calendar, meeting).organizer == organizer
}

// Returns each organizer who has to be told, with their meetings that lost the announced room and
// aren't over.
pub fn Plan.notices(self) -> Map<Text, List<Size>> {
  claim every organizer: Text, i: Size {
    (result.get(organizer) is some(moved) and moved.has(i)) == @is_move_of(organizer, i)
  }

  claim every _, moved in result { not moved.is_empty() }
  claim every _, moved in result {
    every i in 1..moved.size { moved[i - 1] < moved[i] }
  }

  var notices = Map<Text, List<Size>>()
  for meeting, room in @baseline.announced {
    invariant every organizer: Text, i: Size {
      (notices.get(organizer) is some(moved) and moved.has(i))
        == (i < meeting and @is_move_of(organizer, i))
    }

    invariant every _, moved in notices {
      every i in 0..moved.size { moved[i] < meeting }
    }

    if room is none or room == @after[meeting] or @calendar.is_over(meeting) { continue }
    notices.get_or_insert(@calendar.booking(meeting).organizer, []).push(meeting)
  }

  notices
}

// The harm, from the side of someone who walks in: at no minute is another meeting in my room.
pub proof fn nobody_finds_their_room_taken(plan: Plan, mine: Size, other: Size, minute: Int) {
  require mine < plan.after.size and other < plan.after.size and mine != other
  require plan.calendar.meetings[mine].start.minutes
    <= minute
    < plan.calendar.meetings[mine].end.minutes
  require plan.calendar.meetings[other].start.minutes
    <= minute
    < plan.calendar.meetings[other].end.minutes
  claim plan.after[mine] is none or plan.after[mine] != plan.after[other]
}

// And from an organizer's side: if nobody tells me anything, I can go to the room that I had.
pub proof fn no_news_means_the_same_room(plan: Plan, mine: Size) {
  require mine < plan.after.size and plan.baseline.announced[mine] is not none
  require not plan.calendar.is_over(mine)
  claim plan.notices().has(booking_of(plan.calendar, mine).organizer)
    or plan.after[mine] == plan.baseline.announced[mine]
}

// My one-room series is never in two rooms, even on dates that are over.
pub proof fn no_series_has_two_rooms(plan: Plan, mine: Size, other: Size) {
  require mine < plan.after.size and other < plan.after.size
  require are_in_one_series(plan.calendar, mine, other)
  claim plan.after[mine] is none
    or plan.after[other] is none
    or plan.after[mine] == plan.after[other]
}

// If I ask for no more than was announced, and my room still exists and suits me, I have a room.
pub proof fn nobody_is_booked_out(plan: Plan, announcement: Announcement, mine: Size) {
  require follows(plan.calendar, announcement, plan.baseline) and mine < plan.after.size
  require asks_for_no_more(plan.calendar, announcement, mine)
  claim plan.after[mine] is not none
}

// I'm told of a meeting just when it isn't over, and its room's name isn't the announced one.
pub proof fn news_means_another_room(plan: Plan, announcement: Announcement, mine: Size) {
  require follows(plan.calendar, announcement, plan.baseline) and mine < plan.after.size
  claim (plan.notices().get(booking_of(plan.calendar, mine).organizer) is some(moved)
      and moved.has(mine))
    == (not plan.calendar.is_over(mine)
      and place_of(plan.calendar, announcement, mine) is some(place)
      and not (plan.after[mine] is some(room)
        and plan.calendar.office.rooms[room].name == place.room))
}

// If every announced meeting is canceled or asks for no more, and nothing is gained, nobody moves.
pub proof fn a_quiet_day_moves_nobody(plan: Plan, announcement: Announcement) {
  require follows(plan.calendar, announcement, plan.baseline)
  require every i in 0..plan.after.size {
    if place_of(plan.calendar, announcement, i) is not none {
      asks_for_no_more(plan.calendar, announcement, i)
    } else {
      plan.after[i] is none
    }
  }

  claim plan.after == plan.baseline.announced

  no_gain_means_no_move(plan.calendar, plan.baseline.kept, plan.after)
}

// If I've sat down where I was told to, and ask for no more, nobody else is sent there meanwhile.
pub proof fn nobody_is_turned_out(plan: Plan, announcement: Announcement, mine: Size, other: Size) {
  require follows(plan.calendar, announcement, plan.baseline)
  require mine < plan.after.size and other < plan.after.size and mine != other
  require plan.calendar.has_started(mine) and asks_for_no_more(plan.calendar, announcement, mine)
  claim if place_of(plan.calendar, announcement, mine) is some(place)
      and plan.after[other] is some(room)
      and plan.calendar.office.rooms[room].name == place.room {
    are_apart(plan.calendar.meetings[mine], plan.calendar.meetings[other])
  }
}

// Whether a meeting isn't over, and a room that suits it could hold all of the dates that it needs.
pub spec fn could_still_have(plan: Plan, now: WallTime, mine: Int, room: Int) -> Bool {
  require 0 <= mine < plan.after.size and 0 <= room < plan.calendar.office.rooms.size

  Plan { calendar, after, .. } = plan
  still_needs(calendar, now, mine, mine)
    and meets_needs(calendar.office.rooms[room], booking_of(calendar, mine))
    and every date in 0..after.size {
      every other in 0..after.size {
        if still_needs(calendar, now, mine, date)
            and other != date
            and (after[other] == room or still_needs(calendar, now, mine, other)) {
          are_apart(calendar.meetings[date], calendar.meetings[other])
        }
      }
    }
}

// Whether a date isn't over, and is my meeting or another of my one-room series.
spec fn still_needs(calendar: Calendar, now: WallTime, mine: Int, date: Int) -> Bool {
  require 0 <= mine < calendar.meetings.size and 0 <= date < calendar.meetings.size

  calendar.meetings[date].end.minutes > now.minutes
    and (date == mine
      or (calendar.meetings[date].booking == calendar.meetings[mine].booking
        and booking_of(calendar, mine).one_room))
}

// I'm not left without a room while a suitable one is free for all of my dates that aren't over.
pub proof fn nobody_waits_on_the_past(plan: Plan) {
  claim if plan.calendar.now is some(now) {
    every i in 0..plan.after.size {
      every room in 0..plan.calendar.office.rooms.size {
        if plan.after[i] is none { not could_still_have(plan, now, i, room) }
      }
    }
  }
}
