// A new schedule that has passed every check, with the baseline that it started from.
import ./baseline { Baseline }
import ./calendar { Calendar }
import ./moves { NeedlessMove, check_moves, every_move_is_needed }
import ./past {
  Untimely, check_over, check_started, leaves_the_past, past_is_as_announced, started_meetings_stay,
}
import ./schedule { Fault, Schedule, is_valid, is_valid_request, validate, validate_request }
import ./sparing { AvoidableMove, check_sparing, no_move_can_be_spared }
import ./vacancy { Waste, check_vacancies, wastes_no_room }

pub type Plan {
  pub readonly calendar: Calendar,
  pub readonly baseline: Baseline,
  pub readonly after: Schedule,
}
  claim is_valid(@calendar, @baseline.kept) and is_valid(@calendar, @after)
  claim is_valid_request(@calendar, @baseline.asked) and starts_as_claimed(@baseline)
  claim nobody_loses_a_room(@baseline.kept, @after)
  claim started_meetings_stay(@calendar, @baseline.kept, @after)
  claim leaves_the_past(@calendar, @baseline.kept, @after)
    and past_is_as_announced(@calendar, @baseline, @after)
  claim wastes_no_room(@calendar, @baseline.asked, @after)
  claim every_move_is_needed(@calendar, @baseline.kept, @after)
  claim no_move_can_be_spared(@calendar, @baseline.kept, @after)

// A meeting starts in any room that it was promised, and in none but the one that it asked for.
spec fn starts_as_claimed(baseline: Baseline) -> Bool {
  Baseline { announced, promised, asked, kept, .. } = baseline
  announced.size == kept.size
    and promised.size == kept.size
    and asked.size == kept.size
    and every i in 0..kept.size {
      (promised[i] is none or kept[i] == promised[i]) and (kept[i] is none or kept[i] == asked[i])
    }
}

spec fn nobody_loses_a_room(kept: [Size?], after: [Size?]) -> Bool {
  kept.size == after.size and every i in 0..kept.size {
    if kept[i] is not none { after[i] is not none }
  }
}

pub type BadPlan =
  | old_schedule(Fault)
  | new_schedule(Fault)
  | wrong_start(label: Text)
  | lost_room(label: Text)
  | untimely(Untimely)
  | wasteful(Waste)
  | disruptive(NeedlessMove)
  | unsparing(AvoidableMove)

pub BadPlan is Shown {
  fn text(self) -> LogLine {
    match self {
      :old_schedule(fault) => "the old schedule is invalid: {fault}"
      :new_schedule(fault) => "the new schedule is invalid: {fault}"
      :wrong_start(label) => "{label} didn't start in the room that it had a claim to"
      :lost_room(label) => "the new schedule leaves {label} without the room that it had"
      :untimely(fault) => "{fault}"
      :wasteful(waste) => "the new schedule is invalid: {waste}"
      :disruptive(needless) => "the new schedule is invalid: {needless}"
      :unsparing(avoidable) => "the new schedule is invalid: {avoidable}"
    }
  }
}

// Validates both schedules. This is the only way to make a Plan, so a search needn't be trusted.
pub fn Plan.new(take calendar: Calendar, take baseline: Baseline, take after: Schedule) -> Plan {
  claim succeeds
    == (is_valid(old calendar, (old baseline).kept)
      and is_valid(old calendar, old after)
      and is_valid_request(old calendar, (old baseline).asked)
      and starts_as_claimed(old baseline)
      and nobody_loses_a_room((old baseline).kept, old after)
      and started_meetings_stay(old calendar, (old baseline).kept, old after)
      and leaves_the_past(old calendar, (old baseline).kept, old after)
      and past_is_as_announced(old calendar, old baseline, old after)
      and wastes_no_room(old calendar, (old baseline).asked, old after)
      and every_move_is_needed(old calendar, (old baseline).kept, old after)
      and no_move_can_be_spared(old calendar, (old baseline).kept, old after))
  claim if succeeds {
    result.calendar == old calendar
      and result.baseline == old baseline
      and result.after == old after
  }

  kept = baseline.kept
  validate(calendar, kept) catch fault { fail BadPlan.old_schedule(fault) }
  validate(calendar, after) catch fault { fail BadPlan.new_schedule(fault) }
  validate_request(calendar, baseline.asked) catch fault { fail BadPlan.old_schedule(fault) }
  check_start(calendar, baseline)
  check_losses(calendar, kept, after)
  check_started(calendar, kept, after) catch fault { fail BadPlan.untimely(fault) }
  check_over(calendar, baseline, after) catch fault { fail BadPlan.untimely(fault) }
  check_vacancies(calendar, baseline.asked, after) catch waste { fail BadPlan.wasteful(waste) }
  check_moves(calendar, kept, after) catch needless { fail BadPlan.disruptive(needless) }
  check_sparing(calendar, kept, after) catch avoidable { fail BadPlan.unsparing(avoidable) }
  Plan { calendar, baseline, after }
}

fn check_start(calendar: Calendar, baseline: Baseline) {
  proved require baseline.kept.size == calendar.meetings.size
    and baseline.asked.size == baseline.kept.size
  claim succeeds == starts_as_claimed(baseline)

  Baseline { announced, promised, asked, kept, .. } = baseline
  if announced.size != kept.size or promised.size != kept.size {
    fail BadPlan.old_schedule(:wrong_size)
  }

  for meeting, room in kept {
    if (promised[meeting] is not none and room != promised[meeting])
        or (room is not none and room != asked[meeting]) {
      fail BadPlan.wrong_start(calendar.label(meeting))
    }
  }
}

fn check_losses(calendar: Calendar, kept: [Size?], after: [Size?]) {
  proved require kept.size == calendar.meetings.size and after.size == kept.size
  claim succeeds == nobody_loses_a_room(kept, after)

  for meeting, room in kept {
    if room is not none and after[meeting] is none {
      fail BadPlan.lost_room(calendar.label(meeting))
    }
  }
}
