// The check that every move serves a gain. Looking at one meeting at a time isn't enough, since two
// that have traded rooms for nothing each find their old one taken.
import ./calendar { Calendar, are_apart, are_tied }
import ./diary { are_diaries, overlapping, write_diaries }
import ./schedule { Schedule, is_valid }

// No moves can be taken back, alone or together, without breaking a rule.
pub spec fn every_move_is_needed(calendar: Calendar, before: [Size?], after: [Size?]) -> Bool {
  opaque
  every other: Schedule {
    if is_retreat(calendar, before, after, other) { other == after }
  }
}

// A valid schedule in which each meeting is in its new room, or else back in its old one.
spec fn is_retreat(calendar: Calendar, before: [Size?], after: [Size?], other: [Size?]) -> Bool {
  before.size == after.size
    and other.size == after.size
    and is_valid(calendar, other)
    and every i in 0..after.size {
      other[i] == after[i] or (before[i] is not none and other[i] == before[i])
    }
}

pub spec fn leaves_the_past(calendar: Calendar, before: [Size?], after: [Size?]) -> Bool {
  before.size == calendar.meetings.size and after.size == before.size and every i in 0..after.size {
    if calendar.is_over(i) { after[i] == before[i] }
  }
}

pub data NeedlessMove { label: Text }

pub NeedlessMove is Shown {
  fn text(self) -> LogLine { "{@label} was moved, though no gain depends on that" }
}

pub fn check_moves(calendar: Calendar, before: [Size?], after: [Size?]) {
  proved require is_valid(calendar, before) and is_valid(calendar, after)
  proved require leaves_the_past(calendar, before, after)
  claim succeeds == every_move_is_needed(calendar, before, after)

  is_held = find_held(calendar, before, after)
  proof rest_can_go_back(calendar, before, after, is_held)
  for meeting, room in before {
    if room != after[meeting] and not is_held[meeting] {
      fail NeedlessMove { label: calendar.label(meeting) }
    }
  }
}

// If `holder` stays in its new room, `held` has to stay in its own. Either it's been pushed out, or
// they're dates of a one-room series, which are linked through its next.
spec fn holds(calendar: Calendar, before: [Size?], after: [Size?], holder: Int, held: Int) -> Bool {
  require before.size == calendar.meetings.size and after.size == before.size
  require 0 <= holder < after.size and 0 <= held < after.size

  (after[holder] is not none
      and before[held] == after[holder]
      and not are_apart(calendar.meetings[holder], calendar.meetings[held]))
    or (are_tied(calendar, holder, held)
      and (calendar.first_tied(held) == holder or calendar.first_tied(holder) == held))
}

spec fn cannot_go_back(calendar: Calendar, before: [Size?], after: [Size?], meeting: Int) -> Bool {
  opaque
  0 <= meeting < after.size and every other: Schedule {
    if is_retreat(calendar, before, after, other) { other[meeting] == after[meeting] }
  }
}

// The meetings that had no room are held, and so is each that a held one holds.
spec fn has_all_held(calendar: Calendar, before: [Size?], after: [Size?], is_held: [Bool]) -> Bool {
  require before.size == calendar.meetings.size and after.size == before.size

  is_held.size == after.size and every i in 0..after.size {
    (if before[i] is none { is_held[i] }) and every j in 0..after.size {
      if is_held[i] and holds(calendar, before, after, i, j) { is_held[j] }
    }
  }
}

fn find_held(calendar: Calendar, before: [Size?], after: [Size?]) -> List<Bool> {
  proved require is_valid(calendar, before) and is_valid(calendar, after)
  claim has_all_held(calendar, before, after, result)
  claim every i, is_held in result {
    if is_held { cannot_go_back(calendar, before, after, i) }
  }

  old_diaries = write_diaries(calendar, before)
  var is_held = List.filled(before.size, false), found = List<Size>()
  for meeting, room in before {
    invariant every i in found { i < before.size and before[i] is none }
    invariant every i in 0..meeting {
      if before[i] is none { found.has(i) }
    }

    if room is none { found.push(meeting) }
  }

  while found.pop() is some(meeting) {
    invariant is_held.size == after.size
    invariant every i in found {
      i < after.size and cannot_go_back(calendar, before, after, i)
    }

    invariant every i in 0..after.size {
      if is_held[i] { cannot_go_back(calendar, before, after, i) }
    }

    invariant every i in 0..after.size {
      if before[i] is none { is_held[i] or found.has(i) }
    }

    invariant every i in 0..after.size {
      every j in 0..after.size {
        if is_held[i] and holds(calendar, before, after, i, j) { is_held[j] or found.has(j) }
      }
    }

    if is_held[meeting] { continue }
    is_held[meeting] = true
    proof holding_passes_on(calendar, before, after, meeting)
    found.append(held_by(calendar, before, after, old_diaries, meeting))
  }

  is_held
}

fn held_by(
  calendar: Calendar,
  before: [Size?],
  after: [Size?],
  old_diaries: [List<Size>],
  holder: Size,
) -> List<Size> {
  proved require is_valid(calendar, before) and is_valid(calendar, after)
  proved require are_diaries(calendar, before, old_diaries) and holder < after.size
  claim every i: Size {
    result.has(i) == (i < after.size and holds(calendar, before, after, holder, i))
  }

  var held = List<Size>()
  if after[holder] is some(room) {
    held.extend(overlapping(calendar, before, old_diaries[room], room, holder))
  }

  first = calendar.first_tied(holder)
  if first == holder { held.append(calendar.tied_dates(holder)) } else { held.push(first) }

  held
}

proof fn holding_passes_on(calendar: Calendar, before: [Size?], after: [Size?], holder: Size) {
  require is_valid(calendar, before) and is_valid(calendar, after)
  require holder < after.size and cannot_go_back(calendar, before, after, holder)
  claim every held in 0..after.size {
    if holds(calendar, before, after, holder, held) {
      cannot_go_back(calendar, before, after, held)
    }
  }
}

spec fn with_rest_back(before: [Size?], after: [Size?], is_held: [Bool]) -> [Size?] {
  require before.size == after.size and is_held.size == after.size

  range_list(0, after.size).map(i => if is_held[i] { after[i] } else { before[i] })
}

proof fn rest_can_go_back(calendar: Calendar, before: [Size?], after: [Size?], is_held: [Bool]) {
  require is_valid(calendar, before) and is_valid(calendar, after)
  require leaves_the_past(calendar, before, after)
    and has_all_held(calendar, before, after, is_held)
  claim is_retreat(calendar, before, after, with_rest_back(before, after, is_held))
}

pub proof fn no_gain_means_no_move(calendar: Calendar, before: Schedule, after: Schedule) {
  require is_valid(calendar, before) and is_valid(calendar, after)
  require every_move_is_needed(calendar, before, after)
  require every i in 0..after.size {
    if before[i] is none { after[i] is none }
  }

  claim after == before

  // With no gain in the way, every meeting could go back at once.
  prove is_retreat(calendar, before, after, before)
}
