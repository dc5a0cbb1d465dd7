// The check that every move serves a gain. Looking at one meeting at a time isn't enough, since two
// that have traded rooms for nothing each find their kept one taken.
import ./calendar { Calendar, are_apart, are_tied }
import ./diary { are_diaries, overlapping, write_diaries }
import ./past { leaves_the_past }
import ./schedule { Schedule, is_valid }

// No moves can be taken back, alone or together, without breaking a rule.
pub spec fn every_move_is_needed(calendar: Calendar, kept: [Size?], after: [Size?]) -> Bool {
  opaque
  every other: Schedule {
    if is_retreat(calendar, kept, after, other) { other == after }
  }
}

// A valid schedule in which each meeting is in its new room, or else back in its kept one.
spec fn is_retreat(calendar: Calendar, kept: [Size?], after: [Size?], other: [Size?]) -> Bool {
  kept.size == after.size
    and other.size == after.size
    and is_valid(calendar, other)
    and every i in 0..after.size {
      other[i] == after[i] or (kept[i] is not none and other[i] == kept[i])
    }
}

pub data NeedlessMove { label: Text }

pub NeedlessMove is Shown {
  fn text(self) -> LogLine { "{@label} was moved, though no gain depends on that" }
}

pub fn check_moves(calendar: Calendar, kept: [Size?], after: [Size?]) {
  proved require is_valid(calendar, kept) and is_valid(calendar, after)
  proved require leaves_the_past(calendar, kept, after)
  claim succeeds == every_move_is_needed(calendar, kept, after)

  is_held = find_held(calendar, kept, after)
  proof rest_can_go_back(calendar, kept, after, is_held)
  for meeting, room in kept {
    if room != after[meeting] and not is_held[meeting] {
      fail NeedlessMove { label: calendar.label(meeting) }
    }
  }
}

// If `holder` stays in its new room, `held` has to stay in its own. Either it's been pushed out, or
// they're dates of a one-room series, which are linked through its next.
spec fn holds(calendar: Calendar, kept: [Size?], after: [Size?], holder: Int, held: Int) -> Bool {
  require kept.size == calendar.meetings.size and after.size == kept.size
  require 0 <= holder < after.size and 0 <= held < after.size

  (after[holder] is not none
      and kept[held] == after[holder]
      and not are_apart(calendar.meetings[holder], calendar.meetings[held]))
    or (are_tied(calendar, holder, held)
      and (calendar.first_tied(held) == holder or calendar.first_tied(holder) == held))
}

spec fn cannot_go_back(calendar: Calendar, kept: [Size?], after: [Size?], meeting: Int) -> Bool {
  opaque
  0 <= meeting < after.size and every other: Schedule {
    if is_retreat(calendar, kept, after, other) { other[meeting] == after[meeting] }
  }
}

// The meetings that had no room are held, and so is each that a held one holds.
spec fn has_all_held(calendar: Calendar, kept: [Size?], after: [Size?], is_held: [Bool]) -> Bool {
  require kept.size == calendar.meetings.size and after.size == kept.size

  is_held.size == after.size and every i in 0..after.size {
    (if kept[i] is none { is_held[i] }) and every j in 0..after.size {
      if is_held[i] and holds(calendar, kept, after, i, j) { is_held[j] }
    }
  }
}

fn find_held(calendar: Calendar, kept: [Size?], after: [Size?]) -> List<Bool> {
  proved require is_valid(calendar, kept) and is_valid(calendar, after)
  claim has_all_held(calendar, kept, after, result)
  claim every i, is_held in result {
    if is_held { cannot_go_back(calendar, kept, after, i) }
  }

  kept_diaries = write_diaries(calendar, kept)
  var is_held = List.filled(kept.size, false), found = List<Size>()
  for meeting, room in kept {
    invariant every i in found { i < kept.size and kept[i] is none }
    invariant every i in 0..meeting {
      if kept[i] is none { found.has(i) }
    }

    if room is none { found.push(meeting) }
  }

  while found.pop() is some(meeting) {
    invariant is_held.size == after.size
    invariant every i in found { i < after.size and cannot_go_back(calendar, kept, after, i) }

    invariant every i in 0..after.size {
      if is_held[i] { cannot_go_back(calendar, kept, after, i) }
    }

    invariant every i in 0..after.size {
      if kept[i] is none { is_held[i] or found.has(i) }
    }

    invariant every i in 0..after.size {
      every j in 0..after.size {
        if is_held[i] and holds(calendar, kept, after, i, j) { is_held[j] or found.has(j) }
      }
    }

    if is_held[meeting] { continue }
    is_held[meeting] = true
    proof holding_passes_on(calendar, kept, after, meeting)
    found.append(held_by(calendar, kept, after, kept_diaries, meeting))
  }

  is_held
}

fn held_by(
  calendar: Calendar,
  kept: [Size?],
  after: [Size?],
  kept_diaries: [List<Size>],
  holder: Size,
) -> List<Size> {
  proved require is_valid(calendar, kept) and is_valid(calendar, after)
  proved require are_diaries(calendar, kept, kept_diaries) and holder < after.size
  claim every i: Size {
    result.has(i) == (i < after.size and holds(calendar, kept, after, holder, i))
  }

  var held = List<Size>()
  if after[holder] is some(room) {
    held.extend(overlapping(calendar, kept, kept_diaries[room], room, holder))
  }

  first = calendar.first_tied(holder)
  if first == holder { held.append(calendar.tied_dates(holder)) } else { held.push(first) }

  held
}

proof fn holding_passes_on(calendar: Calendar, kept: [Size?], after: [Size?], holder: Size) {
  require is_valid(calendar, kept) and is_valid(calendar, after)
  require holder < after.size and cannot_go_back(calendar, kept, after, holder)
  claim every held in 0..after.size {
    if holds(calendar, kept, after, holder, held) { cannot_go_back(calendar, kept, after, held) }
  }
}

spec fn with_rest_back(kept: [Size?], after: [Size?], is_held: [Bool]) -> [Size?] {
  require kept.size == after.size and is_held.size == after.size

  range_list(0, after.size).map(i => if is_held[i] { after[i] } else { kept[i] })
}

proof fn rest_can_go_back(calendar: Calendar, kept: [Size?], after: [Size?], is_held: [Bool]) {
  require is_valid(calendar, kept) and is_valid(calendar, after)
  require leaves_the_past(calendar, kept, after) and has_all_held(calendar, kept, after, is_held)
  claim is_retreat(calendar, kept, after, with_rest_back(kept, after, is_held))
}

pub proof fn no_gain_means_no_move(calendar: Calendar, kept: Schedule, after: Schedule) {
  require is_valid(calendar, kept) and is_valid(calendar, after)
  require every_move_is_needed(calendar, kept, after)
  require every i in 0..after.size {
    if kept[i] is none { after[i] is none }
  }

  claim after == kept

  // With no gain in the way, every meeting could go back at once.
  prove is_retreat(calendar, kept, after, kept)
}
