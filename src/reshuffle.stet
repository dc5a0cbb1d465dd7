// Starts from the old module's schedule or an announced one, and makes space for the meetings that
// it leaves out.
import ./announcement { Announcement }
import ./baseline { Baseline, follows, is_first_fit }
import ./board { Board, Party, PartyId }
import ./calendar { Calendar }
import ./obstacle { Obstacle, explains, find_obstacles }
import ./office { Office, have_distinct_names }
import ./plan { BadPlan, Plan, could_still_have, nobody_waits_on_the_past }
import ./roombook { Answer, Roombook }
import ./schedule { validate }
import ./search { Bounds, make_space }
import ./shut_out { FullMinutes, is_shut_out }
import ./waiting { waiting_list }
import ./wall_time { WallTime }

pub type Outcome {
  pub readonly plan: Plan,
  pub readonly obstacles: Map<Size, Obstacle>,  // for each meeting that still has no room
}
  claim explains(@plan, @obstacles)

pub fn reshuffle(
  take office: Office,
  bounds: Bounds,
  from: Announcement? = none,
  now: WallTime? = none,
) -> Outcome {
  // The plan has the old module's meetings at the old module's times. It starts from the old
  // module's rooms, unless others were announced.
  claim if succeeds {
    result.plan.calendar.office == old office
      and any Roombook.schedule(asked) returned answer {
        asked == old office
          and result.plan.calendar.meetings == answer.meetings
          and if from is none { is_first_fit(result.plan.baseline, answer.first_fit) }
      }
  }

  claim if succeeds and from is some(announcement) and have_distinct_names((old office).rooms) {
    follows(result.plan.calendar, announcement, result.plan.baseline)
  }

  // The plan's checks go by the time that was given. Without one, nothing has started or is over.
  claim if succeeds {
    every i, meeting in result.plan.calendar.meetings {
      result.plan.calendar.has_started(i)
          == (now is some(moment) and meeting.start.minutes <= moment.minutes)
        and result.plan.calendar.is_over(i)
          == (now is some(moment) and meeting.end.minutes <= moment.minutes)
    }
  }

  // Once a meeting has started in its kept room, it stays there, whoever needs the space.
  claim if succeeds and now is some(moment) {
    every i, meeting in result.plan.calendar.meetings {
      if meeting.start.minutes <= moment.minutes and result.plan.baseline.kept[i] is not none {
        result.plan.after[i] == result.plan.baseline.kept[i]
      }
    }
  }

  // A meeting that's over is never listed as gained or moved, and never takes a room that it didn't
  // have.
  claim if succeeds and now is some(moment) {
    every i, meeting in result.plan.calendar.meetings {
      if meeting.end.minutes <= moment.minutes {
        (result.plan.after[i] is none or result.plan.after[i] == result.plan.baseline.announced[i])
          and not result.plan.gained().has(i)
          and every _, moved in result.plan.notices() { not moved.has(i) }
      }
    }
  }

  // Nor does it keep the rest of its series out of a room.
  claim if succeeds and now is some(moment) {
    every i in 0..result.plan.after.size {
      every room in 0..result.plan.calendar.office.rooms.size {
        if result.plan.after[i] is none { not could_still_have(result.plan, moment, i, room) }
      }
    }
  }

  Answer { meetings, suitable, first_fit } = Roombook.schedule(office)
  calendar = Calendar(office, meetings, suitable, now)
  baseline = match from {
    some(announcement) => Baseline.of_announcement(calendar, announcement)
    none => Baseline.of_first_fit(calendar, first_fit)
  }

  validate(calendar, baseline.kept) catch fault { fail BadPlan.old_schedule(fault) }

  var board = Board(calendar, baseline)
  waiting = waiting_list(calendar, baseline.announced, baseline.kept)
    .map(meeting => board.party_of[meeting])
  shut_out = place_waiting(edit board, waiting, bounds)
  plan = Plan(calendar, baseline, board.schedule())
  proof nobody_waits_on_the_past(plan)
  obstacles = find_obstacles(plan, shut_out)
  Outcome { plan, obstacles }
}

// One party's chain can open a way for another that had failed, so this goes round until nobody
// gains. Moves are only spared after that, so that sparing one can't cost a gain. It frees rooms
// too, so those who still wait then get another round. The same goes for sending the displaced
// back, which comes last because they count as gained.
//
// Returns the meetings that are shut out.
fn place_waiting(edit board: Board, take waiting: List<PartyId>, bounds: Bounds) -> Set<Size> {
  displaced = waiting.filter(party => board.parties[party].asked_room is not none)
  var shut_out = Set<Size>(), full_minutes = FullMinutes()
  loop {
    var has_gained = false, still_waiting = List<PartyId>()
    for party in waiting {
      if is_shut_out(board, party, edit full_minutes) {
        shut_out.extend(board.parties[party].meetings)
      } else if make_space(edit board, party, bounds) {
        has_gained = true
      } else {
        still_waiting.push(party)
      }
    }

    waiting = still_waiting
    if not has_gained {
      if spare_moves(edit board) { continue }
      if not return_displaced(edit board, displaced) { return shut_out }
    }

    undo_needless_moves(edit board)
  }
}

// Moves each party to the room that it asked for if that's free, and returns true if any moved.
// Only a gain or a spared move can take one out again, so the rounds still end.
fn return_displaced(edit board: Board, displaced: [PartyId]) -> Bool {
  var has_returned = false
  for party in displaced {
    (some(asked), some(given)) = (board.parties[party].asked_room, board.room(party)) else continue
    if given == asked or not board.is_free(asked, party) { continue }
    board.move(party, asked)
    has_returned = true
  }

  has_returned
}

// Spares each move that it can, and returns true if there were any. One may open the way for
// another. This ends because whoever gives way was gained or moved already, so the moves get fewer.
fn spare_moves(edit board: Board) -> Bool {
  var has_spared = false
  loop {
    var has_changed = false
    for number in 0..board.parties.size {
      if spare_move(edit board, PartyId.at(board.parties, number)) { has_changed = true }
    }

    if not has_changed { return has_spared }
    has_spared = true
    undo_needless_moves(edit board)
  }
}

// Sends a moved party back if just one other is in its way, and that one can have another room.
fn spare_move(edit board: Board, party: PartyId) -> Bool {
  (some(from), some(to)) = (board.parties[party].kept_room, board.room(party)) else return false
  if to == from { return false }
  [other] = board.blockers(from, party) else return false
  in_way = board.blockers_by_room(other)
  other_room = board.rooms_for(other)
      .first_where(room => in_way[room].is_empty() or in_way[room] == [party])
    else return false

  board.move(party, none)
  board.move(other, other_room)
  board.move(party, from)
  true
}

type Move { party: PartyId, from: Size, to: Size? }

// A later chain may take away the reason for an earlier one's moves. Those parties go back, so that
// their organizers needn't be told. They go together, since they may be in each other's kept rooms.
fn undo_needless_moves(edit board: Board) {
  var returning = List<Move>()
  for party: PartyId, Party { kept_room: old_room, .. } in board.parties {
    room = board.room(party)
    if old_room is some(from) and room != from { returning.push(Move { party, from, to: room }) }
  }

  for move in returning { board.move(move.party, none) }

  // Whoever finds their kept room taken keeps the new one, which may in turn be another's kept
  // room.
  loop {
    var still_returning = List<Move>()
    for move in returning {
      if board.is_free(move.from, move.party) {
        still_returning.push(move)
      } else {
        board.move(move.party, move.to)
      }
    }

    if still_returning.size == returning.size { break }
    returning = still_returning
  }

  for move in returning { board.move(move.party, move.from) }
}
