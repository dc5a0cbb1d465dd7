// Asks the old module for its schedule, and then makes space for the meetings that it left out.
import ./board { Board, Party, PartyId }
import ./calendar { Calendar }
import ./obstacle { Obstacle, explains, find_obstacles }
import ./office { Office }
import ./plan { BadPlan, Plan }
import ./roombook { Answer, Roombook }
import ./schedule { validate }
import ./search { Bounds, make_space }

pub type Outcome {
  pub readonly plan: Plan,
  pub readonly obstacles: Map<Size, Obstacle>,  // for each meeting that still has no room
}
  claim explains(@plan, @obstacles)

pub fn reshuffle(take office: Office, bounds: Bounds) -> Outcome {
  // The plan has the old module's meetings at the old module's times, and starts from its rooms.
  claim if succeeds {
    result.plan.calendar.office == old office
      and any Roombook.schedule(asked) returned answer {
        asked == old office
          and result.plan.calendar.meetings == answer.meetings
          and result.plan.before == answer.first_fit
      }
  }

  Answer { meetings, suitable, first_fit } = Roombook.schedule(office)
  calendar = Calendar(office, meetings, suitable)
  validate(calendar, first_fit) catch fault { fail BadPlan.old_schedule(fault) }

  var board = Board(calendar, first_fit)
  place_waiting(edit board, waiting_list(calendar, board), bounds)
  shut_out = shut_out_meetings(calendar, board)
  plan = Plan(calendar, first_fit, board.schedule())
  obstacles = find_obstacles(plan, shut_out)
  Outcome { plan, obstacles }
}

fn shut_out_meetings(calendar: Calendar, board: Board) -> Set<Size> {
  var meetings = Set<Size>()
  for party in waiting_list(calendar, board) {
    if board.is_shut_out(party) { meetings.extend(board.parties[party].meetings) }
  }

  meetings
}

// Lists the parties that could use a room and have none. Those that bring most people come first,
// and then the earlier bookings.
fn waiting_list(calendar: Calendar, board: Board) -> List<PartyId> {
  var waiting = List<PartyId>()
  for id: PartyId, party in board.parties {
    could_use_a_room =
      not board.rooms_for(id).is_empty() and not calendar.overlaps_itself(party.booking)
    if party.room is none and could_use_a_room { waiting.push(id) }
  }

  waiting.sorted_by(id => {
    party = board.parties[id]
    (
      -(i128(calendar.office.bookings[party.booking].attendees) * party.meetings.size),
      party.booking,
    )
  })
}

// One party's chain can open a way for another that had failed, so this goes round until nobody
// gains.
fn place_waiting(edit board: Board, take waiting: List<PartyId>, bounds: Bounds) {
  loop {
    var has_gained = false, still_waiting = List<PartyId>()
    for party in waiting {
      if board.is_shut_out(party) { continue }
      if make_space(edit board, party, bounds) {
        has_gained = true
      } else {
        still_waiting.push(party)
      }
    }

    if not has_gained { return }
    waiting = still_waiting
    undo_needless_moves(edit board)
  }
}

type Move { party: PartyId, from: Size, to: Size? }

// A later chain may take away the reason for an earlier one's moves. Those parties go back, so that
// their organizers needn't be told. They go together, since they may be in each other's old rooms.
fn undo_needless_moves(edit board: Board) {
  var returning = List<Move>()
  for party: PartyId, Party { old_room, room, .. } in board.parties {
    if old_room is some(from) and room != from { returning.push(Move { party, from, to: room }) }
  }

  for move in returning { board.move(move.party, none) }

  // Whoever finds their old room taken keeps the new one, which may in turn be another's old room.
  loop {
    var still_returning = List<Move>()
    for move in returning {
      if board.is_free(move.from, move.party) {
        still_returning.push(move)
      } else {
        board.move(move.party, move.to)
      }
    }

    if still_returning.size == returning.size { break }
    returning = still_returning
  }

  for move in returning { board.move(move.party, move.from) }
}
