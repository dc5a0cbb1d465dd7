// The three ways in which a party goes back to the room that it had a claim to, so that its
// organizer needn't be told.
import ./board { Board, Party, PartyId }

type Move { party: PartyId, from: Size, to: Size? }

// A later chain may take away the reason for an earlier one's moves. Those parties go back
// together, since they may be in each other's kept rooms.
pub fn undo_needless_moves(edit board: Board) {
  var returning = List<Move>()
  for party: PartyId, Party { kept_room: old_room, .. } in board.parties {
    room = board.room(party)
    if old_room is some(from) and room != from { returning.push(Move { party, from, to: room }) }
  }

  for move in returning { board.move(move.party, none) }

  // Whoever finds their kept room taken keeps the new one, which may in turn be another's kept
  // room.
  loop {
    var still_returning = List<Move>()
    for move in returning {
      if board.is_free(move.from, move.party) {
        still_returning.push(move)
      } else {
        board.move(move.party, move.to)
      }
    }

    if still_returning.size == returning.size { break }
    returning = still_returning
  }

  for move in returning { board.move(move.party, move.from) }
}

// Spares each move that it can, and returns true if there were any. One may open the way for
// another. This ends because whoever gives way was gained or moved already, so the moves get fewer.
pub fn spare_moves(edit board: Board) -> Bool {
  var has_spared = false
  loop {
    var has_changed = false
    for number in 0..board.parties.size {
      if spare_move(edit board, PartyId.at(board.parties, number)) { has_changed = true }
    }

    if not has_changed { return has_spared }
    has_spared = true
    undo_needless_moves(edit board)
  }
}

// Sends a moved party back if just one other is in its way, and that one can have another room.
fn spare_move(edit board: Board, party: PartyId) -> Bool {
  (some(from), some(to)) = (board.parties[party].kept_room, board.room(party)) else return false
  if to == from { return false }
  [other] = board.blockers(from, party) else return false
  in_way = board.blockers_by_room(other)
  other_room = board.rooms_for(other)
      .first_where(room => in_way[room].is_empty() or in_way[room] == [party])
    else return false

  board.move(party, none)
  board.move(other, other_room)
  board.move(party, from)
  true
}

// Moves each party to the room that it asked for if that's free, and returns true if any moved.
// Only a gain or a spared move can take one out again, so the rounds still end.
pub fn return_displaced(edit board: Board, displaced: [PartyId]) -> Bool {
  var has_returned = false
  for party in displaced {
    (some(asked), some(given)) = (board.parties[party].asked_room, board.room(party)) else continue
    if given == asked or not board.is_free(asked, party) { continue }
    board.move(party, asked)
    has_returned = true
  }

  has_returned
}
