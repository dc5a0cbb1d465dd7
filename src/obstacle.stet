// Why a meeting still has no room, which tells its organizer what might help.
import ./board { Board, PartyId }

pub table Obstacle | message: Str {
  no_suitable_room | "no room has its seats and equipment"
  overlaps_itself  | "its dates overlap, so one room can't hold them all"
  no_space         | "the rooms that suit it can't be spared"
  no_chain_found   | "no chain of moves was found within the bounds"
}

// Returns an obstacle for each meeting that has no room, by the meeting's index.
pub fn find_obstacles(board: Board) -> Map<Size, Obstacle> {
  var obstacles = Map<Size, Obstacle>()
  for id: PartyId, party in board.parties {
    if party.room is not none { continue }
    found = obstacle(board, id)
    for meeting in party.meetings { obstacles[meeting] = found }
  }

  obstacles
}

fn obstacle(board: Board, party: PartyId) -> Obstacle {
  if board.rooms_for(party).is_empty() { return :no_suitable_room }
  if board.overlaps_itself(party) { return :overlaps_itself }
  if board.is_shut_out(party) { :no_space } else { :no_chain_found }
}
