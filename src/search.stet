// The bounded search for a chain of relocations that makes space for one party.
//
// The party takes a suitable room, and whoever was there has to find another in the same way, until
// each chain ends in a free room. If one doesn't, the moves are undone and the next room is tried.
import ./board { Board, PartyId }

pub type ChainLength = Int where 0 <= it <= 100  // Each link takes a few frames of the stack.
pub type Tries = Int where 0 <= it <= 1_000_000_000

pub data Bounds {
  max_chain: ChainLength,  // the most relocations that may follow from one another
  max_tries: Tries,        // how often a room may be cleared on trial, for each date of the party
}

type Search {
  tries_left: Int,
  chain: List<PartyId> = [],  // These have just taken a room, and can't be pushed out of it.
  undo: List<(PartyId, Size?)> = [],  // Each move so far, with the room that it left.
}

// Gives a room to a party that has none, or else returns false and leaves the board as it was.
pub fn make_space(edit board: Board, party: PartyId, bounds: Bounds) -> Bool {
  var search = Search { tries_left: bounds.max_tries * board.parties[party].meetings.size }
  search.place(edit board, party, 1, bounds.max_chain)
}

// Takes a free room if there is one, and otherwise tries each length of chain, shortest first.
fn Search.place(edit self, edit board: Board, party: PartyId, shortest: Int, longest: Int) -> Bool {
  if board.free_room(party) is some(room) {
    @move(edit board, party, room)
    return true
  }

  for length in max(shortest, 1)..=longest {
    if @tries_left == 0 { break }
    for (room, blockers) in @rooms_to_clear(edit board, party) {
      if @tries_left == 0 { break }
      if @try_room(edit board, party, room, blockers, length) { return true }
    }
  }

  false
}

// Lists the rooms that could be cleared, with who is in each. Those that upset fewest come first.
fn Search.rooms_to_clear(self, edit board: Board, party: PartyId) -> List<(Size, List<PartyId>)> {
  var rooms = List<(Size, List<PartyId>)>(), in_way = board.blockers_by_room(party)
  for room in board.rooms_for(party) {
    blockers = replace(edit in_way[room], [])
    if blockers.any(blocker => @chain.has(blocker) or board.seat(blocker).is_pinned) { continue }

    rooms.push((room, blockers))
  }

  rooms.sort_by_int(((_, blockers)) => blockers.sum(blocker => Int(board.seat(blocker).upset)))
  rooms
}

fn Search.try_room(
  edit self,
  edit board: Board,
  party: PartyId,
  room: Size,
  blockers: [PartyId],
  length: Int,
) -> Bool {
  @tries_left -= 1

  // Most tries are of a chain's last link, and fail. Moving a long series to learn that is slow.
  if length == 1 and blockers.any(blocker => board.free_room(blocker) is none) { return false }

  moves_before = @undo.size
  for blocker in blockers { @move(edit board, blocker, none) }
  @move(edit board, party, room)

  // A lone blocker's shorter chains were tried in earlier rounds. One of several may still have a
  // short chain, since it may have been another that failed.
  shortest = if blockers.size == 1 { length - 1 } else { 1 }
  @chain.push(party)
  are_all_placed = blockers.all(blocker => @place(edit board, blocker, shortest, length - 1))
  _ = @chain.pop()

  if not are_all_placed {
    for (moved, from) in reverse @undo[moves_before..] { board.move(moved, from) }
    @undo.truncate(moves_before)
  }

  are_all_placed
}

fn Search.move(edit self, edit board: Board, party: PartyId, to: Size?) {
  @undo.push((party, board.room(party)))
  board.move(party, to)
}
