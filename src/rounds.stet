// Steps 3 and 4 of rule 7 in NOTES.md: the rounds in which the search runs for those who wait.
import ./board { Board, PartyId }
import ./search { Bounds, make_space }
import ./sending_back { return_displaced, spare_moves, undo_needless_moves }
import ./shut_out { FullMinutes, is_shut_out }

// One party's chain can open a way for another that had failed, so this goes round until nobody
// gains. Moves are only spared after that, so that sparing one can't cost a gain. It frees rooms
// too, so those who still wait then get another round. The same goes for sending the displaced
// back, which comes last because they count as gained.
//
// Returns the meetings that are shut out.
pub fn place_waiting(edit board: Board, take waiting: List<PartyId>, bounds: Bounds) -> Set<Size> {
  displaced = waiting.filter(party => board.parties[party].asked_room is not none)
  var shut_out = Set<Size>(), full_minutes = FullMinutes()
  loop {
    var has_gained = false, still_waiting = List<PartyId>()
    for party in waiting {
      if is_shut_out(board, party, edit full_minutes) {
        shut_out.extend(board.parties[party].meetings)
      } else if make_space(edit board, party, bounds) {
        has_gained = true
      } else {
        still_waiting.push(party)
      }
    }

    waiting = still_waiting
    if not has_gained {
      if spare_moves(edit board) { continue }
      if not return_displaced(edit board, displaced) { return shut_out }
    }

    undo_needless_moves(edit board)
  }
}
