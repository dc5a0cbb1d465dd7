// The test for whether a party is *shut out*: no rearrangement could fit it in, because at some
// minute of it, every room that a chain could reach is in use. The search needn't try such a party.
import bitset { BitSet }
import sorted { SortedSet }
import ./board { Board, PartyId }
import ./timeline { Span }

// The minutes at which parties were found to be shut out. Placing more meetings can't open one
// again, so it shuts out all who need it and have the same choices.
pub type FullMinutes { by_choices: Map<Size, SortedSet<Int>> }

pub fn FullMinutes.new() -> FullMinutes { FullMinutes { by_choices: Map() } }

// Don't ask in the middle of a chain.
pub fn is_shut_out(board: Board, party: PartyId, edit known: FullMinutes) -> Bool {
  choices = board.parties[party].choices
  if known.by_choices.get(choices) is some(minutes) {
    for meeting in board.parties[party].meetings {
      Span { start, end } = board.timeline.spans[meeting]
      var later = minutes.iter().at_least(start)
      if later.next() is some(minute) and minute < end { return true }
    }
  }

  minute = find_full_minute(board, party) else return false
  _ = known.by_choices.get_or_insert(choices, SortedSet()).add(minute)
  true
}

fn find_full_minute(board: Board, party: PartyId) -> Int? {
  spans = board.timeline.spans
  var last_in: List<Size?> = List.filled(board.room_count, none)
  for meeting in board.parties[party].meetings {
    // Space only gets tighter when a meeting starts. That may be in any room, since a chain may
    // need it.
    start = spans[meeting].start
    for starters in board.timeline.during(meeting)
        .chunks_by(other => max(spans[other].start, start)) {
      for other in starters {
        last_in[board.room(board.party_of[other]) else continue] = other
      }

      minute = max(spans[starters[0]].start, start)
      if not reaches_empty_room(board, party, minute, last_in) { return minute }
    }
  }

  none
}

// Looks at a party's rooms, then at the rooms that suit whoever could leave those, and so on.
// `last_in` has the last meeting to have started in each room by that minute.
fn reaches_empty_room(board: Board, party: PartyId, minute: Int, last_in: [Size?]) -> Bool {
  var reached = copy board.room_set(party), seen = BitSet()
  while not seen.has_all(reached) {
    var fresh = copy reached
    fresh.remove_all(seen)
    seen.add_all(fresh)
    for room in fresh.iter() {
      meeting = last_in[room] else return true
      if board.timeline.spans[meeting].end <= minute { return true }
      occupant = board.party_of[meeting]
      if not board.seat(occupant).is_pinned { reached.add_all(board.room_set(occupant)) }
    }
  }

  false
}
