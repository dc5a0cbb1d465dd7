import ./baseline { Baseline }
import ./changes { gains_of }
import ./helpers { ample, crowded_office, expand, once, room }
import ./office { Office }
import ./reshuffle { reshuffle }
import ./schedule { validate }
import ./waiting { waiting_list }

// Each guest needs a host's room, and a host can only move to the next host's room. So with chains
// of one link, each round has space for just the last guest that's still waiting.
fn staircase(steps: Size) -> Office {
  rooms = List.filled_by(steps + 1, n => room("r{n}", 1, ["guest{n}", "host{n}", "host{n - 1}"]))
  hosts = List.filled_by(steps, n => once("host{n}", 1, 0, n + 1, ["host{n}"]))
  guests = List.filled_by(steps, n => once("guest{n}", 1, n, n + 1, ["guest{n}"]))
  Office { rooms, bookings: hosts + guests }
}

test "a meeting is tried again for as long as others' chains open the way" {
  steps = each(2, 3, 10)
  expect gains_of(reshuffle(staircase(steps), Bounds { ..ample, max_chain: 1 }).plan).size == steps
}

test "a room that's freed by sparing a move goes to a meeting that's still waiting" {
  rooms = [room("Ash", 12, ["screen"]), room("Birch", 12), room("Nook", 4)]
  bookings = [once("few", 3, 9, 10), once("new", 10, 9, 11), once("talk", 10, 10, 11, ["screen"])]
  calendar = expand(Office { rooms, bookings })
  first_fit: List<Size?> = [0, none, none]
  validate(calendar, first_fit)

  var board = Board(calendar, Baseline.of_first_fit(calendar, first_fit))
  board.move(PartyId.at(board.parties, 0), 2)
  board.move(PartyId.at(board.parties, 1), 0)
  _ = place_waiting(edit board, [board.party_of[1], board.party_of[2]], Bounds {
    max_chain: 0,
    max_tries: 0,
  })

  expect board.schedule() == [0, 1, 0]
}

test "whoever gets a room from a search that spares no moves has one in the plan" {
  bounds = Bounds { max_chain: each(1, 4), max_tries: 100 }
  for seed in 0..100 {
    plan = reshuffle(crowded_office(u64(seed), 16, 50), bounds).plan
    var board = Board(plan.calendar, Baseline.of_first_fit(plan.calendar, plan.baseline.kept))
    loop {
      waiting = waiting_list(plan.calendar, plan.baseline.kept, board.schedule())
      for meeting in waiting { _ = make_space(edit board, board.party_of[meeting], bounds) }
      if waiting_list(plan.calendar, plan.baseline.kept, board.schedule()) == waiting { break }
      undo_needless_moves(edit board)
    }

    for meeting, room in board.schedule() { expect room is none or plan.after[meeting] is not none }
  }
}
