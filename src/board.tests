import random
import ./helpers { daily, hall, hall_and_nook, hour, nook, once }
import ./office { Booking, Office }
import ./roombook { Roombook }
import ./schedule { validate }
import ./wall_time { WallTime }

pub fn board_of(bookings: List<Booking>) -> Board { calendar_and_board(bookings).1 }

fn calendar_and_board(bookings: List<Booking>) -> (Calendar, Board) {
  office = Office { rooms: hall_and_nook(), bookings }
  answer = Roombook.schedule(office)
  calendar = Calendar(office, answer.meetings, answer.suitable)
  baseline = Baseline.of_first_fit(calendar, answer.first_fit)
  validate(calendar, baseline.kept)
  board = Board(calendar, baseline)
  (calendar, board)
}

fn Board.party(self, number: Size) -> PartyId { PartyId.at(@parties, number) }

test "a one-room series moves as one, and any other a date at a time" {
  var board =
    board_of([daily(once("a", 3, 9, 10), 2, one_room: true), daily(once("b", 3, 10, 11), 2)])
  expect board.parties.map(party => party.meetings) == [[0, 2], [1], [3]]
  expect board.rooms_for(board.party(0)) == [nook, hall]

  board.move(board.party(0), nook)
  board.move(board.party(1), none)
  expect board.schedule() == [nook, none, nook, hall]
}

test "a room is blocked by those who overlap, and not by those who only touch" {
  var board = board_of([
    once("before", 3, 8, 9),
    daily(once("series", 3, 9, 10), 2, one_room: true),
    once("during", 3, 10, 11),
    once("after", 3, 11, 12),
    daily(once("crowd", 30, 9, 11), 2, one_room: true),
  ])
  (series, crowd, during) = (board.party(1), board.party(2), board.party(3))
  expect board.blockers(hall, crowd) == [series, during]

  board.move(series, nook)
  expect board.blockers(hall, crowd) == [during] and not board.is_free(hall, crowd)
  board.move(during, nook)
  expect board.is_free(hall, crowd) and board.blockers(nook, crowd) == [series, during]
}

// These start at hundreds of different minutes, and last from a minute to days.
fn scattered_bookings(edit rng: random.Rng) -> List<Booking> {
  List.filled_by(150, n => {
    is_series = rng.below(3) == 0
    start = hour(0).minutes + rng.below(4 * 24 * 60)
    end = start + 1 + rng.below(1 << rng.below(if is_series { 10 } else { 14 }))
    booking = Booking {
      ..once("b{n}", 3 + rng.below(3), 0, 1),
      start: WallTime { minutes: start },
      end: WallTime { minutes: end },
    }

    if is_series { daily(booking, 1 + rng.below(6), one_room: true) } else { booking }
  })
}

fn plain_blockers(calendar: Calendar, board: Board, room: Size, party: PartyId) -> List<PartyId> {
  var blockers = List<PartyId>()
  for other: PartyId, theirs in board.parties {
    if board.room(other) != room { continue }
    overlaps = board.parties[party].meetings.any(a => theirs.meetings.any(b => {
      (mine, held) = (calendar.meetings[a], calendar.meetings[b])
      mine.start.minutes < held.end.minutes and held.start.minutes < mine.end.minutes
    }))

    if overlaps { blockers.push(other) }
  }

  blockers
}

test "after any moves, the board knows who is in the way and which room is free" {
  for seed in 0..10 {
    var rng = random.new(u64(seed))
    (calendar, first_board) = calendar_and_board(scattered_bookings(edit rng))
    var board = first_board
    for _ in 0..500 {
      party = board.party(rng.below(board.parties.size))
      blockers = [hall, nook].map(room => plain_blockers(calendar, board, room, party))
      expect board.blockers_by_room(party) == blockers
      expect board.free_room(party)
        == board.rooms_for(party).first_where(room => blockers[room].is_empty())

      room = rng.below(2)
      expect board.blockers(room, party) == blockers[room]
      expect board.is_free(room, party) == blockers[room].is_empty()

      // Asking may come to nothing, as in a search that runs out of tries.
      if rng.below(2) == 0 { continue }
      for blocker in blockers[room] { board.move(blocker, none) }
      board.move(party, room)
    }
  }
}
