import ./helpers { daily, once, room }
import ./office { Booking, Office }
import ./roombook { Roombook }
import ./schedule { validate }

const hall = 0
const nook = 1

fn board_of(bookings: List<Booking>) -> Board {
  office = Office { rooms: [room("Hall", 30), room("Nook", 4)], bookings }
  answer = Roombook.schedule(office)
  calendar = Calendar(office, answer.meetings, answer.suitable)
  baseline = Baseline.of_first_fit(calendar, answer.first_fit)
  validate(calendar, baseline.promised)
  Board(calendar, baseline)
}

fn Board.party(self, number: Size) -> PartyId { PartyId.at(@parties, number) }

test "a one-room series moves as one, and any other a date at a time" {
  var board =
    board_of([daily(once("a", 3, 9, 10), 2, one_room: true), daily(once("b", 3, 10, 11), 2)])
  expect board.parties.map(party => party.meetings) == [[0, 2], [1], [3]]
  expect board.rooms_for(board.party(0)) == [nook, hall]

  board.move(board.party(0), nook)
  board.move(board.party(1), none)
  expect board.schedule() == [nook, none, nook, hall]
}

test "a room is blocked by those who overlap, and not by those who only touch" {
  var board = board_of([
    once("before", 3, 8, 9),
    daily(once("series", 3, 9, 10), 2, one_room: true),
    once("during", 3, 10, 11),
    once("after", 3, 11, 12),
    daily(once("crowd", 30, 9, 11), 2, one_room: true),
  ])
  (series, crowd, during) = (board.party(1), board.party(2), board.party(3))
  expect board.blockers(hall, crowd) == [series, during]

  board.move(series, nook)
  expect board.blockers(hall, crowd) == [during] and not board.is_free(hall, crowd)
  board.move(during, nook)
  expect board.is_free(hall, crowd) and board.blockers(nook, crowd) == [series, during]
}

test "a party is shut out just when there's a minute with no room to spare" {
  from = each(9, 10, 11)
  board = board_of([once("a", 3, 9, 11), once("b", 3, from, 12), once("crowd", 30, 9, 12)])
  crowd = board.parties.find_where(party => party.room is none) else panic("the hall is taken")
  expect board.is_shut_out(board.party(crowd)) == (from < 11)
}
