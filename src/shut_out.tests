import ./board { board_of }
import ./helpers { once }

test "a party is shut out just when there's a minute with no room to spare" {
  from = each(9, 10, 11)
  var known = FullMinutes()
  board = board_of([once("a", 3, 9, 11), once("b", 3, from, 12), once("crowd", 30, 9, 12)])
  crowd = board.schedule().find(none) else panic("the hall is taken")
  expect is_shut_out(board, board.party_of[crowd], edit known) == (from < 11)
}

test "a minute that shut one party out shuts out just those who need it and have the same choices" {
  var board = board_of([
    once("holder", 30, 9, 10),
    once("first", 30, 9, 10),
    once("few", 3, 9, 10),
    once("before", 30, 8, 9),
    once("after", 30, 10, 11),
  ])
  (before, first, few, after) =
    (board.party_of[0], board.party_of[2], board.party_of[3], board.party_of[4])
  for party in [before, few, after] { board.move(party, none) }

  var known = FullMinutes()
  expect is_shut_out(board, first, edit known) and is_shut_out(board, first, edit known)
  for party in [before, few, after] { expect not is_shut_out(board, party, edit known) }
}
