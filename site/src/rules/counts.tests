import ./plain_model { Move }
import ../testing/samples { line }
import ./sessions
import ./shelf { Carton }
import ./solo { Solo }

fn net_loft_after(moves: [Move]) -> Transfer {
  var transfer = Transfer(Carton.net_loft.open(0))
  for move in [Move.repair(1), :thread, :speed(:medium)] { sessions.make(edit transfer.deck, move) }
  for move in moves { sessions.make(edit transfer.deck, move) }
  transfer
}

fn of_six(preserved: Int) -> Count { Count { preserved, passages: 6 } }

test "repairs and listening give no count, and any recording at all gives one" {
  expect count_of(net_loft_after([])) is none
  expect count_of(net_loft_after([:listen(592)])) is none
  expect count_of(net_loft_after([:record(1)])) == of_six(0)
  expect count_of(net_loft_after([:toggle(1), :toggle(2), :record(592)])) == of_six(0)
}

test "a passage counts from its last step" {
  ends: List<u16> = [100, 179, 180, 373, 374, 592]
  expect ends.map(end => count_of(net_loft_after([:record(end)]))?.preserved) == [0, 0, 1, 1, 2, 3]
}

test "a solo has no count until it's handed in, and then its count goes on past its verdict" {
  var transfer = net_loft_after([:record(592)]), solo = Solo()
  _ = solo.add(line(:a, [1, 2], :medium))
  transfer.solo = solo
  expect count_of(transfer) is none

  solo.hand_in(transfer.deck)
  transfer.solo = solo
  expect count_of(transfer) == of_six(3)
  for move in [Move.flip, :record(592)] { sessions.make(edit transfer.deck, move) }
  expect count_of(transfer) == of_six(6) and solo.preserved == 3
}

test "a total takes in a count of 0, and leaves out a box with no count" {
  expect total_of([]) is none and total_of([none, none]) is none
  expect total_of([of_six(3), none, Count { preserved: 0, passages: 7 }, of_six(3)])
    == Total { preserved: 6, passages: 19, reels: 3 }
}
