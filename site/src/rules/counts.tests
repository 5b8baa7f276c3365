import ../testing/deck_moves { make, net_loft_ready, net_loft_side_a, transfer_after }
import ../testing/samples { line }
import ./plain_model { Move }
import ./solo { Solo }

fn count_after(moves: [Move]) -> Count? {
  standing_of(transfer_after(:net_loft, net_loft_ready + moves)).count
}

fn of_six(preserved: Int) -> Count { Count { preserved, passages: 6 } }

test "repairs and listening give no count, and any recording at all gives one" {
  expect count_after([]) is none
  expect count_after([:listen(592)]) is none
  expect count_after([:record(1)]) == of_six(0)
  expect count_after([:toggle(1), :toggle(2), :record(592)]) == of_six(0)
}

test "a passage counts from its last step" {
  ends: List<u16> = [100, 179, 180, 373, 374, 592]
  expect ends.map(end => count_after([:record(end)])?.preserved) == [0, 0, 1, 1, 2, 3]
}

test "a solo has no count until it's handed in, and then its count goes on past its verdict" {
  var transfer = transfer_after(:net_loft, net_loft_side_a), solo = Solo()
  _ = solo.add(line(:a, [1, 2], :medium))
  transfer.solo = solo
  expect standing_of(transfer).count is none

  solo.hand_in(transfer.deck)
  transfer.solo = solo
  expect standing_of(transfer).count == of_six(3)
  for move in [Move.flip, :record(592)] { make(edit transfer.deck, move) }
  expect standing_of(transfer).count == of_six(6) and solo.preserved_at_hand_in == 3
}

test "a total takes in a count of 0, and leaves out a box with no count" {
  expect total_of([]) is none and total_of([none, none]) is none
  expect total_of([of_six(3), none, Count { preserved: 0, passages: 7 }, of_six(3)])
    == Total { preserved: 6, passages: 19, reels: 3 }
}
