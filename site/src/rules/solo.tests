import ../testing/deck_moves { net_loft_both_sides, net_loft_side_a, transfer_after }
import ../testing/samples { line }
import ./plain_model { Move }
import ./shelf { Carton }
import ./tape { Speed }

const right_lines: List<Line> = [line(:a, [1, 2], :medium), line(:b, [1, 2], :medium)]

fn labeled(lines: [Line]) -> Solo {
  var solo = Solo()
  for written in lines { _ = solo.add(written) }
  solo
}

fn verdict_on(moves: [Move], lines: [Line]) -> Verdict {
  deck = transfer_after(:net_loft, moves).deck
  var solo = labeled(lines)
  solo.hand_in(deck)
  solo.verdict(deck.tape.passages) else panic("it was handed in")
}

test "a line with no track, a repeat and a thirteenth line are refused" {
  var solo = Solo()
  expect solo.add(line(:a, [], :slow)) == :no_track
  for speed in Speed.all {
    for track in [1, 2, 3, 4] { expect solo.add(line(:a, [track], speed)) is none }
  }

  expect solo.add(line(:a, [4], :fast)) == :repeat and solo.add(line(:b, [4], :fast)) == :full
  solo.remove(line(:a, [1], :slow))
  expect solo.add(line(:b, [4], :fast)) is none and not solo.lines.has(line(:a, [1], :slow))
}

test "any reel's right lines fit on a label" (carton: Carton, seed: u32) {
  lines = missing([], carton.open(seed).tape.passages)
  expect labeled(lines).lines == lines
}

test "handing in needs a recorded pass and a line, and is final" {
  var solo = labeled(right_lines[..1])
  deck = transfer_after(:net_loft, [:thread, :record(1)]).deck
  only_heard = transfer_after(:net_loft, [:thread, :listen(100)]).deck
  expect not solo.can_hand_in(only_heard) and not Solo().can_hand_in(deck)
  expect solo.verdict(deck.tape.passages) is none
  solo.hand_in(deck)

  before = copy solo
  expect solo.add(right_lines[1]) == :handed_in
  solo.remove(right_lines[0])
  solo.hand_in(transfer_after(:net_loft, net_loft_both_sides).deck)
  expect solo == before and solo.preserved_at_hand_in == 0
}

test "a pass needs every passage and just the right lines, in any order, whatever the wear" {
  both = net_loft_both_sides
  expect verdict_on(both, right_lines.reversed()).is_passed
  expect verdict_on(both + [:flip, :listen(592)], right_lines).is_passed
  expect not verdict_on(both, right_lines[..1]).is_passed
  expect not verdict_on(both, right_lines + [line(:a, [1, 2], :fast)]).is_passed

  // Tom's last word ends at 544.
  all_but_a_step = verdict_on(net_loft_side_a + [:flip, :record(543)], right_lines)
  expect not all_but_a_step.is_passed and all_but_a_step.preserved == 5
}
