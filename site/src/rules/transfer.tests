import json
import ../testing/deck_moves { make, net_loft_side_a, transfer_after }
import ../testing/samples { line }
import ./plain_model { Move }
import ./shelf { Carton }
import ./tape { Speed }
import ./two_tabs { read_save }

// As on the page, only a weak splice can be repaired.
fn work(edit transfer: Transfer, move: Move) {
  if move is :repair(index) and transfer.deck.tape.splices.get(index)?.joint.is_weak != true {
    return
  }

  make(edit transfer.deck, move)
}

fn saved_after(moves: [Move]) -> Text { json.encode(transfer_after(:net_loft, moves).saved()) }

fn read_saved(carton: Carton, take text: Text) -> Transfer? { read_save(carton, text).1 }

test "a transfer reads back as it was, after every move" (
  carton: Carton,
  seed: Int,
  stage: Stage,
  moves: List<Move>,
) {
  find = carton.open(seed)
  inspected = Inspected { to: find.tape.length, splices: Set.of([Size(1)]) }
  var transfer = Transfer { ..Transfer(find), stage, inspected }
  onward: List<Move> = [:mend, :thread, :record(400)]
  for move in moves + onward + moves + onward + moves {
    work(edit transfer, move)
    expect read_saved(carton, json.encode(transfer.saved())) == transfer
  }
}

test "a solo reads back as it was, and no later move changes its verdict" (
  carton: Carton,
  seed: Int,
  lines: List<Line>,
  moves: List<Move>,
) {
  set_time_limit(2m)
  var transfer = Transfer(carton.open(seed)), solo = Solo()
  for written in lines + [line(:a, [1], :slow)] { _ = solo.add(written) }
  onward: List<Move> = [:mend, :thread, :speed(:medium), :record(400)]
  for _ in 0..3 {
    transfer.solo = solo
    verdict = solo.verdict(transfer.deck.tape.passages)
    for move in onward + moves { work(edit transfer, move) }
    restored = read_saved(carton, json.encode(transfer.saved()))
    expect restored == transfer and restored?.solo?.verdict(transfer.deck.tape.passages) == verdict
    solo.hand_in(transfer.deck)
  }
}

test "a line is work, and a solo with none isn't" {
  var solo = Solo()
  fresh = Transfer(Carton.net_loft.open(0))
  expect not Transfer { ..fresh, solo }.has_work()
  _ = solo.add(line(:a, [1], :slow))
  expect Transfer { ..fresh, solo }.has_work()
}

test "a repair, a snap or a pass is work, and threading, winding and settings aren't" {
  var transfer = transfer_after(:net_loft, [:thread, :speed(:slow), :toggle(3), :wind_to(100)])
  expect not transfer.has_work()
  work(edit transfer, each(Move.repair(1), :wind_to(400), :listen(1)))
  expect transfer.has_work()
}

fn expect_refused(text: Str, changes: [(Str, Str)]) {
  expect read_saved(:net_loft, text) is not none
  for (before, after) in changes {
    expect text.contains(before)
    expect read_saved(:net_loft, text.replace(before, after)) is none
  }
}

test "a saved transfer that couldn't have happened is refused" {
  expect_refused(saved_after([:thread, :record(200)]), [
    (`"counter":200`, `"counter":593`),
    (`"counter":200`, `"counter":-1`),
    (`"counter":200`, `"counter":320`),
    (`"from":0,"to":200`, `"from":0,"to":320`),
    (`"from":0,"to":200`, `"from":200,"to":200`),
    (`"from":0,"to":200`, `"from":201,"to":200`),
    (`"parts_threaded":5`, `"parts_threaded":6`),
    (`"parts_threaded":5`, `"parts_threaded":4`),
    (`"at":319`, `"at":318`),
    (`"brittle"`, `"firm"`),
    (`"firm"`, `"renewed"`),
    (`"firm","has_torn":false`, `"firm","has_torn":true`),
    (`"brittle","has_torn":false`, `"brittle","has_torn":true`),
    (`"to":0`, `"to":593`),
    (`"splices":[]`, `"splices":[2]`),
    (`"fast"`, `"faster"`),
  ])

  expect_refused(saved_after([:repair(1), :thread, :record(600)]), [(`"to":592`, `"to":593`)])
  expect_refused(saved_after([:thread, :record(600)]), [
    (`"parts_threaded":0`, `"parts_threaded":1`),
    (`"counter":319`, `"counter":300`),
    (`"has_torn":true`, `"has_torn":false`),
  ])
}

test "a saved solo that couldn't have happened is refused" {
  var saved = transfer_after(:net_loft, net_loft_side_a).saved()
  twelve = Speed.all.flat_map(speed => [1, 2, 3, 4].map(track => line(:a, [track], speed)))
  saved.solo = SavedSolo { lines: twelve, preserved: 3 }
  expect_refused(json.encode(saved), [(`"preserved":3`, `"preserved":4`)])

  for lines in [
    [],
    [twelve[0], twelve[0]],
    [line(:a, [], :slow)],
    twelve + [line(:b, [1], :slow)],
  ] {
    saved.solo = SavedSolo { lines, preserved: 3 }
    expect read_saved(:net_loft, json.encode(saved)) is none
  }

  saved.solo = SavedSolo { lines: twelve, preserved: 0 }
  expect_refused(json.encode(saved), [(`"is_recording":true`, `"is_recording":false`)])
}

test "a tear beyond a splice that's still weak is refused" {
  var saved = Transfer(Carton.flood.open(0)).saved()
  saved.parts_threaded = 5
  saved.splices[2].joint = :renewed
  expect read_saved(:flood, json.encode(saved)) is not none
  saved.splices[2].has_torn = true
  expect read_saved(:flood, json.encode(saved)) is none
}

test "text that's cut short, or is another box's, is refused" {
  text = saved_after([:thread, :record(200)])
  for size in 0..text.size { expect read_saved(:net_loft, text[..size]) is none }
  expect Carton.all.filter(carton => read_saved(carton, text) is not none) == [:net_loft]
}

// A saved transfer has only its reel's seed, so changing a reel would spoil what people have saved.
test "each box gives the reel that it always has" {
  tapes = Carton.all.map(carton => carton.open(123_456_789).tape)
  expect tapes.map(tape => tape.length) == [592, 1218, 444, 732, 848]
  expect tapes.map(tape => tape.splices.sum(it => it.at)) == [449, 1740, 545, 1381, 1236]
  expect tapes.map(tape => tape.passages.sum(it => it.span.from)) == [1350, 1934, 1330, 2243, 744]
}
