import ../testing/samples { bo, listened, recorded, sample_tape, threaded }
import ./deck { Deck, Motion }
import ./shelf { Carton }
import ./survey { survey }
import ./tape { Speed, Splice }
import ./threading

const everything: List<Pass> = [
  recorded(:a, :medium, [1, 2], 0, 70),
  recorded(:a, :fast, [1], 70, 200),
  recorded(:a, :slow, [2], 100, 200),
  recorded(:b, :medium, [1, 2], 0, 200),
]

test "the grade allows two seconds of replay, and no missing step" {
  expect grade(survey(sample_tape(), everything)) == :archival
  expect grade(survey(sample_tape(), everything + [listened(:a, :slow, [2], 130, 200)]))
    == :archival
  expect grade(survey(sample_tape(), everything + [listened(:a, :slow, [2], 129, 200)]))
    == :complete
  expect grade(survey(sample_tape(), everything[1..])) == :unfinished

  torn = sample_tape(splices: [Splice { at: 90, joint: :renewed, has_torn: true }])
  expect grade(survey(torn, everything)) == :words_lost
  expect grade(survey(torn, everything[1..])) == :unfinished
}

test "a passage that was only listened to, or was garbled, leaves the reel unfinished" {
  for first in [listened(:a, :medium, [1, 2], 0, 70), recorded(:a, :fast, [1, 2], 0, 70)] {
    expect grade(survey(sample_tape(), [first] + everything[1..])) == :unfinished
  }
}

test "a tear where nobody speaks costs nothing" {
  torn = sample_tape(splices: [Splice { at: 160, joint: :renewed, has_torn: true }])
  expect grade(survey(torn, everything)) == :archival
}

test "speech is timed at its own speed, and a sliver isn't rounded away" {
  // The four passages have 101 letters, at 15 a second.
  expect captured_time(survey(sample_tape(), everything)) == 404
  expect [0, 1, 60, 404].map(seconds_text) == ["0.0 s", "0.1 s", "1.0 s", "6.8 s"]
}

test "a transcript has only the letters that were wholly captured" {
  outcomes = survey(sample_tape(), [recorded(:b, :medium, [1], 51, 80)])
  expect transcript(outcomes[1]) == "The ferry left ·· ···"
  expect transcript(outcomes[0]) == "·· ······ ···· ·····"
}

test "a finding says why a passage was missed" {
  passes = [recorded(:a, :fast, [1, 2], 0, 140), listened(:a, :fast, [3], 0, 200)]
  expect survey(sample_tape(), passes).map(outcome => finding(sample_tape(), passes, outcome)) == [
    "Missed: recorded too fast",
    "Missed: heard but not recorded",
    "Missed: partly recorded mixed, partly never played",
    "Missed: partly recorded too fast and mixed, partly never played",
  ]
}

test "a remedy gives the tracks and the counter as they are after the flip" {
  expect remedy(bo, 200)
    == "With side B up, record tracks 1–2 alone at 3¾ ips, from 120 to 162 on the right reel's counter."
}

test "each pass is credited only with what it added" {
  passes = [
    recorded(:a, :medium, [1], 30, 70),
    recorded(:a, :medium, [1], 0, 200),
    listened(:a, :medium, [2], 0, 50),
    recorded(:a, :medium, [4], 100, 200),
  ]

  expect [0, 1, 2, 3].map(at => effect(sample_tape(), passes, at)) == [
    "captured 1.0 s",
    "captured 0.4 s, sounded too slow",
    "played 1.0 s again",
    "captured nothing new",
  ]
}

// The rest are transfers of the shelf's reels, worked on the deck to the exact step. On The net
// loft, passage 1 lies from 48 to 180, and a second is 30 steps.

// The reel is repaired and threaded, with side A up and tracks 1 and 2 on, at 3¾ ips.
fn ready(carton: Carton) -> Deck {
  tape = carton.open(0).tape
  var deck = threaded(tape)
  for index, splice in tape.splices {
    if splice.joint.is_weak { deck.renew_splice(index) }
  }

  deck.set_speed(:medium)
  deck
}

// The positions are on the right reel's counter.
fn play(edit deck: Deck, motion: Motion, from: Size, to: Size) {
  deck.start(:winding(from))
  deck.run(deck.tape.length)
  deck.start(motion)
  deck.run(to - from)
  deck.stop()
}

fn record_at(edit deck: Deck, speed: Speed, from: Size, to: Size) {
  deck.set_speed(speed)
  play(edit deck, :recording, from, to)
}

fn record_side(edit deck: Deck) { play(edit deck, :recording, 0, 592) }

// Records side A, listens from 0 to each of these positions, and records side B.
fn both_sides(listens: [Size]) -> Deck {
  var deck = ready(:net_loft)
  record_side(edit deck)
  for end in listens { play(edit deck, :playing, 0, end) }
  deck.flip()
  record_side(edit deck)
  deck
}

// The grade, the passages preserved, and the times captured, missed and played again.
fn summary(deck: Deck) -> List<Text> {
  outcomes = survey(deck.tape, deck.passes)
  [
    grade(outcomes).label,
    "{outcomes.count(outcome => outcome.is_preserved)} of {outcomes.size}",
    seconds_text(captured_time(outcomes)),
    seconds_text(missed_time(outcomes)),
    seconds_text(replay_time(outcomes)),
  ]
}

fn findings(deck: Deck) -> List<Text> {
  survey(deck.tape, deck.passes).map(outcome => finding(deck.tape, deck.passes, outcome))
}

fn effects(deck: Deck) -> List<Text> {
  List.filled_by(deck.passes.size, at => effect(deck.tape, deck.passes, at))
}

test "words that are played again count each time" {
  deck = both_sides([99, 99, 99, 99, 99])
  expect summary(deck) == ["Complete", "6 of 6", "28.2 s", "0.0 s", "8.5 s"]
  expect findings(deck)[0] == "Preserved, then 8.5 s played again"
}

test "recording a safe side again counts each time, for each passage" {
  var deck = ready(:net_loft)
  for _ in 0..3 { record_side(edit deck) }
  expect summary(deck) == ["Unfinished", "3 of 6", "14.1 s", "14.2 s", "28.2 s"]
  expect findings(deck)[..3] == [
    "Preserved, then 8.8 s played again",
    "Preserved, then 10.6 s played again",
    "Preserved, then 8.8 s played again",
  ]
}

test "exactly two seconds in all earns the top grade, and one step more doesn't" {
  expect summary(both_sides([78, 78])) == ["Archive quality", "6 of 6", "28.2 s", "0.0 s", "2.0 s"]
  expect summary(both_sides([78, 79])) == ["Complete", "6 of 6", "28.2 s", "0.0 s", "2.1 s"]
}

test "needless plays are added up before they're rounded" {
  var deck = ready(:net_loft)
  record_side(edit deck)
  for _ in 0..3 { play(edit deck, :playing, 0, 49) }
  expect effects(deck)[1..] == ["played 0.1 s again", "played 0.1 s again", "played 0.1 s again"]
  expect summary(deck) == ["Unfinished", "3 of 6", "14.1 s", "14.2 s", "0.1 s"]
}

test "listening is free until the passage is safe, however often" {
  var deck = ready(:net_loft)
  for _ in 0..5 { play(edit deck, :playing, 0, 99) }
  record_side(edit deck)
  deck.flip()
  record_side(edit deck)
  expect summary(deck) == ["Archive quality", "6 of 6", "28.2 s", "0.0 s", "0.0 s"]
}

test "a fault that was put right isn't blamed, though the log still tells of it" {
  var deck = ready(:net_loft)
  record_at(edit deck, :fast, 0, 90)
  record_at(edit deck, :medium, 0, 120)
  record_at(edit deck, :slow, 120, 135)
  record_at(edit deck, :medium, 135, 225)
  expect effects(deck)[0] == "sounded too fast"
  expect findings(deck)[0] == "Missed: partly recorded too slow"
}

test "each fault on words that are still missing is named" {
  var deck = ready(:net_loft)
  record_at(edit deck, :fast, 0, 200)
  record_at(edit deck, :slow, 0, 200)
  expect findings(deck)[0] == "Missed: recorded too fast and too slow"
}

test "three or four faults are listed with commas, in the log and in a passage's line" {
  var deck = ready(:net_loft)
  deck.toggle(3)
  record_at(edit deck, :fast, 0, 592)
  expect effects(deck) == ["sounded backward, too fast and mixed"]
  expect findings(deck)[..3].all(line => line == "Missed: recorded too fast and mixed")
  expect findings(deck)[3..].all(line => line == "Missed: recorded backward, too fast and mixed")

  record_at(edit deck, :slow, 0, 592)
  expect findings(deck)[0] == "Missed: recorded too fast, too slow and mixed"
  expect findings(deck)[3] == "Missed: recorded backward, too fast, too slow and mixed"
}

test "a mix isn't blamed once those words have been captured alone" {
  var deck = ready(:market)
  record_at(edit deck, :medium, 0, 120)
  deck.toggle(2)
  record_at(edit deck, :medium, 0, 120)
  record_at(edit deck, :fast, 120, 200)
  expect findings(deck)[0] == "Missed: partly recorded too fast"
}

test "the log tells of a pass's faults even when the passage was already safe" {
  var deck = ready(:net_loft)
  record_at(edit deck, :medium, 0, 200)
  record_at(edit deck, :fast, 0, 78)
  expect effects(deck) == ["captured 4.4 s", "sounded too fast, played 1.0 s again"]
  expect findings(deck)[0] == "Preserved, then 1.0 s played again"
}

test "a torn passage counts as played again, once the rest of it has been captured" {
  var deck = threaded(Carton.net_loft.open(0).tape)
  record_at(edit deck, :medium, 0, 592)
  deck.renew_splice(1)
  for part in threading.path { _ = deck.lead_tape_to(part) }
  play(edit deck, :recording, 319, 592)
  deck.flip()
  record_side(edit deck)
  expect summary(deck) == ["Words lost", "4 of 6", "26.6 s", "1.6 s", "0.0 s"]

  deck.flip()
  record_side(edit deck)
  expect summary(deck) == ["Words lost", "4 of 6", "26.6 s", "1.6 s", "13.3 s"]
  expect effects(deck).last() == "played 13.3 s again"
  expect findings(deck)[1] == "Missed: partly torn, then 4.5 s played again"
  expect findings(deck)[4] == "Missed: partly torn"
}
