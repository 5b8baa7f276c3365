// Generated sessions, each of which is worked on both the deck and the plain model.
import ../testing/deck_moves { make }
import ../testing/samples { sample_tape, threaded }
import ./deck { Deck }
import ./plain_model { Model, Move }
import ./playback { Fault }
import ./report {
  captured_time, effect, finding, grade, missed_time, remedy, replay_time, transcript,
}
import ./shelf { Carton }
import ./survey { Fate, count_preserved, survey }
import ./takes { recorded_on }
import ./tape { Joint, Passage, Splice, Tape }

data Session { deck: Deck, model: Model }

fn Session.new(tape: Tape) -> Session { Session { deck: threaded(tape), model: Model(tape) } }

fn Session.make(edit self, moves: [Move]) {
  for move in moves {
    make(edit @deck, move)
    @model.make(move)
    expect @deck.reels.take_up == @model.head and (@deck.reels.side == :b) == @model.is_flipped
    expect @deck.is_ready() == @model.is_threaded
    expect @deck.tape.splices.map(splice => splice.joint) == @model.joints
  }
}

// Makes generated moves, with their distances brought down to a little more than the tape's length.
fn Session.wander(edit self, moves: [Move]) {
  limit = u16(@deck.tape.length + 56)
  @make(moves.map(move => match move {
    :listen(steps) => Move.listen(steps % limit)
    :record(steps) => Move.record(steps % limit)
    :wind_to(counter) => Move.wind_to(counter % limit)
    else => move
  }))

  @compare_maps()
  @compare_takes()
}

fn Session.compare_takes(self) {
  (side, length) = (@deck.reels.side, @deck.tape.length)
  for track in [1, 2, 3, 4] {
    spans = recorded_on(@deck.passes, side.track(track)).map(span => side.span(span, length))
    expect List.filled_by(length, at => spans.any(span => span.has(at)))
      == @model.recorded[track - 1]
  }
}

// Records each passage that has more to give, and mends whatever snaps on the way.
fn Session.finish(edit self) {
  for index, passage in copy @deck.tape.passages {
    // Each try but the last may be cut short by a snap.
    for _ in 0..=@model.joints.size {
      if @model.fates[index].any(fate => fate is :unheard | :heard | :garbled) { @capture(passage) }
    }
  }

  @compare_maps()
  expect @model.grade() != :unfinished
}

fn Session.capture(edit self, passage: Passage) {
  @make([:mend, :thread, :speed(passage.speed)])
  if @deck.reels.side != passage.side { @make([:flip]) }
  for track in [1, 2, 3, 4] {
    if @model.are_on[track - 1] != passage.side.band(passage.band).has(track) {
      @make([:toggle(track)])
    }
  }

  span = passage.side.span(passage.span, @deck.tape.length)
  @make([:wind_to(u16(span.from)), :record(u16(span.size()))])
}

const reasons: List<(Fate, Text)> = [
  (:torn, "torn"),
  (:heard, "heard but not recorded"),
  (:unheard, "never played"),
]

fn Session.compare_maps(edit self) {
  @model.count_wear()
  outcomes = survey(@deck.tape, @deck.passes)
  expect outcomes.map(outcome => outcome.fates) == @model.fates
  expect outcomes.map(outcome => replay_time([outcome])) == @model.wear
  expect replay_time(outcomes) == @model.wear.sum()
  expect captured_time(outcomes) == @model.time_with([:captured, :replayed])
  expect missed_time(outcomes) == @model.time_with([:unheard, :heard, :garbled, :torn])
  expect grade(outcomes) == @model.grade()
  expect count_preserved(outcomes)
    == @model.fates.count(fates => fates.all(fate => fate.is_captured))
  expect List.filled_by(@deck.passes.size, at => effect(@deck.tape, @deck.passes, at))
    == @model.log.map(line => line.words())
  for outcome in outcomes {
    line = finding(@deck.tape, @deck.passes, outcome)
    expect Fault.all.filter(fault => line.contains(fault.label))
      == Fault.all.filter(fault => @model.is_to_blame(outcome.index, fault))

    fates = @model.fates[outcome.index]
    expect line.starts_with("Preserved") == fates.all(fate => fate.is_captured)
    expect outcome.is_preserved == fates.all(fate => fate.is_captured)
    expect line.ends_with("played again") == (@model.wear[outcome.index] > 0)
    for (fate, words) in reasons { expect line.contains(words) == fates.has(fate) }
    expect transcript(outcome) == @model.transcript(outcome.index, outcome.passage)
  }
}

test "the deck and its map agree with a plain model" (moves: List<Move>) {
  var session = Session(sample_tape())

  // Random moves seldom finish a passage or repeat one, so they take turns with some that do.
  finishing: List<Move> = [:wind_to(0), :speed(:medium), :record(200), :flip, :record(200)]
  for round in [moves, finishing, moves, finishing] { session.wander(round) }
}

// A splice may be anywhere that leaves room for its tear, even on top of another.
type Place = Int where 0 <= it <= 176
type Unbroken = Joint where it != :snapped
type Cuts = List<(Place, Unbroken)> where it.size <= 6

test "they agree through snaps, tears and repairs" (cuts: Cuts, moves: List<Move>) {
  var session = Session(sample_tape(splices: cuts.map(((at, joint)) => Splice { at, joint })))
  session.wander(moves)
  session.finish()
  session.wander(moves)
}

test "they agree on the shelf's reels" (
  carton: Carton,
  seed: u32,
  is_inspected: Bool,
  moves: List<Move>,
) {
  set_time_limit(2m)
  var session = Session(carton.open(seed).tape)
  if is_inspected {
    session.make([:repair(0), :repair(1), :repair(2), :repair(3)])
  }

  session.wander(moves)
  session.finish()
  session.wander(moves)
}

test "they agree on each titled reel that's transferred with no inspection" {
  var session = Session(each(Carton.net_loft, :flood, :market, :reused).open(0).tape)
  session.finish()
  expect session.model.grade() == :words_lost
}

test "each remedy gives the place where the model finds that passage" (carton: Carton, seed: u32) {
  tape = carton.open(seed).tape
  model = Model(tape)
  for index, passage in tape.passages { expect remedy(passage, tape.length) == model.remedy(index) }
}
