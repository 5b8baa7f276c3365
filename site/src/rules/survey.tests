import ../testing/samples { listened, recorded, sample_tape }
import ./tape { Splice }

fn preserved(passes: [Pass]) -> List<Text> {
  outcomes = survey(sample_tape(), passes)
  outcomes.filter(outcome => outcome.is_preserved).map(outcome => outcome.passage.speaker)
}

fn map_of(index: Size, passes: [Pass], tape: Tape = sample_tape()) -> List<Text> {
  stretches = survey(tape, passes)[index].stretches()
  stretches.map(it => "{it.span.from}-{it.span.to} {it.fate.name}")
}

test "a passage is preserved only alone, forward and at its own speed" {
  expect preserved([]).is_empty()
  expect preserved([recorded(:a, :medium, [1, 2], 0, 200)]) == ["Ann"]
  expect preserved([recorded(:b, :medium, [1], 0, 200)]) == ["Bo"]
  expect preserved([recorded(:a, :fast, [1], 0, 200)]) == ["Cy"]
  expect preserved([recorded(:a, :fast, [1, 2], 0, 200)]).is_empty()
  expect preserved([recorded(:a, :medium, [3, 4], 0, 200)]).is_empty()
  expect preserved([listened(:a, :medium, [1, 2], 0, 200)]).is_empty()
}

test "two pieces make a whole, unless one step is missing between them" {
  start = recorded(:a, :medium, [1], 20, 40)
  expect preserved([recorded(:a, :medium, [2], 40, 60), start]) == ["Ann"]
  expect preserved([recorded(:a, :medium, [2], 41, 60), start]).is_empty()
}

test "the map tells apart each way of missing something" {
  passes = [listened(:a, :fast, [1], 90, 150), recorded(:a, :fast, [1, 2], 100, 130)]
  expect map_of(2, passes) == [
    "80-90 unheard", "90-100 heard", "100-120 captured", "120-130 garbled", "130-150 heard",
    "150-160 unheard",
  ]

  torn = sample_tape(splices: [Splice { at: 30, joint: :renewed, has_torn: true }])
  expect map_of(0, [recorded(:a, :medium, [1], 0, 200)], tape: torn)
    == ["20-30 captured", "30-54 torn", "54-60 captured"]
}

test "playing is needless only once the whole passage is safe" {
  late = recorded(:a, :medium, [1], 30, 200)
  whole = recorded(:a, :medium, [1], 0, 200)
  again = listened(:b, :fast, [4], 50, 200)
  other_tracks = recorded(:b, :medium, [1], 0, 200)
  expect map_of(0, [again, late, whole, other_tracks]) == ["20-60 captured"]
  expect map_of(0, [late, whole, again]) == ["20-50 captured", "50-60 replayed"]
}

test "a pass's faults are those that the passage had anywhere in it" {
  expect faults_in(sample_tape(), recorded(:a, :fast, [1, 2], 0, 120), 2).is_empty()
  expect faults_in(sample_tape(), recorded(:a, :slow, [1, 2], 0, 121), 2) == [:too_slow, :mixed]
}

test "a tear counts as if it had always been there, and is never itself played again" {
  start = recorded(:a, :medium, [1], 0, 40)
  passes = [start, start, listened(:a, :medium, [1], 30, 200)]
  torn = sample_tape(splices: [Splice { at: 40, joint: :renewed, has_torn: true }])
  expect survey(sample_tape(), passes)[0].replays == 0
  expect survey(torn, passes)[0].replays == 20 + 10
  expect map_of(0, passes, tape: torn) == ["20-40 replayed", "40-60 torn"]
}

test "two safe passages that are heard at once each count" {
  passes = [
    recorded(:a, :medium, [1], 0, 70),
    recorded(:b, :medium, [1], 0, 200),
    listened(:a, :medium, [1, 4], 40, 50),
  ]

  expect survey(sample_tape(), passes).map(outcome => outcome.replays) == [10, 10, 0, 0]
}
