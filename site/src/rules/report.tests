import ../testing/samples { bo, listened, recorded, sample_tape }
import ./survey { survey }
import ./tape { Splice }

const everything: List<Pass> = [
  recorded(:a, :medium, [1, 2], 0, 70),
  recorded(:a, :fast, [1], 70, 200),
  recorded(:a, :slow, [2], 100, 200),
  recorded(:b, :medium, [1, 2], 0, 200),
]

test "the grade allows two seconds of replay, and no missing step" {
  expect grade(survey(sample_tape(), everything)) == :archival
  expect grade(survey(sample_tape(), everything + [listened(:a, :slow, [2], 130, 200)]))
    == :archival
  expect grade(survey(sample_tape(), everything + [listened(:a, :slow, [2], 129, 200)]))
    == :complete
  expect grade(survey(sample_tape(), everything[1..])) == :unfinished

  torn = sample_tape(splices: [Splice { at: 90, joint: :renewed, has_torn: true }])
  expect grade(survey(torn, everything)) == :damaged
  expect grade(survey(torn, everything[1..])) == :unfinished
}

test "a passage that was only listened to, or was garbled, leaves the reel unfinished" {
  for first in [listened(:a, :medium, [1, 2], 0, 70), recorded(:a, :fast, [1, 2], 0, 70)] {
    expect grade(survey(sample_tape(), [first] + everything[1..])) == :unfinished
  }
}

test "a tear where nobody speaks costs nothing" {
  torn = sample_tape(splices: [Splice { at: 160, joint: :renewed, has_torn: true }])
  expect grade(survey(torn, everything)) == :archival
}

test "speech is timed at its own speed, and a sliver isn't rounded away" {
  // The four passages have 101 letters, at 15 a second.
  expect captured_time(survey(sample_tape(), everything)) == 404
  expect [0, 1, 60, 404].map(seconds_text) == ["0.0 s", "0.1 s", "1.0 s", "6.8 s"]
}

test "a transcript has only the letters that were wholly captured" {
  outcomes = survey(sample_tape(), [recorded(:b, :medium, [1], 51, 80)])
  expect transcript(outcomes[1]) == "The ferry left ·· ···"
  expect transcript(outcomes[0]) == "·· ······ ···· ·····"
}

test "a finding says why a passage was missed" {
  passes = [recorded(:a, :fast, [1, 2], 0, 140), listened(:a, :fast, [3], 0, 200)]
  expect survey(sample_tape(), passes).map(outcome => finding(sample_tape(), passes, outcome)) == [
    "Missed: recorded too fast",
    "Missed: heard but not recorded",
    "Missed: partly recorded mixed, partly never played",
    "Missed: partly recorded too fast and mixed, partly never played",
  ]
}

test "a remedy gives the tracks and the counter as they are after the flip" {
  expect remedy(bo, 200)
    == "With side B up, record tracks 1–2 alone at 3¾ ips, from 120 to 162 on the right reel's counter."
}

test "each pass is credited only with what it added" {
  passes = [
    recorded(:a, :medium, [1], 30, 70),
    recorded(:a, :medium, [1], 0, 200),
    listened(:a, :medium, [2], 0, 50),
    recorded(:a, :medium, [4], 100, 200),
  ]

  expect [0, 1, 2, 3].map(at => effect(sample_tape(), passes, at)) == [
    "captured 1.0 s",
    "captured 0.4 s, sounded too slow",
    "played 1.0 s again",
    "captured nothing new",
  ]
}
