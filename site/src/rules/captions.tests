import ./samples { listened, sample_tape }
import ./tape { Splice }

fn shown(pass: Pass, tape: Tape = sample_tape()) -> Text {
  found = caption(tape, pass) else return "silence"
  faults = found.faults.map(fault => fault.label).join(", ")
  "[{faults}] " + found.words.map(word => word.text).join(" ")
}

test "a caption has the letters that have gone by, as they sounded" {
  expect shown(listened(:a, :medium, [1], 0, 20)) == "silence"
  expect shown(listened(:a, :medium, [1], 0, 44)) == "[] We mended ne"
  expect shown(listened(:a, :medium, [1], 26, 60)) == "[] mended nets daily"
  expect shown(listened(:b, :medium, [1], 38, 90)) == "[] The ferry left at six"
  expect shown(listened(:a, :medium, [4], 0, 80)) == "[backward] xis ta tfel yrref ehT"
  expect shown(listened(:a, :fast, [1], 0, 60)) == "[too fast] W mndd nts dly"
  expect shown(listened(:a, :slow, [1], 0, 38)) == "[too slow] Weee meeendeeed"
}

test "two voices' words are shuffled together" {
  expect shown(listened(:a, :medium, [2, 3], 0, 60))
    == "[backward, mixed] We mended xis nets ta daily tfel"
}

test "a caption stays for a moment after its last word" {
  expect shown(listened(:a, :medium, [2], 0, 99)) == "[] We mended nets daily"
  expect shown(listened(:a, :medium, [2], 0, 100)) == "silence"
}

test "torn words are left out" {
  torn = sample_tape(splices: [Splice { at: 26, joint: :renewed, has_torn: true }])
  expect shown(listened(:a, :medium, [1], 0, 60), tape: torn) == "[] We ······ ···· daily"
}
