import ../testing/samples { ann, bo, sample_tape }

test "a tape can't hold two recordings in one place, or anything past its end" {
  expect Tape.of(200, [ann, bo], []) is not none
  expect Tape.of(200, [ann, Passage { ..bo, band: Band { top: 2, bottom: 3 } }], []) is none
  expect Tape.of(79, [ann, bo], []) is none
  expect Tape.of(200, [ann], [Splice { at: 190, joint: :firm }]) is none
}

test "a snap tears the tape beyond the splice, and a repair doesn't undo that" {
  var tape = sample_tape(splices: [Splice { at: 30, joint: :brittle }])
  tape.snap(30)
  expect tape.is_in_two()
  tape.renew(0)
  expect not tape.is_in_two()
  expect [29, 30, 53, 54].map(spot => tape.is_torn(spot)) == [false, true, true, false]
}

test "a snap leaves the other weak splices, and their words, alone" {
  splices = [Splice { at: 30, joint: :brittle }, Splice { at: 90, joint: :oozing }]
  var tape = sample_tape(splices: splices)
  tape.snap(30)
  expect tape.splices == [Splice { at: 30, joint: :snapped, has_torn: true }, splices[1]]
}
