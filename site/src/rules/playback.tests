import ../testing/samples { on, sample_tape }

fn speakers(side: Side, tracks: [Track], spot: Int) -> List<Text> {
  setup = Setup { side, speed: :medium, switches: on(tracks) }
  voices_at(sample_tape(), setup, spot).map(passage => passage.speaker)
}

fn faults(index: Size, side: Side, speed: Speed, tracks: [Track], spot: Int) -> List<Fault> {
  setup = Setup { side, speed, switches: on(tracks) }
  Fault.all.filter(fault => has_fault(sample_tape(), index, setup, spot, fault))
}

test "a flip puts each voice under the opposite track" {
  expect speakers(:a, [1], 130) == ["Cy"] and speakers(:b, [4], 130) == ["Cy"]
  expect speakers(:a, [2], 130) == ["Di"] and speakers(:b, [3], 130) == ["Di"]
  expect speakers(:b, [1, 2], 130).is_empty()
  expect speakers(:a, [], 50).is_empty()
}

test "each wrong setting has its own fault" {
  expect faults(0, :a, :medium, [1, 2], 50).is_empty()
  expect faults(0, :a, :fast, [1], 50) == [:too_fast]
  expect faults(0, :a, :slow, [1], 50) == [:too_slow]
  expect faults(0, :b, :medium, [4], 50) == [:backward]
  expect faults(1, :a, :fast, [2, 3], 50) == [:backward, :too_fast, :mixed]
}

test "a voice is mixed only while the other one is speaking" {
  expect faults(2, :a, :fast, [1, 2], 119).is_empty()
  expect faults(2, :a, :fast, [1, 2], 120) == [:mixed]
}
