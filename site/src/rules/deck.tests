import ../testing/samples { listened, recorded, sample_tape, threaded }
import ./tape { Splice }
import ./threading

test "the motor won't start until the tape has been led round every part in order" {
  var deck = Deck(sample_tape())
  for part in threading.path {
    expect not deck.can_start(:playing) and not deck.can_flip()
    for wrong in Part.all.filter(other => other != part) { expect not deck.lead_tape_to(wrong) }
    expect deck.lead_tape_to(part)
  }

  expect deck.can_start(:playing)
}

test "a pass lasts until something changes, and winding isn't one" {
  var deck = threaded(sample_tape())
  deck.start(:playing)
  deck.run(10)
  deck.run(20)
  deck.start(:recording)
  deck.run(15)
  deck.set_speed(:slow)
  deck.run(5)
  deck.start(:winding(120))
  deck.run(500)
  deck.flip()
  deck.start(:recording)
  deck.run(20)
  deck.run(500)
  expect deck.motion == :stopped
  expect deck.passes == [
    listened(:a, :fast, [1, 2], 0, 30),
    recorded(:a, :fast, [1, 2], 30, 45),
    recorded(:a, :slow, [1, 2], 45, 50),
    recorded(:b, :slow, [1, 2], 0, 120),
  ]
}

test "a reel can't be flipped while it turns" {
  var deck = threaded(sample_tape())
  deck.start(:playing)
  deck.flip()
  expect deck.reels.side == :a
}

test "the nearest weak splice snaps, even when it's rewound from the other side" {
  splices = [
    Splice { at: 150, joint: :oozing },
    Splice { at: 40, joint: :yellowed },
    Splice { at: 90, joint: :brittle },
  ]

  var deck = threaded(sample_tape(splices: splices))
  deck.flip()
  deck.start(:winding(0))
  deck.run(500)
  expect deck.reels.place() == 90 and deck.motion == :stopped
  expect deck.tape.splices.map(splice => splice.joint) == [:oozing, :yellowed, :snapped]
  expect not deck.lead_tape_to(:tension_arm)
  deck.renew_splice(2)
  expect not deck.is_ready() and deck.lead_tape_to(:tension_arm)
}

test "how the running is cut into frames makes no difference" (frames: List<u8>) {
  var whole = threaded(sample_tape(splices: [Splice { at: 170, joint: :lifting }]))
  whole.start(:recording)
  var in_pieces = copy whole
  for steps in frames { in_pieces.run(steps) }
  whole.run(frames.sum(steps => Int(steps)))
  expect in_pieces == whole
}

test "a repair after a snap keeps what was recorded before it" {
  var deck = threaded(sample_tape(splices: [Splice { at: 90, joint: :brittle }]))
  deck.start(:recording)
  deck.run(200)
  deck.renew_splice(0)
  expect deck.passes == [recorded(:a, :fast, [1, 2], 0, 90)] and deck.reels.take_up == 90
}

test "winding away ends the caption, and Cue doesn't give away a passage that's unheard" {
  var deck = threaded(sample_tape())
  deck.start(:playing)
  deck.run(50)
  expect deck.current_pass() == listened(:a, :fast, [1, 2], 0, 50)
  deck.start(:winding(150))
  deck.run(100)
  expect deck.current_pass() is none and deck.cue_point() == 12
}
