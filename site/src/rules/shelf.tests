import ../testing/samples { threaded }
import ./playback { setup_for }
import ./survey { survey }

test "every line is ASCII" {
  for interview in interviews.all {
    expect interview.lines.all(line => line.bytes.all(byte => byte < 128))
  }
}

test "the first reel has a voice on each side, running opposite ways" {
  passages = Carton.net_loft.open(0).tape.passages
  expect passages.map(it => "{it.side.label} {it.band.label()} {it.span.from}-{it.span.to}") == [
    "A tracks 1–2 48-180",
    "A tracks 1–2 216-374",
    "A tracks 1–2 410-542",
    "B tracks 3–4 394-544",
    "B tracks 3–4 234-358",
    "B tracks 3–4 48-198",
  ]
}

test "each weak splice on a titled reel has words to lose" (carton: Carton) {
  if carton == :unmarked { return }
  tape = carton.open(0).tape
  weak = tape.splices.filter(splice => splice.joint.is_weak)
  expect not weak.is_empty()
  expect weak.all(splice => tape.passages.any(passage => passage.span.has(splice.at)))
}

test "any reel can be transferred whole, with nothing played twice" (carton: Carton, seed: u32) {
  tape = carton.open(seed).tape
  var deck = threaded(tape)
  for index, splice in tape.splices {
    if splice.joint.is_weak { deck.renew_splice(index) }
  }

  for passage in tape.passages {
    setup = setup_for(passage)
    if deck.reels.side != setup.side { deck.flip() }
    deck.set_speed(setup.speed)
    for track in [1, 2, 3, 4] {
      if deck.switches.has(track) != setup.switches.has(track) { deck.toggle(track) }
    }

    deck.start(:winding(setup.side.span(passage.span, tape.length).from))
    deck.run(tape.length)
    deck.start(:recording)
    deck.run(passage.span.size())
    deck.stop()
  }

  for outcome in survey(deck.tape, deck.passes) {
    expect outcome.is_preserved and outcome.fates.all(fate => fate == :captured)
  }
}
