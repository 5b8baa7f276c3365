import ./captions { caption }
import ./samples { sample_tape, threaded }
import ./survey { survey }
import ./tape { Speed, Splice }

// What the note says after recording from the start of the tape.
fn advice_after(steps: Size, speed: Speed, splices: List<Splice> = []) -> Advice {
  var deck = threaded(sample_tape(splices: splices))
  deck.set_speed(speed)
  deck.start(:recording)
  deck.run(steps)
  pass = deck.current_pass() else panic("the tape has just played")
  advise(deck, survey(deck.tape, deck.passes), caption(deck.tape, pass))
}

test "the note says which way the speed is wrong" {
  expect Speed.all.map(speed => advice_after(50, speed)) == [:too_slow, :capturing, :too_fast]
}

test "nobody is sent back for words that are torn" {
  torn = Splice { at: 20, joint: :renewed, has_torn: true }
  expect advice_after(50, :medium, splices: [torn]) == :capturing
}
