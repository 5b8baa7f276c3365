import ../testing/samples { sample_tape, threaded }
import ./captions { caption }
import ./deck { Motion }
import ./survey { survey }
import ./tape { Speed, Splice }

// What the note says after recording from the start of the tape.
fn advice_after(steps: Size, speed: Speed, splices: List<Splice> = []) -> Advice {
  var deck = threaded(sample_tape(splices: splices))
  deck.set_speed(speed)
  deck.start(:recording)
  deck.run(steps)
  advice_on(deck)
}

fn advice_on(deck: Deck) -> Advice {
  pass = deck.current_pass() else panic("the tape has just played")
  advise(deck, survey(deck.tape, deck.passes), caption(deck.tape, pass))
}

test "the note says which way the speed is wrong" {
  expect Speed.all.map(speed => advice_after(50, speed)) == [:too_slow, :capturing, :too_fast]
}

test "nobody is sent back for words that are torn" {
  torn = Splice { at: 20, joint: :renewed, has_torn: true }
  expect advice_after(50, :medium, splices: [torn]) == :capturing
}

test "someone who replays a torn passage is warned, and isn't told that they have it all" {
  var deck = threaded(sample_tape(splices: [Splice { at: 20, joint: :renewed, has_torn: true }]))
  deck.set_speed(:medium)
  for motion in [Motion.recording, :winding(0)] {
    deck.start(motion)
    deck.run(70)
  }

  deck.start(:recording)
  deck.run(50)
  expect advice_on(deck) == :torn_again
}

// Ann's passage lies from 20 to 60. Each quarter of it is played in its own way.
type Take = clear | too_fast | listened

test "the note tells of a gap, or of a missed start, only if there is one" {
  takes = List.filled_by(3, _ => each(Take.clear, :too_fast, :listened)) + [Take.clear]
  var deck = threaded(sample_tape())
  deck.start(:winding(20))
  deck.run(20)
  for way in takes {
    deck.set_speed(if way == :too_fast { :fast } else { :medium })
    deck.start(if way == :listened { Motion.playing } else { :recording })
    deck.run(10)
  }

  words = advice_on(deck).words
  expect words.contains("missed") == takes.any(way => way != :clear)
  expect not words.contains("the start") or takes[0] != :clear
}
