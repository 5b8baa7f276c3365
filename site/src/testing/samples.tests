// A small tape whose answers can be worked out by hand.
//
//   spot     0    20        60   80       120       160  200
//   track 1       Ann →→→→→→      Cy →→→→→→→→→→→→→→→
//   track 2       Ann →→→→→→               Di →→→→→→
//   track 3            ←←←←←←←←←← Bo
//   track 4            ←←←←←←←←←← Bo
import ../rules/deck { Deck }
import ../rules/geometry { Band, Side, Span, Track }
import ../rules/playback { Setup, Switches }
import ../rules/survey { Pass }
import ../rules/tape { Passage, Speed, Splice, Tape }
import ../rules/threading

pub const ann = Passage {
  speaker: "Ann",
  words: "We mended nets daily",
  speed: :medium,
  side: :a,
  band: Band { top: 1, bottom: 2 },
  span: Span { from: 20, to: 60 },
}

pub const bo = Passage {
  speaker: "Bo",
  words: "The ferry left at six",
  speed: :medium,
  side: :b,
  band: Band { top: 3, bottom: 4 },
  span: Span { from: 38, to: 80 },
}

pub const cy = Passage {
  speaker: "Cy",
  words: "I rang the fog bell.",
  speed: :fast,
  side: :a,
  band: Band { top: 1, bottom: 1 },
  span: Span { from: 80, to: 160 },
}

pub const di = Passage {
  speaker: "Di",
  words: "Herring were a penny each when I started",
  speed: :slow,
  side: :a,
  band: Band { top: 2, bottom: 2 },
  span: Span { from: 120, to: 160 },
}

pub fn sample_tape(splices: List<Splice> = []) -> Tape {
  Tape.of(200, [ann, bo, cy, di], splices) else panic("the sample is a possible tape")
}

pub fn on(tracks: [Track]) -> Switches {
  Switches { are_on: [tracks.has(1), tracks.has(2), tracks.has(3), tracks.has(4)] }
}

pub fn line(side: Side, tracks: [Track], speed: Speed) -> Setup {
  Setup { side, speed, switches: on(tracks) }
}

pub fn recorded(side: Side, speed: Speed, tracks: [Track], from: Size, to: Size) -> Pass {
  setup = Setup { side, speed, switches: on(tracks) }
  Pass { setup, span: Span { from, to }, is_recording: true }
}

pub fn listened(side: Side, speed: Speed, tracks: [Track], from: Size, to: Size) -> Pass {
  Pass { ..recorded(side, speed, tracks, from, to), is_recording: false }
}

pub fn threaded(take tape: Tape) -> Deck {
  var deck = Deck(tape)
  for part in threading.path { _ = deck.lead_tape_to(part) }
  deck
}
