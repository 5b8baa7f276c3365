// Lays interviews down on a blank tape, as the recorders of the time would have.
import ./geometry { Band, Side, Span }
import ./interviews { Interview }
import ./tape { Joint, Passage, Speed, Splice, Tape }

// Each end of the tape has this much plain leader, with nothing on it.
pub const leader_size = 30

// A pause is as long as this many letters, which gives a listener time to press Stop.
const pause_letters = 18

pub const full_track = Band { top: 1, bottom: 4 }
pub const half_track = Band { top: 1, bottom: 2 }
pub const first_quarter = Band { top: 1, bottom: 1 }
pub const third_quarter = Band { top: 3, bottom: 3 }

// One run of a recorder. The band is as that recorder saw it, and there's a speed for each line.
pub data Sitting {
  interview: Interview,
  side: Side,
  band: Band,
  speeds: List<Speed>,
  delay: Size = 0,
}

// A splice, at some percentage of the way along the tape.
pub data Cut { percent: Size, joint: Joint }

// The sitting's passages, measured from the start of its own side.
fn Sitting.passages(self) -> List<Passage> {
  var passages = List<Passage>()
  var from: Size = leader_size + pause_letters + @delay
  for line, words in @interview.lines {
    speed = @speeds[line]
    span = Span { from, to: from + words.size * speed.steps_a_letter }
    passages.push(Passage {
      speaker: @interview.speaker,
      words,
      speed,
      side: @side,
      band: @band,
      span,
    })

    from = span.to + pause_letters * speed.steps_a_letter
  }

  passages
}

// The tape is just long enough for the longest sitting.
pub fn record(sittings: [Sitting], cuts: [Cut]) -> Tape {
  var passages = sittings.flat_map(sitting => sitting.passages())
  length = (passages.map(passage => passage.span.to).max() else 0) + pause_letters + leader_size
  for edit passage in passages {
    passage.span = passage.side.span(passage.span, length)
    passage.band = passage.side.band(passage.band)
  }

  splices = cuts.map(cut => Splice { at: length * cut.percent / 100, joint: cut.joint })
  Tape.of(length, passages, splices) else panic("these sittings don't fit on one tape")
}
