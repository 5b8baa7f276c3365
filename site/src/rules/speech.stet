// The signal that a passage puts on the tape, spot by spot. The meters, the magnetic viewer and the
// loudspeaker all read this, so playing it backward or at the wrong speed needs no code of its own.
import ./geometry { Track }
import ./tape { Passage, Tape }

// A letter's loudness is from 0 to 1, and its two resonances are what make one vowel unlike
// another.
pub data Timbre { loudness: F64, low_hz: F64, high_hz: F64 }

table timbre(letter: u8) -> Timbre {
  'a'                      => Timbre { loudness: 1.0, low_hz: 730.0, high_hz: 1250.0 }
  'e'                      => Timbre { loudness: 0.9, low_hz: 520.0, high_hz: 1850.0 }
  'i' or 'y'               => Timbre { loudness: 0.85, low_hz: 340.0, high_hz: 2200.0 }
  'o'                      => Timbre { loudness: 0.95, low_hz: 520.0, high_hz: 880.0 }
  'u' or 'w'               => Timbre { loudness: 0.8, low_hz: 340.0, high_hz: 850.0 }
  'l' or 'r'               => Timbre { loudness: 0.6, low_hz: 400.0, high_hz: 1300.0 }
  'm' or 'n'               => Timbre { loudness: 0.45, low_hz: 260.0, high_hz: 1100.0 }
  'b' or 'd' or 'g' or 'v' => Timbre { loudness: 0.3, low_hz: 240.0, high_hz: 1600.0 }
  'a'..='z'                => Timbre { loudness: 0.2, low_hz: 1800.0, high_hz: 3200.0 }
  else                     => Timbre { loudness: 0.0, low_hz: 500.0, high_hz: 1500.0 }
}

// Which letter of the words is at this spot.
pub fn letter_index(passage: Passage, spot: Int) -> Size {
  require passage.span.has(spot)

  steps_in = if passage.side == :a { spot - passage.span.from } else { passage.span.to - 1 - spot }
  steps_in / passage.speed.steps_a_letter
}

// A word starts sharply and dies away, which is why speech sounds sucked in when it's backward.
pub fn timbre_at(passage: Passage, spot: Int) -> Timbre {
  index = letter_index(passage, spot)
  letters = passage.words.bytes
  word_start = letters[..index].find_last(' ').map(space => space + 1) else 0
  sound = timbre(letters[index..index + 1].lower_ascii()[0])
  Timbre { ..sound, loudness: sound.loudness * 0.88.powi(index - word_start) }
}

// The passage that's on one of the tape's own tracks at this spot.
pub fn passage_on(tape: Tape, track: Track, spot: Int) -> read Passage? {
  claim (result is none)
    == (tape.is_torn(spot) or every passage in tape.passages {
      not passage.band.has(track) or not passage.span.has(spot)
    })

  if tape.is_torn(spot) { return none }
  tape.passages.first_where(passage => passage.band.has(track) and passage.span.has(spot))
}

pub fn loudness_on(tape: Tape, track: Track, spot: Int) -> F64 {
  passage = passage_on(tape, track, spot) else return 0.0
  timbre_at(passage, spot).loudness
}
