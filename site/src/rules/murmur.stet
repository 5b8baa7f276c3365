// What the loudspeaker should be doing at this moment.
import ./captions { pace }
import ./deck { Deck }
import ./geometry { Track }
import ./interviews
import ./playback { voices_at }
import ./speech { letter_index, timbre_at }
import ./tape { Passage, Speed }

// A voice is known by its top track, which no other voice on the same spot can share.
pub data Tone { track: Track, loudness: F64, pitch_hz: F64, low_hz: F64, high_hz: F64 }

pub fn tones(deck: Deck) -> List<Tone> {
  spot = deck.sounding_spot() else return []
  voices_at(deck.tape, deck.setup(), spot).map(passage => tone(passage, spot, deck.speed))
}

// Every frequency is scaled by the speed of the tape, just as it would be on a real one.
fn tone(passage: Passage, spot: Int, played: Speed) -> Tone {
  ratio = F64(pace(played, passage.speed)) / 4.0
  timbre = timbre_at(passage, spot)
  Tone {
    track: passage.band.top,
    loudness: timbre.loudness,
    pitch_hz: ratio * interviews.by_speaker(passage.speaker).pitch_hz * lilt(passage, spot),
    low_hz: ratio * timbre.low_hz,
    high_hz: ratio * timbre.high_hz,
  }
}

// A voice wanders up and down, and falls toward the end of what it has to say.
fn lilt(passage: Passage, spot: Int) -> F64 {
  letter = F64(letter_index(passage, spot))
  1.1 - 0.22 * letter / F64(passage.words.size) + 0.07 * (letter * 0.55).sin()
}
