// Puts into writing what a pass has just played.
import ./playback { Fault, Setup, has_fault, is_heard, plays_as_spoken, sounds }
import ./speech { letter_index }
import ./survey { Pass }
import ./tape { Passage, Speed, Tape }

// A caption stays up for this many letters' time after its last word, which bridges a pause.
const lingering_letters = 20

// The index is the passage's. The pace is in quarters of its true speed, so 4 is right.
pub data Voice { index: Size, speaker: Text, is_backward: Bool, pace: Size }

// `voice` is a position in the caption's voices, and `time` is how far into the pass the word
// began.
pub data Word { voice: Size, time: Int, text: Text }

pub data Caption { voices: List<Voice>, faults: List<Fault>, words: List<Word> }

// Returns none if the pass ends in silence.
pub fn caption(tape: Tape, pass: Pass) -> Caption? {
  claim (result is none) == (last_voiced_spot(tape, pass) is none)

  // A fault's lamp is lit just when a voice has that fault.
  claim if result is some(shown) and last_voiced_spot(tape, pass) is some(last) {
    every fault: Fault {
      shown.faults.has(fault) == any index, passage in tape.passages {
        is_heard(tape, passage, pass.setup, last) and sounds(tape, index, pass.setup, last, fault)
      }
    }
  }

  // The voices that are shown are just those that reached the head.
  claim if result is some(shown) and last_voiced_spot(tape, pass) is some(last) {
    every index, passage in tape.passages {
      (any voice in shown.voices { voice.index == index })
        == is_heard(tape, passage, pass.setup, last)
    }
  }

  // No word is shown without every voice that has been heard since it began. So a caption of one
  // voice has no word that was played mixed.
  claim if result is some(shown) {
    every word in shown.words {
      every time in word.time..pass.span.size() {
        every index, passage in tape.passages {
          if is_heard(tape, passage, pass.setup, pass.spot_after(time)) {
            any voice in shown.voices { voice.index == index }
          }
        }
      }
    }
  }

  // The gauge shows each voice's own direction and pace.
  claim if result is some(shown) {
    every voice in shown.voices {
      tape.passages.get(voice.index) is some(passage)
        and voice.speaker == passage.speaker
        and voice.is_backward == (passage.side != pass.setup.side)
        and voice.pace == pace(pass.setup.speed, passage.speed)
    }
  }

  // What's shown as clear is just what recording would preserve.
  claim if result is some(shown) and last_voiced_spot(tape, pass) is some(last) {
    shown.faults.is_empty()
      == any index in 0..tape.passages.size { plays_as_spoken(tape, index, pass.setup, last) }
  }

  spot = try last_voiced_spot(tape, pass)
  start = time_of_last_drop_out(tape, pass, spot)
  var found = Caption { voices: [], faults: [], words: [] }
  for index, passage in tape.passages {
    invariant every word in found.words { word.time >= start }

    if not is_heard(tape, passage, pass.setup, spot) { continue }
    found.words.append(words_heard(tape, passage, pass, start, found.voices.size))
    found.voices.push(Voice {
      index,
      speaker: passage.speaker,
      is_backward: has_fault(tape, index, pass.setup, spot, :backward),
      pace: pace(pass.setup.speed, passage.speed),
    })
  }

  found.faults = Fault.all.filter(fault => any_voice_has(tape, pass.setup, spot, fault))
  found.words.sort_by(word => word.time)
  prove every word in found.words { word.time >= start }
  prove every index, passage in tape.passages {
    if is_heard(tape, passage, pass.setup, spot) {
      any voice in found.voices { voice.index == index }
    }
  }

  found
}

fn any_voice_has(tape: Tape, setup: Setup, spot: Int, fault: Fault) -> Bool {
  for index, passage in tape.passages {
    if is_heard(tape, passage, setup, spot) and has_fault(tape, index, setup, spot, fault) {
      return true
    }
  }

  false
}

pub fn pace(played: Speed, recorded: Speed) -> Size {
  claim result * recorded.steps_a_second() == 4 * played.steps_a_second()

  4 * played.steps_a_letter / recorded.steps_a_letter
}

fn last_voiced_spot(tape: Tape, pass: Pass) -> Int? {
  spec length = pass.span.size()
  spec earliest = max(0, length - lingering_letters * pass.setup.speed.steps_a_letter)
  claim match result {
    some(found) => any at in earliest..length {
      found == pass.spot_after(at)
        and is_voiced(tape, pass, at)
        and every later in at + 1..length { not is_voiced(tape, pass, later) }
    }
    none => every at in earliest..length { not is_voiced(tape, pass, at) }
  }

  steps = pass.span.size()
  for time in reverse max(0, steps - lingering_letters * pass.setup.speed.steps_a_letter)..steps {
    spot = pass.spot_after(time)
    if tape.passages.any(passage => is_heard(tape, passage, pass.setup, spot)) { return spot }
  }

  none
}

spec fn is_voiced(tape: Tape, pass: Pass, time: Int) -> Bool {
  any passage in tape.passages { is_heard(tape, passage, pass.setup, pass.spot_after(time)) }
}

// How far into the pass it was when the last voice stopped, of those that aren't heard at this
// spot. Words from before then would look clearer than they sounded.
fn time_of_last_drop_out(tape: Tape, pass: Pass, spot: Int) -> Int {
  claim every time in result..pass.span.size() {
    every passage in tape.passages {
      if is_heard(tape, passage, pass.setup, pass.spot_after(time)) {
        is_heard(tape, passage, pass.setup, spot)
      }
    }
  }

  for time in reverse 0..pass.span.size() {
    for passage in tape.passages {
      was_heard = is_heard(tape, passage, pass.setup, pass.spot_after(time))
      if was_heard and not is_heard(tape, passage, pass.setup, spot) { return time + 1 }
    }
  }

  0
}

// The letters that began at `start` or later, in the order in which they crossed the head.
fn words_heard(tape: Tape, passage: Passage, pass: Pass, start: Int, voice: Size) -> List<Word> {
  claim every word in result { word.time >= start }

  var words = List<Word>()
  var last_index = -1, is_in_word = false
  for time in 0..pass.span.size() {
    spot = pass.spot_after(time)
    if not passage.span.has(spot) or letter_index(passage, spot) == last_index { continue }
    last_index = letter_index(passage, spot)
    if time < start { continue }
    letter = passage.words[last_index]
    if letter != ' ' and not is_in_word { words.push(Word { voice, time, text: "" }) }
    is_in_word = letter != ' '
    if is_in_word {
      sound = distorted(Char(letter), pace(pass.setup.speed, passage.speed))
      words[words.size - 1].text += if tape.is_torn(spot) { "·" } else { sound }
    }
  }

  words.filter(word => not word.text.is_empty())
}

// Fast speech loses its vowels, and slow speech drags them out.
fn distorted(letter: Char, pace: Size) -> Text {
  is_vowel = letter is 'a' | 'e' | 'i' | 'o' | 'u'
  if not is_vowel or pace == 4 {
    "{letter}"
  } else if pace > 4 {
    ""
  } else {
    "{letter}".repeat(1 + 4 / pace)
  }
}
