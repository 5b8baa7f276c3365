import ../testing/samples { listened, sample_tape }
import ./geometry { Span, Track }
import ./shelf { Carton }
import ./tape { Splice }

fn shown(pass: Pass, tape: Tape = sample_tape()) -> Text {
  found = caption(tape, pass) else return "silence"
  faults = found.faults.map(fault => fault.label).join(", ")
  "[{faults}] " + found.words.map(word => word.text).join(" ")
}

test "a caption has the letters that have gone by, as they sounded" {
  expect shown(listened(:a, :medium, [1], 0, 20)) == "silence"
  expect shown(listened(:a, :medium, [1], 0, 44)) == "[] We mended ne"
  expect shown(listened(:a, :medium, [1], 26, 60)) == "[] mended nets daily"
  expect shown(listened(:b, :medium, [1], 38, 90)) == "[] The ferry left at six"
  expect shown(listened(:a, :medium, [4], 0, 80)) == "[backward] xis ta tfel yrref ehT"
  expect shown(listened(:a, :fast, [1], 0, 60)) == "[too fast] W mndd nts dly"
  expect shown(listened(:a, :slow, [1], 0, 38)) == "[too slow] Weee meeendeeed"
}

test "two voices' words are shuffled together" {
  expect shown(listened(:a, :medium, [2, 3], 0, 60))
    == "[backward, mixed] We mended xis nets ta daily tfel"
}

test "Used twice has a voice at a quarter of its speed, and one at four times" {
  reused = Carton.reused.open(0).tape
  for end in 57..=64 {
    expect shown(listened(:a, :slow, [2], 0, end), tape: reused) == "[too slow] Theeeee"
  }

  for end in 313..=331 {
    expect shown(listened(:a, :fast, [1], 0, end), tape: reused)
      == "[too fast] Tstng, tstng. Ths s Dvy, nd I m nt llwd t tch th rcrdr."
  }
}

test "when a voice stops, the one that goes on starts afresh, at its next whole letter" {
  market = Carton.market.open(0).tape
  for end in 214..=228 {
    expect shown(listened(:a, :medium, [1, 3], 0, end), tape: market) == "[] n our oven."
  }

  for end in 396..=430 {
    expect shown(listened(:a, :medium, [1, 3], 0, end), tape: market) == "[] She never said whose."
  }

  reused = Carton.reused.open(0).tape
  expect shown(listened(:a, :fast, [1, 2], 0, 230), tape: reused)
    == "[] The foghorn blew every thirty seconds, so we l"
  expect shown(listened(:a, :fast, [1, 2], 0, each(314, 316, 320)), tape: reused) == "[] "
  expect shown(listened(:a, :fast, [1, 2], 0, each(329..=331)), tape: reused) == "[] gap"
}

test "a caption stays for a moment after its last word" {
  expect shown(listened(:a, :medium, [2], 0, 99)) == "[] We mended nets daily"
  expect shown(listened(:a, :medium, [2], 0, 100)) == "silence"
}

test "torn words are left out" {
  torn = sample_tape(splices: [Splice { at: 26, joint: :renewed, has_torn: true }])
  expect shown(listened(:a, :medium, [1], 0, 60), tape: torn) == "[] We ······ ···· daily"
}

// `time` is when it began to cross the head. A letter that began on torn tape is a dot.
data Letter { voice: Size, index: Size, time: Int, is_torn: Bool }

// A plain caption, which is written a step at a time and wiped when a voice drops out of a mix.
data Slate {
  letters: List<Letter> = [],
  begun: Set<(Size, Size)> = Set(),
  voices: List<Size> = [],
  // When those voices were last heard.
  heard_at: Int = -1,
}

fn Slate.play(edit self, tape: Tape, pass: Pass, time: Int) {
  spot = pass.spot_after(time)
  var voices = List<Size>()
  for voice, passage in tape.passages {
    if not passage.span.has(spot) or not pass.setup.picks_up(passage.band) { continue }
    index = letter_index(passage, spot)
    if not @begun.has((voice, index)) {
      @letters.push(Letter { voice, index, time, is_torn: tape.is_torn(spot) })
    }

    @begun.add((voice, index))
    if not tape.is_torn(spot) { voices.push(voice) }
  }

  if voices.is_empty() { return }
  if @voices.any(voice => not voices.has(voice)) {
    wiped_at = @heard_at
    @letters.retain(letter => letter.time > wiped_at)
  }

  @voices = voices
  @heard_at = time
}

fn Slate.words_of(self, tape: Tape, setup: Setup, voice: Size) -> List<Text> {
  passage = tape.passages[voice]
  var text = ""
  for letter in @letters.filter(letter => letter.voice == voice) {
    written = Char(passage.words[letter.index])
    text += if letter.is_torn and written != ' ' {
      "·"
    } else {
      distorted(written, pace(setup.speed, passage.speed))
    }
  }

  text.split(' ').list().filter(word => not word.is_empty()).map(word => "{word}")
}

// Compares the caption with the slate wherever this pass might have been stopped.
fn compare_with_slate(tape: Tape, whole: Pass, stride: Size) {
  var slate = Slate {}
  for time in 0..whole.span.size() {
    slate.play(tape, whole, time)
    if time % stride != 0 { continue }
    spot = Size(whole.spot_after(time))
    span = Span { from: min(whole.start(), spot), to: max(whole.start(), spot + 1) }
    found = caption(tape, Pass { ..whole, span }) else continue
    expect found.voices.map(voice => voice.index) == slate.voices
    for at, voice in slate.voices {
      expect found.words.filter(word => word.voice == at).map(word => word.text)
        == slate.words_of(tape, whole.setup, voice)
    }
  }
}

type Stride = Size where 3 <= it <= 20

test "on any reel, a caption has just the letters that began since a voice last dropped out" (
  carton: Carton,
  seed: u32,
  setup: Setup,
  start: u16,
  tear: u16?,
  stride: Stride,
) {
  set_time_limit(2m)
  boxed = carton.open(seed).tape
  var splices = List<Splice>()
  if tear is some(place) {
    splices.push(Splice { at: place % (boxed.length - 23), joint: :renewed, has_torn: true })
  }

  tape = Tape.of(boxed.length, boxed.passages, splices) else panic("the tear fits")
  span = setup.side.span(Span { from: start % tape.length, to: tape.length }, tape.length)
  compare_with_slate(tape, Pass { setup, span, is_recording: true }, stride)
}

test "a caption agrees with the slate at every step of the sample, wherever that's torn" {
  set_time_limit(2m)
  tape =
    sample_tape(splices: [Splice { at: each(0, 45, 60, 140), joint: :renewed, has_torn: true }])
  tracks: List<Track> = each([1, 2], [2, 3], [1, 4], [3, 4])
  compare_with_slate(tape, listened(each(:a, :b), :medium, tracks, 0, 200), 1)
}
