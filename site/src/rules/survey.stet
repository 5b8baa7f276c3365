// Judges a transfer. All of this is worked out from the tape and the list of passes.
import ./geometry { Span }
import ./playback {
  Fault, Setup, has_fault, is_clear, is_heard, plays_as_spoken, reaches_head, sounds,
}
import ./tape { Passage, Tape }

// One unbroken run of tape past the head, with nothing changed on the way.
pub data Pass { setup: Setup, span: Span, is_recording: Bool }

// Side B plays toward the start of the tape, so a pass on it starts at the top of its span.
pub fn Pass.start(self) -> Size {
  if @setup.side == :a { @span.from } else { @span.to }
}

pub fn Pass.end(self) -> Size {
  if @setup.side == :a { @span.to } else { @span.from }
}

// The spot that crossed the head once this many others had.
pub fn Pass.spot_after(self, steps: Int) -> Int {
  claim @span.has(result) == (0 <= steps < @span.size())

  if @setup.side == :a { @span.from + steps } else { @span.to - 1 - steps }
}

pub fn Pass.leads_into(self, next: Pass) -> Bool {
  @setup == next.setup and @is_recording == next.is_recording and @end() == next.start()
}

pub fn Pass.meets(self, passage: Passage) -> Bool {
  @span.overlaps(passage.span) and @setup.picks_up(passage.band)
}

// How many untorn spots of this passage the pass plays.
fn Pass.spots_of(self, tape: Tape, passage: Passage) -> Int {
  claim result == plays_in(tape, self, passage)

  if not @meets(passage) { return 0 }

  // This runs for every pass on every frame, so only a torn passage is counted spot by spot.
  span = passage.span
  if tape.has_tear_in(span) {
    var spots = 0
    for spot in span.from..span.to {
      if @span.has(spot) and not tape.is_torn(spot) { spots += 1 }
    }

    return spots
  }

  proof count_is_overlap(tape, self, passage, span.to)
  min(@span.to, span.to) - max(@span.from, span.from)
}

proof fn count_is_overlap(tape: Tape, pass: Pass, passage: Passage, to: Int) {
  decreases to - passage.span.from
  require pass.setup.picks_up(passage.band) and not tape.has_tear_in(passage.span)
  require to <= passage.span.to
  claim range_list(passage.span.from, to)
      .count(spot => plays(pass, passage, spot) and not tape.is_torn(spot))
    == max(0, min(to, pass.span.to) - max(passage.span.from, pass.span.from))

  if passage.span.from < to { count_is_overlap(tape, pass, passage, to - 1) }
}

pub fn Pass.hears(self, tape: Tape, passage: Passage, spot: Int) -> Bool {
  @span.has(spot) and is_heard(tape, passage, @setup, spot)
}

pub fn Pass.captures(self, tape: Tape, index: Size, spot: Int) -> Bool {
  require index < tape.passages.size

  @is_recording and @span.has(spot) and is_clear(tape, index, @setup, spot)
}

fn Pass.has_fault_at(self, tape: Tape, index: Size, spot: Int, fault: Fault) -> Bool {
  require index < tape.passages.size

  @hears(tape, tape.passages[index], spot) and has_fault(tape, index, @setup, spot, fault)
}

pub spec fn was_captured(tape: Tape, passes: [Pass], index: Size, spot: Int) -> Bool {
  require index < tape.passages.size

  any pass in passes {
    pass.is_recording
      and pass.span.from <= spot < pass.span.to
      and plays_as_spoken(tape, index, pass.setup, spot)
  }
}

// Whether some of this passage isn't captured, and is still there on the tape to be had.
pub spec fn can_gain(tape: Tape, passes: [Pass], index: Size) -> Bool {
  require index < tape.passages.size

  span = tape.passages[index].span
  any spot in span.from..span.to {
    not tape.is_torn(spot) and not was_captured(tape, passes, index, spot)
  }
}

// The pieces may come from several passes, since a digital copy can be joined without a seam.
pub spec fn is_preserved(tape: Tape, passes: [Pass], index: Size) -> Bool {
  require index < tape.passages.size

  span = tape.passages[index].span
  every spot in span.from..span.to { was_captured(tape, passes, index, spot) }
}

// How many untorn spots of this passage were played by passes that began when it had nothing left
// to give. A spot counts each time that it's played, and a tear as if it had always been there.
pub spec fn needless_plays(tape: Tape, passes: [Pass], index: Size) -> Int {
  require index < tape.passages.size

  range_list(0, passes.size).sum(at => {
    if can_gain(tape, passes[..at], index) {
      0
    } else {
      plays_in(tape, passes[at], tape.passages[index])
    }
  })
}

spec fn plays_in(tape: Tape, pass: Pass, passage: Passage) -> Int {
  range_list(passage.span.from, passage.span.to)
    .count(spot => plays(pass, passage, spot) and not tape.is_torn(spot))
}

// How many of the passes it took to capture all of this passage that isn't torn, or none if they
// didn't.
pub fn passes_needed(tape: Tape, passes: [Pass], index: Size) -> Size? {
  require index < tape.passages.size
  claim (result is none) == can_gain(tape, passes, index)
  claim if result is some(count) {
    count <= passes.size
      and every at in 0..passes.size { can_gain(tape, passes[..at], index) == (at < count) }
  }

  span = tape.passages[index].span
  var needed: Size = 0
  for spot in span.from..span.to {
    invariant every at in 0..passes.size {
      (at >= needed) == every done in span.from..spot {
        tape.is_torn(done) or was_captured(tape, passes[..at], index, done)
      }
    }

    if tape.is_torn(spot) { continue }
    first = try passes.find_where(pass => pass.captures(tape, index, spot))
    needed = max(needed, first + 1)
  }

  needed
}

// What has become of one spot of a passage.
pub table Fate | is_captured: Bool {
  unheard      | false
  heard        | false
  garbled      | false
  torn         | false
  captured     | true
  replayed     | true
}

// What each color on the map means. The first of these that's true of a spot is its fate.
pub spec fn true_fate(tape: Tape, passes: [Pass], index: Size, spot: Int) -> Fate {
  require index < tape.passages.size

  passage = tape.passages[index]
  if tape.is_torn(spot) { return :torn }
  if any at, pass in passes {
    plays(pass, passage, spot) and not can_gain(tape, passes[..at], index)
  } {
    return :replayed
  }

  if was_captured(tape, passes, index, spot) { return :captured }
  if any pass in passes { plays(pass, passage, spot) and pass.is_recording } { return :garbled }
  if any pass in passes { plays(pass, passage, spot) } { :heard } else { :unheard }
}

spec fn plays(pass: Pass, passage: Passage, spot: Int) -> Bool {
  pass.span.from <= spot < pass.span.to and reaches_head(passage, pass.setup, spot)
}

// The passes from `first_surplus` on were made once the whole passage was captured or torn.
fn fate_at(tape: Tape, passes: [Pass], first_surplus: Size, index: Size, spot: Int) -> Fate {
  require index < tape.passages.size and first_surplus <= passes.size
  proved require every at in 0..passes.size {
    can_gain(tape, passes[..at], index) == (at < first_surplus)
  }

  claim result.is_captured == was_captured(tape, passes, index, spot)
  claim result == true_fate(tape, passes, index, spot)

  passage = tape.passages[index]
  surplus = passes[first_surplus..]
  if passes.any(pass => pass.captures(tape, index, spot)) {
    if surplus.any(pass => pass.hears(tape, passage, spot)) { :replayed } else { :captured }
  } else if tape.is_torn(spot) {
    :torn
  } else if passes.any(pass => pass.is_recording and pass.hears(tape, passage, spot)) {
    :garbled
  } else if passes.any(pass => pass.hears(tape, passage, spot)) {
    :heard
  } else {
    :unheard
  }
}

// What has become of a passage. There's a fate for each spot of its span.
pub data Outcome {
  key index: Size,
  passage: Passage,
  is_preserved: Bool,
  fates: List<Fate>,
  // A fate doesn't say how often its spot was played again, so this counts a spot for each time.
  replays: Int,
}

fn outcome_of(tape: Tape, passes: [Pass], index: Size) -> Outcome {
  require index < tape.passages.size
  claim result.index == index and result.passage == tape.passages[index]
  claim result.is_preserved == is_preserved(tape, passes, index)
  claim result.replays == needless_plays(tape, passes, index)
  claim result.fates.size == result.passage.span.size()
  claim every offset, fate in result.fates {
    fate.is_captured == was_captured(tape, passes, index, result.passage.span.from + offset)
  }

  claim every offset, fate in result.fates {
    fate == true_fate(tape, passes, index, result.passage.span.from + offset)
  }

  passage = tape.passages[index]
  first_surplus = passes_needed(tape, passes, index) else passes.size
  fates = List.filled_by(passage.span.size(), offset => {
    fate_at(tape, passes, first_surplus, index, passage.span.from + offset)
  })

  var replays = 0
  for at in first_surplus..passes.size {
    invariant replays == needless_plays(tape, passes[..at], index)

    replays += passes[at].spots_of(tape, passage)
  }

  Outcome { index, passage, is_preserved: fates.all(fate => fate.is_captured), fates, replays }
}

pub fn survey(tape: Tape, passes: [Pass]) -> List<Outcome> {
  claim result.size == tape.passages.size
  claim every index, outcome in result {
    outcome.passage == tape.passages[index]
      and outcome.is_preserved == is_preserved(tape, passes, index)
      and outcome.replays == needless_plays(tape, passes, index)
  }

  claim every index, outcome in result {
    outcome.index == index
      and outcome.fates.size == outcome.passage.span.size()
      and every offset, fate in outcome.fates {
        fate == true_fate(tape, passes, index, outcome.passage.span.from + offset)
      }
  }

  List.filled_by(tape.passages.size, index => outcome_of(tape, passes, index))
}

// The Map, the strip, the shelf and a solo's verdict all count by this.
pub fn count_preserved(outcomes: [Outcome]) -> Size {
  outcomes.count(outcome => outcome.is_preserved)
}

pub proof fn just_the_preserved_are_counted(tape: Tape, passes: [Pass]) {
  spec count = count_preserved(survey(tape, passes))
  claim count == range_list(0, tape.passages.size).count(index => is_preserved(tape, passes, index))
  claim (count == tape.passages.size)
    == every index in 0..tape.passages.size { is_preserved(tape, passes, index) }
}

pub fn Outcome.has_more_to_capture(self) -> Bool {
  claim result == any fate in @fates { fate is :unheard | :heard | :garbled }

  @fates.any(fate => not fate.is_captured and fate != :torn)
}

// A stretch of a passage whose spots all had the same fate.
pub data Stretch { span: Span, fate: Fate }

pub fn Outcome.stretches(self) -> List<Stretch> {
  // Each spot of the passage is drawn in the color of its fate, and nothing else is drawn.
  claim every offset in 0..@fates.size {
    any stretch in result { stretch.span.has(@passage.span.from + offset) }
  }

  claim every stretch in result {
    every spot in stretch.span.from..stretch.span.to {
      @fates.get(spot - @passage.span.from) == stretch.fate
    }
  }

  var stretches = List<Stretch>()
  for offset, fate in @fates {
    invariant if offset > 0 {
      stretches.last() is some(last)
        and last.fate == @fates[offset - 1]
        and last.span.to == @passage.span.from + offset
    }

    spot = @passage.span.from + offset
    if offset > 0 and @fates[offset - 1] == fate {
      stretches[stretches.size - 1].span.to = spot + 1
    } else {
      stretches.push(Stretch { span: Span { from: spot, to: spot + 1 }, fate })
    }
  }

  stretches
}

// The faults that this passage had anywhere in this pass.
pub fn faults_in(tape: Tape, pass: Pass, index: Size) -> List<Fault> {
  require index < tape.passages.size

  passage = tape.passages[index]
  var faults = List<Fault>()
  for fault in Fault.all {
    for spot in passage.span.from..passage.span.to {
      if pass.has_fault_at(tape, index, spot, fault) {
        faults.push(fault)
        break
      }
    }
  }

  faults
}

// Whether a recorded pass had this fault on a part of the passage that's still uncaptured.
pub fn is_to_blame(tape: Tape, passes: [Pass], index: Size, fault: Fault) -> Bool {
  require index < tape.passages.size
  claim result == any spot in tape.passages[index].span.from..tape.passages[index].span.to {
    not was_captured(tape, passes, index, spot) and was_garbled(tape, passes, index, spot, fault)
  }

  span = tape.passages[index].span
  for spot in span.from..span.to {
    is_garbled =
      passes.any(pass => pass.is_recording and pass.has_fault_at(tape, index, spot, fault))
    if is_garbled and not passes.any(pass => pass.captures(tape, index, spot)) { return true }
  }

  false
}

spec fn was_garbled(tape: Tape, passes: [Pass], index: Size, spot: Int, fault: Fault) -> Bool {
  require index < tape.passages.size

  not tape.is_torn(spot) and any pass in passes {
    pass.is_recording
      and pass.span.from <= spot < pass.span.to
      and reaches_head(tape.passages[index], pass.setup, spot)
      and sounds(tape, index, pass.setup, spot, fault)
  }
}

// Nobody should put a reel away believing that a passage is safe when words are gone from it, or
// when they only listened.
pub proof fn no_false_comfort(tape: Tape, passes: [Pass], index: Size, spot: Size) {
  require index < tape.passages.size and tape.passages[index].span.has(spot)
  require tape.is_torn(spot) or not passes.any(pass => pass.is_recording and pass.span.has(spot))
  claim not survey(tape, passes)[index].is_preserved
}

// A bad take can't spoil a good one.
pub proof fn more_passes_lose_nothing(tape: Tape, passes: [Pass], more: [Pass], index: Size) {
  require index < tape.passages.size and is_preserved(tape, passes, index)
  claim is_preserved(tape, passes + more, index)
}

// Nobody is marked down for a retake while there are still words to be had from it.
pub proof fn a_retake_is_free(tape: Tape, passes: [Pass], index: Size) {
  require index < tape.passages.size and can_gain(tape, passes, index)
  claim survey(tape, passes)[index].replays == 0
}
