// A transfer that's done without help, labeled, and handed in for a verdict.
import ./deck { Deck }
import ./label {
  Line, Mark, has_no_repeat, is_true_and_complete, mark, missing, nothing_missing_is_complete,
}
import ./survey { count_preserved, is_preserved, survey }
import ./tape { Passage }

pub const max_lines = 12

pub table Refusal | reason: Str {
  handed_in       | "This label has been handed in."
  no_track        | "A line needs at least one track."
  repeat          | "That line is on the label already."
  full            | "The label has room for only twelve lines. Remove one first."
}

pub type Solo {
  pub readonly lines: List<Line> = [],
  // This is none until the solo is handed in. The log can't tell how many passages were preserved
  // then, since a later take may lengthen its last pass.
  pub readonly preserved_at_hand_in: Size? = none,
}
  claim @lines.size <= 12 and has_no_repeat(@lines) and every line in @lines { has_a_track(line) }
  claim @preserved_at_hand_in is none or not @lines.is_empty()
  // Handing in is final, for any method that's added later too.
  claim every method {
    old @preserved_at_hand_in is none or identical(self, old self)
  }

spec fn has_a_track(line: Line) -> Bool {
  any is_on in line.switches.are_on { is_on }
}

pub fn Solo.new() -> Solo {
  claim result.lines.is_empty() and result.preserved_at_hand_in is none

  Solo {}
}

// Returns none if no learner could have written this.
pub fn Solo.of(lines: [Line], preserved: Size?) -> Solo? {
  claim if result is some(solo) {
    solo.lines == lines and solo.preserved_at_hand_in == preserved
  }

  if lines.size > max_lines or (lines.is_empty() and preserved is not none) { return none }
  for at, line in lines {
    if line.switches.tracks().is_empty() or lines[..at].has(line) { return none }
  }

  Solo { lines, preserved_at_hand_in: preserved }
}

// Whether this could have been handed in from that deck, which never loses a preserved passage.
pub fn Solo.fits(self, deck: Deck) -> Bool {
  preserved = @preserved_at_hand_in else return true
  deck.has_recorded_pass() and preserved <= count_preserved(survey(deck.tape, deck.passes))
}

pub fn Solo.is_under_way(self) -> Bool { @preserved_at_hand_in is none }

// Returns why the line was refused, if it was.
pub fn Solo.add(edit self, line: Line) -> Refusal? {
  claim match result {
    none => @lines == old @lines + [line] and @preserved_at_hand_in is none
    some(:handed_in) => @preserved_at_hand_in is not none
    some(:no_track) => not has_a_track(line)
    some(:repeat) => @lines.has(line)
    some(:full) => @lines.size == 12
  }

  claim result is none or identical(self, old self)

  if not @is_under_way() { return :handed_in }
  if line.switches.tracks().is_empty() { return :no_track }
  if @lines.has(line) { return :repeat }
  if @lines.size == max_lines { return :full }
  @lines.push(line)
  none
}

pub fn Solo.remove(edit self, line: Line) {
  claim @preserved_at_hand_in == old @preserved_at_hand_in
  claim if @preserved_at_hand_in is none {
    every other: Line {
      @lines.has(other) == ((old @lines).has(other) and other != line)
    }
  }

  if @is_under_way() and @lines.find(line) is some(at) { _ = @lines.remove(at) }
}

pub fn Solo.can_hand_in(self, deck: Deck) -> Bool {
  claim result
    == (@preserved_at_hand_in is none
      and @lines.size > 0
      and any pass in deck.passes { pass.is_recording })

  @is_under_way() and not @lines.is_empty() and deck.has_recorded_pass()
}

pub fn Solo.hand_in(edit self, deck: Deck) {
  claim @lines == old @lines
  claim if old @can_hand_in(deck) {
    @preserved_at_hand_in == range_list(0, deck.tape.passages.size)
      .count(index => is_preserved(deck.tape, deck.passes, index))
  } else {
    identical(self, old self)
  }

  // Nobody is trusted with a real reel for less, and nobody who did it all is turned down.
  claim if old @can_hand_in(deck) {
    @verdict(deck.tape.passages)?.is_passed
      == (is_true_and_complete(@lines, deck.tape.passages)
        and every index in 0..deck.tape.passages.size {
          is_preserved(deck.tape, deck.passes, index)
        })
  }

  if @can_hand_in(deck) {
    @preserved_at_hand_in = count_preserved(survey(deck.tape, deck.passes))
  }
}

pub data Verdict {
  is_passed: Bool,
  preserved: Size,
  passage_count: Size,
  marks: List<(Line, Mark)>,
  missing: List<Line>,
}

// This is given only the interviews, so that nothing done on the machine can change its answer.
pub fn Solo.verdict(self, passages: [Passage]) -> Verdict? {
  claim (result is none) == (@preserved_at_hand_in is none)
  claim if result is some(verdict) {
    verdict.preserved == @preserved_at_hand_in
      and verdict.passage_count == passages.size
      and verdict.marks == @lines.map(line => (line, mark(line, passages)))
      and verdict.missing == missing(@lines, passages)
  }

  claim if result is some(verdict) {
    verdict.is_passed
      == (@preserved_at_hand_in == passages.size and is_true_and_complete(@lines, passages))
  }

  preserved = try @preserved_at_hand_in
  marks = @lines.map(line => (line, mark(line, passages)))
  lacking = missing(@lines, passages)
  proof nothing_missing_is_complete(@lines, passages)
  is_passed = preserved == passages.size and marks.all(it => it.1 == :right) and lacking.is_empty()
  Verdict { is_passed, preserved, passage_count: passages.size, marks, missing: lacking }
}
