// The lines of a box's label, and how they're judged against the reel.
import ./geometry { Track, all_tracks }
import ./playback { Setup, Switches, setup_for }
import ./tape { Passage }

// A line tells the next person one way to set up the machine.
pub type Line = Setup

pub fn line_text(line: Line) -> Text {
  tracks = line.switches.tracks().map(track => "{track}").join("+")
  "{line.side.label} / {tracks} / {line.speed.label}"
}

pub type Mark = right | wrong | wrong_side

pub fn mark(line: Line, passages: [Passage]) -> Mark {
  claim (result == :right) == is_true_of(line, passages)
  claim (result == :wrong_side)
    == (not is_true_of(line, passages)
      and any passage in passages { describes_from_behind(line, passage) })

  right = right_lines(passages)
  if right.has(line) { :right } else if right.has(flipped(line)) { :wrong_side } else { :wrong }
}

// The right lines that aren't among these.
pub fn missing(lines: [Line], passages: [Passage]) -> List<Line> {
  claim every line: Line {
    result.has(line) == (is_true_of(line, passages) and not lines.has(line))
  }

  claim has_no_repeat(result)
  claim every at in 1..result.size { may_precede(result[at - 1], result[at]) }

  right_lines(passages)
    .filter(line => not lines.has(line))
    .sorted_by(line => (Int(line.side), lowest_track(line), line.speed.steps_a_letter))
}

fn right_lines(passages: [Passage]) -> List<Line> {
  claim has_no_repeat(result)
  claim every line: Line { result.has(line) == is_true_of(line, passages) }

  var lines = List<Line>()
  for at, passage in passages {
    invariant every other: Line { lines.has(other) == is_true_of(other, passages[..at]) }

    line = setup_for(passage)
    if not lines.has(line) { lines.push(line) }
  }

  lines
}

fn flipped(line: Line) -> Line {
  claim every passage: Passage {
    describes(result, passage) == describes_from_behind(line, passage)
  }

  on = line.switches.are_on
  switches = Switches { are_on: [on[3], on[2], on[1], on[0]] }
  Setup { ..line, side: line.side.other(), switches }
}

fn lowest_track(line: Line) -> Int { all_tracks.first_where(it => line.switches.has(it)) else 0 }

// The owner's rules, which are written out again here so that they share no slip with the code.

spec fn is_true_of(line: Line, passages: [Passage]) -> Bool {
  any passage in passages { describes(line, passage) }
}

// The label neither misleads the next person nor hides a voice from them.
pub spec fn is_true_and_complete(lines: [Line], passages: [Passage]) -> Bool {
  (every line in lines { is_true_of(line, passages) }) and hides_no_voice(lines, passages)
}

spec fn hides_no_voice(lines: [Line], passages: [Passage]) -> Bool {
  every passage in passages {
    any line in lines { describes(line, passage) }
  }
}

pub proof fn nothing_missing_is_complete(lines: [Line], passages: [Passage]) {
  claim (every line: Line { lines.has(line) or not is_true_of(line, passages) })
    == hides_no_voice(lines, passages)

  prove every passage in passages {
    every line: Line { describes(line, passage) == (line == setup_for(passage)) }
  }
}

spec fn describes(line: Line, passage: Passage) -> Bool {
  line.side == passage.side and fits(line, passage)
}

// A voice is on the same tape, at the same speed, for someone who has the other side up.
spec fn describes_from_behind(line: Line, passage: Passage) -> Bool {
  line.side != passage.side and fits(line, passage)
}

// Whether the passage has this speed, and fills just these tracks with the line's side up.
spec fn fits(line: Line, passage: Passage) -> Bool {
  line.speed == passage.speed and every track: Track {
    line.switches.are_on[if line.side == :a { track - 1 } else { 4 - track }]
      == (passage.band.top <= track <= passage.band.bottom)
  }
}

pub spec fn has_no_repeat(lines: [Line]) -> Bool {
  every later in 0..lines.size {
    every earlier in 0..later { lines[earlier] != lines[later] }
  }
}

// Side A comes first, then the lowest track, and then the slowest speed.
spec fn may_precede(one: Line, other: Line) -> Bool {
  if one.side != other.side { return one.side == :a }
  if first_on(one) != first_on(other) { return first_on(one) < first_on(other) }
  (one.speed, other.speed) is not (:fast, :medium) | (:fast, :slow) | (:medium, :slow)
}

spec fn first_on(line: Line) -> Int {
  on = line.switches.are_on
  if on[0] { 1 } else if on[1] { 2 } else if on[2] { 3 } else { 4 }
}
