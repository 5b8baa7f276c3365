// What's on a tape: passages of speech, and the splices that hold it together.
import ./geometry { Band, Side, Span }

// Everyone speaks at this rate. At 1⅞ inches a second, that's one letter to a step of tape.
pub const letters_a_second = 15

// How much tape is mangled beyond a splice that snaps.
pub const tear_size = 24

pub table Speed | label: Str | steps_a_letter: Size {
  slow          | "1⅞"       | 1
  medium        | "3¾"       | 2
  fast          | "7½"       | 4
}

pub fn Speed.steps_a_second(self) -> Int { @steps_a_letter * letters_a_second }

pub data Passage {
  speaker: Text,
  words: Text,
  speed: Speed,
  // The side that was up when this was recorded, and so the side on which it plays forward.
  side: Side,
  band: Band,
  span: Span,
} where span.to - span.from == words.size * speed.steps_a_letter

// Two recordings can't be on the same piece of tape, since the later would have erased the other.
pub fn Passage.collides_with(self, other: Passage) -> Bool {
  @band.overlaps(other.band) and @span.overlaps(other.span)
}

pub table Joint | is_weak: Bool {
  firm          | false
  yellowed      | false
  brittle       | true
  lifting       | true
  oozing        | true
  snapped       | true
  renewed       | false
}

// The handbook's rule: age alone is no fault, but a crack, a curl or stray glue is.
claim every joint: Joint {
  joint.is_weak == (joint is :brittle | :lifting | :oozing | :snapped)
}

pub data Splice { at: Size, joint: Joint, has_torn: Bool = false }

// The head reaches a splice from the start of side A, so that's the end that flails and tears.
pub fn Splice.tears(self, spot: Int) -> Bool { @has_torn and @at <= spot < @at + tear_size }

fn Splice.could_become(self, later: Splice) -> Bool {
  is_mended_or_broken = later.joint == :renewed or (later.joint == :snapped and later.has_torn)
  later == self or (@joint.is_weak and later.at == @at and is_mended_or_broken)
}

pub type Tape {
  pub readonly length: Size,
  pub readonly passages: List<Passage>,
  pub readonly splices: List<Splice>,
}
  claim every passage in @passages { passage.span.from < passage.span.to <= @length }
  claim every splice in @splices { splice.at + tear_size <= @length }
  claim every i, one in @passages {
    every j, other in @passages { i == j or not one.collides_with(other) }
  }
  // Nothing changes what was said, or brings back tape that was torn.
  claim every method { @length == old @length and @passages == old @passages }
  claim every method {
    every spot: Int {
      if old @is_torn(spot) { @is_torn(spot) }
    }
  }

// Returns none if no real tape could be like this.
pub fn Tape.of(length: Size, take passages: List<Passage>, take splices: List<Splice>) -> Tape? {
  claim if result is some(tape) {
    tape.length == length and tape.passages == passages and tape.splices == splices
  }

  if not passages.all(passage => passage.span.from < passage.span.to <= length) { return none }
  if not splices.all(splice => splice.at + tear_size <= length) { return none }
  for i, one in passages {
    for j, other in passages {
      if i != j and one.collides_with(other) { return none }
    }
  }

  Tape { length, passages, splices }
}

// Whether snaps and repairs could turn this tape's splices into the other's.
pub fn Tape.could_become(self, other: Tape) -> Bool {
  if other.splices.size != @splices.size { return false }
  for index, splice in @splices {
    if not splice.could_become(other.splices[index]) { return false }
  }

  true
}

pub fn Tape.is_torn(self, spot: Int) -> Bool {
  claim result == any splice in @splices { splice.has_torn and 0 <= spot - splice.at < tear_size }

  @splices.any(splice => splice.tears(spot))
}

pub fn Tape.has_tear_in(self, span: Span) -> Bool {
  @splices.any(splice => splice.has_torn and span.from - tear_size < splice.at < span.to)
}

pub fn Tape.is_in_two(self) -> Bool {
  claim result == any splice in @splices { splice.joint == :snapped }

  @splices.any(splice => splice.joint == :snapped)
}

// How far the head gets on its way to `goal`, since no weak splice survives being pulled past it.
pub fn Tape.reach(self, goal: Size) -> Size {
  claim result <= goal
  claim every splice in @splices {
    if splice.joint.is_weak { result <= splice.at }
  }

  claim result == goal or any splice in @splices { splice.joint.is_weak and splice.at == result }

  var reach = goal
  for splice in @splices {
    if splice.joint.is_weak { reach = min(reach, splice.at) }
  }

  reach
}

// Breaks every weak splice at this place.
pub fn Tape.snap(edit self, place: Size) {
  claim snaps_only_at(old self, self, place)

  // However many weak splices there are, no words are lost but those beside this place.
  claim every spot: Int {
    if not place <= spot < place + tear_size { @is_torn(spot) == old @is_torn(spot) }
  }

  for edit splice in @splices {
    if splice.at == place and splice.joint.is_weak {
      splice.joint = :snapped
      splice.has_torn = true
    }
  }
}

// Each weak splice at this place is now broken and torn, and every other splice is as it was.
pub spec fn snaps_only_at(before: Tape, after: Tape, place: Size) -> Bool {
  after.splices.size == before.splices.size and every index, splice in before.splices {
    if splice.at == place and splice.joint.is_weak {
      after.splices[index] == Splice { at: place, joint: :snapped, has_torn: true }
    } else {
      after.splices[index] == splice
    }
  }
}

// A new splice joins the tape, but doesn't bring back what was torn.
pub fn Tape.renew(edit self, index: Size) {
  require index < @splices.size
  claim renews_only(old self, self, index)
  claim every spot: Size { @is_torn(spot) == old @is_torn(spot) }

  @splices[index].joint = :renewed
}

pub spec fn renews_only(before: Tape, after: Tape, index: Size) -> Bool {
  after.splices.size == before.splices.size and every i, splice in before.splices {
    after.splices[i] == if i == index { Splice { ..splice, joint: :renewed } } else { splice }
  }
}
