// What the head makes of a tape, for each way of setting up the machine.
import ./geometry { Band, Side, Track, all_tracks, track_count }
import ./tape { Passage, Speed, Tape, tear_size }

// The head reads four tracks. Each has a switch, and those that are on are mixed into one signal.
pub data Switches { are_on: [Bool; track_count] }

pub fn Switches.only(band: Band) -> Switches {
  claim every track: Track { result.has(track) == band.has(track) }

  Switches { are_on: [band.has(1), band.has(2), band.has(3), band.has(4)] }
}

pub fn Switches.has(self, track: Track) -> Bool { @are_on[track - 1] }

pub fn Switches.toggle(edit self, track: Track) { @are_on[track - 1] = not @has(track) }

pub fn Switches.tracks(self) -> List<Track> { all_tracks.filter(track => @has(track)) }

pub data Setup { side: Side, speed: Speed, switches: Switches }

// Whether a track that's switched on runs over any of this band.
pub fn Setup.picks_up(self, band: Band) -> Bool {
  claim result == any track: Track { band.has(track) and @switches.has(@side.track(track)) }

  under_head = @side.band(band)
  all_tracks.any(track => under_head.has(track) and @switches.has(track))
}

// The setup that plays this passage as it was spoken.
pub fn setup_for(passage: Passage) -> Setup {
  Setup {
    side: passage.side,
    speed: passage.speed,
    switches: Switches.only(passage.side.band(passage.band)),
  }
}

// All that can be wrong with the sound of a voice.
pub table Fault | label: Str {
  backward      | "backward"
  too_fast      | "too fast"
  too_slow      | "too slow"
  mixed         | "mixed"
}

pub fn is_heard(tape: Tape, passage: Passage, setup: Setup, spot: Int) -> Bool {
  claim result == (reaches_head(passage, setup, spot) and not tape.is_torn(spot))

  passage.span.has(spot) and setup.picks_up(passage.band) and not tape.is_torn(spot)
}

pub fn voices_at(tape: Tape, setup: Setup, spot: Int) -> List<Passage> {
  tape.passages.filter(passage => is_heard(tape, passage, setup, spot))
}

// Whether the passage with this index would have the fault, if it were heard at this spot.
pub fn has_fault(tape: Tape, index: Size, setup: Setup, spot: Int, fault: Fault) -> Bool {
  require index < tape.passages.size
  claim result == sounds(tape, index, setup, spot, fault)

  passage = tape.passages[index]
  match fault {
    :backward => setup.side != passage.side
    :too_fast => setup.speed.steps_a_letter > passage.speed.steps_a_letter
    :too_slow => setup.speed.steps_a_letter < passage.speed.steps_a_letter
    :mixed => has_company(tape, index, setup, spot)
  }
}

fn has_company(tape: Tape, index: Size, setup: Setup, spot: Int) -> Bool {
  for other, passage in tape.passages {
    if other != index and is_heard(tape, passage, setup, spot) { return true }
  }

  false
}

pub fn is_clear(tape: Tape, index: Size, setup: Setup, spot: Int) -> Bool {
  require index < tape.passages.size
  claim result == plays_as_spoken(tape, index, setup, spot)

  is_heard(tape, tape.passages[index], setup, spot)
    and not Fault.all.any(fault => has_fault(tape, index, setup, spot, fault))
}

// The brief's rule, which is written out again here so that it shares no slip with the code above.
pub spec fn plays_as_spoken(tape: Tape, index: Size, setup: Setup, spot: Int) -> Bool {
  require index < tape.passages.size

  passage = tape.passages[index]
  is_intact = every splice in tape.splices {
    not splice.has_torn or spot < splice.at or spot >= splice.at + tear_size
  }

  is_alone = every i, other in tape.passages { reaches_head(other, setup, spot) == (i == index) }
  is_intact and is_alone and setup.side == passage.side and setup.speed == passage.speed
}

// What each fault means, again without the code above.
pub spec fn sounds(tape: Tape, index: Size, setup: Setup, spot: Int, fault: Fault) -> Bool {
  require index < tape.passages.size

  passage = tape.passages[index]
  speeds = (setup.speed, passage.speed)
  match fault {
    :backward => (setup.side, passage.side) is (:a, :b) | (:b, :a)
    :too_fast => speeds is (:fast, :medium) | (:fast, :slow) | (:medium, :slow)
    :too_slow => speeds is (:slow, :medium) | (:slow, :fast) | (:medium, :fast)
    :mixed => not tape.is_torn(spot)
      and any i, other in tape.passages { i != index and reaches_head(other, setup, spot) }
  }
}

pub spec fn reaches_head(passage: Passage, setup: Setup, spot: Int) -> Bool {
  passage.span.from <= spot < passage.span.to and any track: Track {
    passage.band.top <= track <= passage.band.bottom
      and setup.switches.are_on[if setup.side == :a { track - 1 } else { 4 - track }]
  }
}

// No reel is a trick: whatever isn't torn can be played clearly.
pub proof fn every_passage_can_be_played(tape: Tape, index: Size, spot: Size) {
  require index < tape.passages.size
  require tape.passages[index].span.has(spot) and not tape.is_torn(spot)
  claim is_clear(tape, index, setup_for(tape.passages[index]), spot)
}
