// What an old hand at the archive would say, looking over the learner's shoulder.
import ./captions { Caption }
import ./deck { Deck }
import ./report { grade }
import ./survey { Outcome }

pub table Advice | words: Str {
  thread         | "The tape isn't threaded yet, so the keys do nothing."
  finished       | "Every passage is preserved. There's no need to play any more."
  salvaged       | "You've captured all that the tear left. There's no need to play any more."
  winding        | "Winding is silent, and doesn't count as playing the tape."
  no_tracks      | "Every track is switched off. Switch on one whose needle moves."
  mixed          | "That's more than one voice. Needles that move together share a voice, so switch off the others."
  backward       | "It's backward, so stop and flip the reel. Tracks 1 and 4 will change places, and so will 2 and 3."
  too_fast       | "That's too fast: it was recorded at a slower speed. Try one."
  too_slow       | "That's too slow: it was recorded at a faster speed. Try one."
  again          | "You have this passage already, and each play wears the tape. Wind past it, or try other tracks."
  torn_again     | "You have all that the tear left of this passage, and each play wears the tape. Wind past it, or try other tracks."
  only_hearing   | "That's clear, but you're only listening. Press Cue to go back to its start, and then Record."
  left_a_gap     | "Clear, but you missed part of this passage. Press Cue, and record it again."
  capturing      | "Clear, and recording. Let it run, and watch the lamps in case the speed changes."
  paused         | "That was clear. Press Record to carry on from here."
  end_of_side    | "The tape is at the end of this side. Rewind to play this side, or flip the reel to play the other."
  begin          | "Press Listen to find out what's here. The speed and tracks are just as the last volunteer left them."
  ready          | "Listen to check your settings. When they're right, Cue or Rewind, and then Record."
  silence        | "There's nothing on these tracks just here. If another needle moves, there's a voice on that track."
}

pub fn advise(deck: Deck, outcomes: [Outcome], caption: Caption?) -> Advice {
  // A solo shows the note only while the tape isn't threaded, and it gives nothing away then.
  claim (result == :thread) == not deck.is_ready()

  // Nobody is told to stop while there's more to capture, or to go on once there isn't.
  claim (result is :finished | :salvaged) == (deck.is_ready() and grade(outcomes) != :unfinished)
  claim if result == :finished {
    every outcome in outcomes { outcome.is_preserved }
  }

  claim if result == :salvaged { grade(outcomes) == :words_lost }

  // Nor is anyone told that it's clear when it isn't, or that it's recording when it isn't.
  claim if result is :only_hearing | :left_a_gap | :capturing | :paused {
    caption is some(heard) and heard.faults.is_empty()
  }

  claim if result == :capturing { deck.motion == :recording }

  // A fault is named only while its lamp is lit.
  spec lit = caption?.faults else []
  claim match result {
    :mixed => lit.has(:mixed)
    :backward => lit.has(:backward)
    :too_fast => lit.has(:too_fast)
    :too_slow => lit.has(:too_slow)
    else => true
  }

  if not deck.is_ready() { return :thread }
  match grade(outcomes) {
    :complete | :archival => return :finished
    :words_lost => return :salvaged
    :unfinished => {}
  }

  if deck.motion is :winding(_) { return :winding }
  if deck.switches.tracks().is_empty() { return :no_tracks }
  if deck.reels.supply == 0 { return :end_of_side }
  if caption is some(heard) { return advise_on(heard, deck, outcomes) }
  if deck.is_sounding() { :silence } else if deck.passes.is_empty() { :begin } else { :ready }
}

// One thing is put right at a time, beginning with the one that hides the others.
fn advise_on(caption: Caption, deck: Deck, outcomes: [Outcome]) -> Advice {
  if caption.faults.has(:mixed) { return :mixed }
  outcome = outcomes[caption.voices[0].index]
  if outcome.fates.has(:replayed) {
    return if outcome.is_preserved { :again } else { :torn_again }
  }

  if caption.faults.has(:backward) { return :backward }
  if caption.faults.has(:too_fast) { return :too_fast }
  if caption.faults.has(:too_slow) { return :too_slow }

  if has_gap_behind(outcome, deck) {
    return if deck.passes.last()?.is_recording else false { :left_a_gap } else { :only_hearing }
  }

  if deck.motion == :recording { :capturing } else { :paused }
}

// Whether some of the passage that has already gone by the head is still to be captured.
fn has_gap_behind(outcome: Outcome, deck: Deck) -> Bool {
  outcome.stretches().any(stretch => {
    is_behind = deck.reels.side.span(stretch.span, deck.tape.length).from < deck.reels.take_up
    is_behind and not stretch.fate.is_captured and stretch.fate != :torn
  })
}
