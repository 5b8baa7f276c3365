// The figures and sentences that go with the map.
import json { Json }
import ./playback { Fault, setup_for }
import ./speech { letter_index }
import ./survey {
  Fate, Outcome, Pass, can_gain, faults_in, is_preserved, is_to_blame, needless_plays,
  passes_needed, survey, was_captured,
}
import ./tape { Passage, Tape }

// Speech is timed in sixtieths of a second, since a spot is a whole number of those at any speed.
pub const ticks_a_second = 60

// A slow hand on the Stop key isn't held against anyone.
const forgiven_replay = 2 * ticks_a_second

fn ticks(passage: Passage, spots: Int) -> Int {
  spots * ticks_a_second / passage.speed.steps_a_second()
}

// This rounds up, so that a sliver that's missing never reads as nothing.
fn tenths_in(time: Int) -> Int {
  claim 6 * (result - 1) < time <= 6 * result

  (time * 10).ceil_div(ticks_a_second)
}

pub fn seconds_text(time: Int) -> Text {
  tenths = tenths_in(time)
  "{tenths / 10}.{tenths % 10} s"
}

pub fn captured_time(outcomes: [Outcome]) -> Int { time_of(outcomes, fate => fate.is_captured) }

pub fn missed_time(outcomes: [Outcome]) -> Int { time_of(outcomes, fate => not fate.is_captured) }

fn time_of(outcomes: [Outcome], is_counted: fn(Fate) -> Bool) -> Int {
  outcomes.sum(outcome => ticks(outcome.passage, outcome.fates.count(fate => is_counted(fate))))
}

pub fn replay_time(outcomes: [Outcome]) -> Int {
  outcomes.sum(outcome => ticks(outcome.passage, outcome.replays))
}

// These go from worst to best.
pub table Grade | label: Str        | detail: Str {
  unfinished    | "Unfinished"      | "Some of the recording is still only on the tape."
  words_lost    | "Words lost"      | "A splice snapped, and some words can never be recovered."
  complete      | "Complete"        | "Everything is safe, though the tape was played more than it had to be."
  archival      | "Archive quality" | "Everything is safe, and the tape was spared needless wear."
}

// Browsers already hold stamps under this name.
Grade is Json { words_lost as "damaged" }

pub fn grade(outcomes: [Outcome]) -> Grade {
  claim (result is :complete | :archival) == every outcome in outcomes { outcome.is_preserved }

  if outcomes.all(outcome => outcome.is_preserved) {
    if replay_time(outcomes) <= forgiven_replay { :archival } else { :complete }
  } else if not outcomes.any(outcome => outcome.has_more_to_capture()) {
    :words_lost
  } else {
    :unfinished
  }
}

// A reel is unfinished for just as long as there's something left that could be captured.
pub proof fn unfinished_until_nothing_is_left(tape: Tape, passes: [Pass]) {
  spec outcomes = survey(tape, passes)
  claim every index, outcome in outcomes {
    outcome.has_more_to_capture() == can_gain(tape, passes, index)
  }

  claim (grade(outcomes) == :unfinished)
    == any index in 0..tape.passages.size { can_gain(tape, passes, index) }
}

// Nobody is told that words are gone for good unless a snap really tore some.
pub proof fn no_false_alarm(tape: Tape, passes: [Pass]) {
  require grade(survey(tape, passes)) == :words_lost
  claim any passage in tape.passages {
    any spot in passage.span.from..passage.span.to { tape.is_torn(spot) }
  }
}

// In sixtieths of a second. A spot of tape lasts for 4 of those at 1⅞ ips, 2 at 3¾ and 1 at 7½.
spec fn spoken_time(passage: Passage, spots: Int) -> Int {
  match passage.speed {
    :slow => 4 * spots
    :medium => 2 * spots
    :fast => spots
  }
}

spec fn needless_time(tape: Tape, passes: [Pass], index: Size) -> Int {
  require index < tape.passages.size

  spoken_time(tape.passages[index], needless_plays(tape, passes, index))
}

spec fn safe_time(tape: Tape, passes: [Pass], index: Size) -> Int {
  require index < tape.passages.size

  passage = tape.passages[index]
  spoken_time(
    passage,
    range_list(0, passage.span.size())
      .count(offset => was_captured(tape, passes, index, passage.span.from + offset)),
  )
}

// Each moment of speech on the reel counts once, as either captured or missed.
pub proof fn all_speech_is_accounted_for(tape: Tape, passes: [Pass]) {
  spec outcomes = survey(tape, passes)
  claim captured_time(outcomes)
    == range_list(0, tape.passages.size).sum(index => safe_time(tape, passes, index))
  claim captured_time(outcomes) + missed_time(outcomes)
    == tape.passages.sum(passage => 4 * passage.words.size)

  prove every outcome in outcomes {
    ticks(outcome.passage, outcome.fates.count(fate => fate.is_captured))
        + ticks(outcome.passage, outcome.fates.count(fate => not fate.is_captured))
      == 4 * outcome.passage.words.size
  }

  prove captured_time(outcomes) + missed_time(outcomes)
    == outcomes.sum(outcome => 4 * outcome.passage.words.size)
}

// Every needless play counts: in its passage's time, in the reel's, and against the top grade.
pub proof fn no_replay_is_free(tape: Tape, passes: [Pass]) {
  spec outcomes = survey(tape, passes)
  spec total = range_list(0, tape.passages.size).sum(index => needless_time(tape, passes, index))
  claim every index, outcome in outcomes {
    replay_time([outcome]) == needless_time(tape, passes, index)
  }

  claim replay_time(outcomes) == total
  claim (grade(outcomes) == :archival)
    == (total <= 2 * 60
      and every index in 0..tape.passages.size { is_preserved(tape, passes, index) })
}

// The passage's words, with a dot for each letter that wasn't wholly captured.
pub fn transcript(outcome: Outcome) -> Text {
  passage = outcome.passage
  var is_missing = List.filled(passage.words.size, false)
  for offset, fate in outcome.fates {
    if not fate.is_captured {
      is_missing[letter_index(passage, passage.span.from + offset)] = true
    }
  }

  var text = ""
  for i, letter in passage.words.bytes {
    text += if is_missing[i] and letter != ' ' { "·" } else { "{Char(letter)}" }
  }

  text
}

// Whether a passage is preserved, or else why not, and how much of it was played again.
pub fn finding(tape: Tape, passes: [Pass], outcome: Outcome) -> Text {
  verdict: Text = if outcome.is_preserved {
    "Preserved"
  } else {
    "Missed: {why_missed(tape, passes, outcome)}"
  }

  replayed = replay_time([outcome])
  if replayed == 0 { verdict } else { "{verdict}, then {seconds_text(replayed)} played again" }
}

fn why_missed(tape: Tape, passes: [Pass], outcome: Outcome) -> Text {
  var reasons = List<Text>()
  if outcome.fates.has(:torn) { reasons.push("torn") }
  if outcome.fates.has(:garbled) {
    faults = Fault.all.filter(fault => is_to_blame(tape, passes, outcome.index, fault))
    reasons.push("recorded {fault_list(faults)}")
  }

  if outcome.fates.has(:heard) { reasons.push("heard but not recorded") }
  if outcome.fates.has(:unheard) { reasons.push("never played") }
  is_uniform = outcome.fates.all(fate => fate == outcome.fates[0])
  reasons.map(reason => if is_uniform { reason } else { "partly {reason}" }).join(", ")
}

fn fault_list(faults: [Fault]) -> Text {
  labels = Fault.all.filter(fault => faults.has(fault)).map(fault => fault.label)
  if labels.size <= 2 { return labels.join(" and ") }
  last = labels.size - 1
  "{labels[..last].join(", ")} and {labels[last]}"
}

pub fn remedy(passage: Passage, length: Size) -> Text {
  setup = setup_for(passage)
  span = setup.side.span(passage.span, length)
  tracks = setup.side.band(passage.band).label()
  "With side {setup.side.label} up, record {tracks} alone at {setup.speed.label} ips, from {span.from} to {span.to} on the right reel's counter."
}

// What the pass with this index did for the transfer.
pub fn effect(tape: Tape, passes: [Pass], at: Size) -> Text {
  pass = passes[at]
  var gained = 0, replayed = 0, faults = List<Fault>()
  for index, passage in tape.passages {
    if not pass.meets(passage) { continue }
    is_needless = passes_needed(tape, passes[..at], index) is not none
    faults.append(faults_in(tape, pass, index))
    for spot in passage.span.from..passage.span.to {
      if is_needless and pass.hears(tape, passage, spot) { replayed += ticks(passage, 1) }
      if pass.captures(tape, index, spot)
          and not passes[..at].any(earlier => earlier.captures(tape, index, spot)) {
        gained += ticks(passage, 1)
      }
    }
  }

  var effects = List<Text>()
  if gained > 0 { effects.push("captured {seconds_text(gained)}") }
  if not faults.is_empty() { effects.push("sounded {fault_list(faults)}") }
  if replayed > 0 { effects.push("played {seconds_text(replayed)} again") }
  if effects.is_empty() { "captured nothing new" } else { effects.join(", ") }
}
