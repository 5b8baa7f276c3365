// All the work that's been done on one box's reel, and the form in which it's saved.
import json { Json }
import ./deck { Deck }
import ./label { Line }
import ./playback { Setup }
import ./reels { Reels }
import ./report { Grade }
import ./shelf { Carton, Find }
import ./solo { Solo }
import ./survey { Pass, is_preserved, survey }
import ./tape { Splice, Tape }
import ./threading { Threading }

pub table Stage | label: Str {
  inspect       | "Inspect"
  thread        | "Thread"
  transfer      | "Transfer"
  map           | "Map"
}

// How far the reel has been wound by hand, and the indexes of the splices that were looked at.
pub data Inspected { to: Size = 0, splices: Set<Size> = Set() }

pub data Transfer { find: Find, deck: Deck, inspected: Inspected, stage: Stage, solo: Solo? }

pub fn Transfer.new(find: Find) -> Transfer {
  claim result.find == find and not result.has_work() and result.solo is none

  Transfer { find, deck: Deck(find.tape), inspected: Inspected {}, stage: :inspect, solo: none }
}

pub fn Transfer.new_solo(find: Find) -> Transfer {
  claim result.find == find and not result.has_work() and result.is_solo_under_way()

  Transfer { ..Transfer(find), solo: Solo() }
}

pub fn Transfer.is_solo_under_way(self) -> Bool { @solo is some(solo) and solo.is_under_way() }

// Whether there's been a repair, a snap or a pass, or there's a line on the label.
pub fn Transfer.has_work(self) -> Bool {
  has_line = @solo is some(solo) and not solo.lines.is_empty()
  has_line or not @deck.passes.is_empty() or @deck.tape != @find.tape
}

pub fn Transfer.grade(self) -> Grade { report.grade(survey(@deck.tape, @deck.passes)) }

// The grade that this transfer earns its box just now, if any.
pub fn Transfer.earned_stamp(self) -> Grade? {
  spec is_secret = @solo is some(solo) and solo.preserved_at_hand_in is none
  claim (result is none) == (is_secret or @deck.motion != :stopped or @grade() == :unfinished)
  claim result is none or result == @grade()

  // A grade can be reached and lost again while the tape runs, so only a stopped tape earns one.
  if @is_solo_under_way() or @deck.motion != :stopped { return none }
  grade = @grade()
  if grade == :unfinished { none } else { grade }
}

// `preserved` is the count at hand-in, and is none until then.
pub data SavedSolo { lines: List<Line>, preserved: Size? }

// The interviews, the left reel, the map and a label's marks aren't saved. They're worked out
// again, so no saved text can contradict them.
pub data Saved {
  seed: Int,
  splices: List<Splice>,
  parts_threaded: Size,
  setup: Setup,
  counter: Size,
  passes: List<Pass>,
  inspected: Inspected,
  stage: Stage,
  solo: SavedSolo? = none,
  // This differs from one save to the next, so another tab notices even a mere start or stop.
  revision: u32,
  // How many of the box's saves have had new work, which two_tabs.stet goes by.
  work_count: u32 = 0,
}

Saved is Json { is_saved = true }

pub fn Transfer.saved(self, revision: u32 = 0, work_count: u32 = 0) -> Saved {
  Saved {
    seed: @find.seed,
    splices: @deck.tape.splices,
    parts_threaded: @deck.threading.passed,
    setup: @deck.setup(),
    counter: @deck.reels.take_up,
    passes: @deck.passes,
    inspected: @inspected,
    stage: @stage,
    solo: @solo.map(solo => SavedSolo { lines: solo.lines, preserved: solo.preserved_at_hand_in }),
    revision,
    work_count,
  }
}

// Returns none if this tells of something that couldn't happen to that reel.
pub fn Saved.restore(self, find: Find) -> Transfer? {
  // Nothing is made up or quietly put right, and the interviews are the box's own.
  claim if result is some(transfer) {
    transfer.saved(revision: @revision, work_count: @work_count)
        == Saved { ..self, seed: find.seed }
      and transfer.deck.tape.passages == find.tape.passages
      and transfer.deck.tape.length == find.tape.length
      and transfer.deck.motion == :stopped
  }

  // Not even a save that's been edited by hand passes a reel that isn't wholly preserved.
  claim if result is some(transfer)
      and transfer.solo?.verdict(find.tape.passages)?.is_passed == true {
    every index in 0..find.tape.passages.size {
      is_preserved(transfer.deck.tape, transfer.deck.passes, index)
    }
  }

  tape = try Tape.of(find.tape.length, find.tape.passages, @splices)
  if not find.tape.could_become(tape) or not @inspected.fits(tape) { return none }
  reels = try Reels.of(tape.length, @setup.side, @counter)
  threading = try Threading.of(@parts_threaded)
  deck = try Deck.of(tape, reels, threading, @setup.speed, @setup.switches, @passes)
  solo: Solo? = if @solo is some(saved) { try Solo.of(saved.lines, saved.preserved) } else { none }
  if solo is some(kept) and not kept.fits(deck) { return none }
  Transfer { find, deck, inspected: @inspected, stage: @stage, solo }
}

fn Inspected.fits(self, tape: Tape) -> Bool {
  @to <= tape.length and @splices.all(index => index < tape.splices.size)
}

// However the machine was worked, it isn't taken for impossible, and only its motor has changed.
pub proof fn comes_back_as_it_was_left(left: Transfer, revision: u32, work_count: u32) {
  spec (boxed, tape) = (left.find.tape, left.deck.tape)

  require boxed.length == tape.length and boxed.passages == tape.passages
  require boxed.could_become(tape) and left.inspected.fits(tape)
  require if left.solo is some(solo) { solo.fits(left.deck) }

  claim left.saved(revision: revision, work_count: work_count).restore(left.find) == stopped(left)
}

spec fn stopped(transfer: Transfer) -> Transfer {
  var after = transfer
  after.deck.stop()
  after
}
