// The machine with a reel on it. Everything that a person does to the tape goes through here.
import ./captions { caption }
import ./geometry { Band, Span, Track }
import ./playback { Setup, Switches }
import ./reels { Reels }
import ./survey { Pass, is_preserved }
import ./tape { Passage, Speed, Tape, renews_only, snaps_only_at }
import ./threading { Part, Threading, path }

// Fast winding lifts the tape off the head, so it's silent and isn't a pass.
pub type Motion = stopped | playing | recording | winding(counter: Size)

// The keys that wind the tape.
pub type Wind = rewind | cue | wind_on

const winding_steps_a_second = 300

// Cueing stops this many steps short of the first word.
const run_up = 8

pub type Deck {
  pub readonly tape: Tape,
  pub readonly reels: Reels,
  pub readonly threading: Threading,
  pub readonly speed: Speed,
  pub readonly switches: Switches,
  pub readonly motion: Motion,
  pub readonly passes: List<Pass>,
}
  claim @reels.supply + @reels.take_up == @tape.length and @reels.length == @tape.length
  claim @motion == :stopped or (@threading.is_done() and not @tape.is_in_two())
  // No weak splice has got through the machine, so a snap can only tear tape that's never been
  // played.
  claim every splice in @tape.splices {
    if splice.joint.is_weak {
      @reels.place() <= splice.at and every pass in @passes { pass.span.to <= splice.at }
    }
  }
  claim every pass in @passes { pass.span.from < pass.span.to <= @tape.length }
  // Nothing moves after a snap, or before the tape has first been threaded.
  claim every splice in @tape.splices {
    if splice.joint == :snapped { splice.at == @reels.place() and @threading.passed == 0 }
  }
  claim @threading.is_done() or could_be_unthreaded(@tape, @reels, @passes)
  claim has_torn_in_order(@tape)
  // These cover every control, including any that's added later. Only the motor adds to the log or
  // tears the tape, and nothing at all loses the learner's work.
  claim every method except [run] {
    @passes == old @passes and @reels.place() == old @reels.place()
  }
  claim every method except [run, renew_splice] { @tape == old @tape }
  claim every method { @tape.passages == old @tape.passages }
  claim every method {
    every index in 0..@tape.passages.size {
      if is_preserved(old @tape, old @passes, index) { is_preserved(@tape, @passes, index) }
    }
  }

fn could_be_unthreaded(tape: Tape, reels: Reels, passes: [Pass]) -> Bool {
  (reels.side == :a and reels.take_up == 0 and passes.is_empty())
    or tape.splices.any(splice => splice.has_torn and splice.at == reels.place())
}

// The head can't have reached a splice that lies beyond a weak one.
fn has_torn_in_order(tape: Tape) -> Bool {
  tape.splices.all(torn => {
    not torn.has_torn or tape.splices.all(other => not other.joint.is_weak or torn.at <= other.at)
  })
}

// The speed and the switches are as the last volunteer left them.
pub fn Deck.new(take tape: Tape) -> Deck {
  require not tape.is_in_two() and has_torn_in_order(tape)
  claim result.tape == tape and result.passes.is_empty() and result.threading.passed == 0
  claim result.reels.side == :a and result.reels.take_up == 0

  reels = Reels(tape.length)
  Deck {
    tape,
    reels,
    threading: Threading(),
    speed: :fast,
    switches: Switches.only(Band { top: 1, bottom: 2 }),
    motion: :stopped,
    passes: [],
  }
}

// A stopped machine, or none if no machine could have been left like this.
pub fn Deck.of(
  take tape: Tape,
  reels: Reels,
  threading: Threading,
  speed: Speed,
  switches: Switches,
  take passes: List<Pass>,
) -> Deck? {
  (place, reach) = (reels.place(), tape.reach(tape.length))
  is_possible = reels.length == tape.length
    and place <= reach
    and passes.all(pass => pass.span.from < pass.span.to <= reach)
    and tape.splices.all(
      splice => splice.joint != :snapped or (splice.at == place and threading.passed == 0)
    )
    and (threading.is_done() or could_be_unthreaded(tape, reels, passes))
    and has_torn_in_order(tape)

  if not is_possible { return none }
  Deck { tape, reels, threading, speed, switches, motion: :stopped, passes }
}

pub fn Deck.setup(self) -> Setup {
  claim result.side == @reels.side and result.speed == @speed and result.switches == @switches

  Setup { side: @reels.side, speed: @speed, switches: @switches }
}

pub fn Deck.is_ready(self) -> Bool {
  claim result == (@threading.passed == path.size and not @tape.is_in_two())

  @threading.is_done() and not @tape.is_in_two()
}

pub fn Deck.is_sounding(self) -> Bool {
  claim result == (@motion is not :stopped | :winding(_))

  @motion == :playing or @motion == :recording
}

pub fn Deck.has_recorded_pass(self) -> Bool { @passes.any(pass => pass.is_recording) }

pub fn Deck.steps_a_second(self) -> Int {
  if @motion is :winding(_) { winding_steps_a_second } else { @speed.steps_a_second() }
}

// The last pass, unless the tape has been wound or a setting changed since.
pub fn Deck.current_pass(self) -> Pass? {
  claim every pass: Pass {
    (result == pass)
      == (@passes.last() == pass and pass.setup == @setup() and pass.end() == @reels.place())
  }

  last = try @passes.last()
  if last.setup == @setup() and last.end() == @reels.place() { last } else { none }
}

// The spot that's crossing the head, while the machine is playing.
pub fn Deck.sounding_spot(self) -> Int? {
  if not @is_sounding() { return none }
  if @reels.side == :a { @reels.place() - 1 } else { @reels.place() }
}

// The counter's reading just before the passage in the caption. If there isn't just one, it's
// before the nearest passage behind the head, of those that have been heard and are on the chosen
// tracks.
pub fn Deck.cue_point(self) -> Size? {
  // The note says that Cue goes to the start of the passage that's in the caption.
  claim if @motion is not :winding(_)
      and @current_pass() is some(pass)
      and caption(@tape, pass) is some(shown)
      and shown.voices.size == 1 {
    span = @tape.passages[shown.voices[0].index].span
    start = if @reels.side == :a { span.from } else { @tape.length - span.to }
    result is some(point) and start - run_up <= point <= start
  }

  known = @tape.passages.filter(passage => {
    @setup().picks_up(passage.band) and @passes.any(pass => pass.meets(passage))
  })

  points = known.map(passage => @point_before(passage)).filter(point => point < @reels.take_up)

  // Winding ends the caption, and a second press mustn't then change where the tape is going.
  if @motion is :winding(counter) and points.has(counter) { return counter }
  if @current_pass() is some(pass)
      and caption(@tape, pass) is some(shown)
      and shown.voices.size == 1 {
    return @point_before(@tape.passages[shown.voices[0].index])
  }

  points.max()
}

fn Deck.point_before(self, passage: Passage) -> Size {
  Size(max(0, @reels.side.span(passage.span, @tape.length).from - run_up))
}

// Where each winding key sends the tape. With nothing to cue, that's where the tape already is, so
// the motor won't start.
pub fn Deck.winding_for(self, wind: Wind) -> Motion {
  match wind {
    :rewind => :winding(0)
    :cue => :winding(@cue_point() else @reels.take_up)
    :wind_on => :winding(@tape.length)
  }
}

pub fn Deck.set_speed(edit self, speed: Speed) {
  claim identical(self, Deck { ..old self, speed })

  @speed = speed
}

pub fn Deck.toggle(edit self, track: Track) {
  claim identical(self, Deck { ..old self, switches: @switches })
  claim every other: Track {
    (@switches.has(other) != old @switches.has(other)) == (other == track)
  }

  @switches.toggle(track)
}

pub fn Deck.lead_tape_to(edit self, part: Part) -> Bool {
  claim identical(self, Deck { ..old self, threading: @threading })
  claim result == (path.get(old @threading.passed) == part and not @tape.is_in_two())
  claim @threading.passed == old @threading.passed + (if result { 1 } else { 0 })

  not @tape.is_in_two() and @threading.lead_to(part)
}

pub fn Deck.renew_splice(edit self, index: Size) {
  require index < @tape.splices.size
  claim identical(self, Deck { ..old self, tape: @tape })
  claim renews_only(old @tape, @tape, index)

  @tape.renew(index)
}

// Whether there's a threaded tape, and room for it to move in this way.
pub fn Deck.can_start(self, motion: Motion) -> Bool {
  claim result
    == (@is_ready() and match motion {
      :stopped => false
      :playing | :recording => @reels.supply > 0
      :winding(counter) =>
        counter < @reels.take_up or (counter > @reels.take_up and @reels.supply > 0)
    })

  @is_ready() and @destination(motion) != @reels.take_up
}

pub fn Deck.start(edit self, motion: Motion) {
  claim identical(self, Deck { ..old self, motion: @motion })
  claim @motion == if old @can_start(motion) { motion } else { old @motion }

  if @can_start(motion) { @motion = motion }
}

pub fn Deck.stop(edit self) {
  claim identical(self, Deck { ..old self, motion: :stopped })

  @motion = :stopped
}

pub fn Deck.can_flip(self) -> Bool { @is_ready() and @motion == :stopped }

pub fn Deck.flip(edit self) {
  claim identical(self, Deck { ..old self, reels: @reels })
  claim (@reels.side != old @reels.side) == (@is_ready() and @motion == :stopped)
  claim @reels.place() == old @reels.place()

  if @can_flip() { @reels.flip() }
}

// The reading of the counter at which this motion ends by itself.
fn Deck.destination(self, motion: Motion) -> Size {
  match motion {
    :stopped => @reels.take_up
    :playing | :recording => @reels.length
    :winding(counter) => min(counter, @reels.length)
  }
}

// Runs the motor for this many steps. It stops sooner at its destination, or if a splice snaps.
pub fn Deck.run(edit self, steps: Size) {
  spec is_snapping = any splice in old @tape.splices {
    splice.joint.is_weak and splice.at < place_after(old self, steps)
  }

  claim @setup() == old @setup()

  // Either the tape goes as far as it's sent, or the first weak splice on the way snaps.
  claim if is_snapping {
    snaps_only_at(old @tape, @tape, @reels.place()) and @tape.is_in_two() and @threading.passed == 0
  } else {
    @reels.place() == place_after(old self, steps)
      and @tape == old @tape
      and @threading == old @threading
  }

  // It keeps going for as long as it can.
  claim @motion == if @can_start(old @motion) { old @motion } else { :stopped }

  // A tape with no weak splices plays for just as many steps as it's given, or to its end.
  claim if old @is_sounding() and is_sound(old @tape) {
    @reels.take_up == min(old @reels.take_up + steps, @tape.length)
      and @reels.side == old @reels.side
  }

  // The log gains just the tape that has played, with the settings that it played at.
  claim every setup: Setup {
    every spot: Size {
      was_recorded(@passes, setup, spot)
        == (was_recorded(old @passes, setup, spot)
          or (old @motion == :recording
            and setup == old @setup()
            and between(old @reels.place(), @reels.place()).has(spot)))
    }
  }

  // Winding is never logged, and playing starts a new pass unless it carries straight on.
  claim if old @is_sounding() and @reels.place() != old @reels.place() {
    is_logged(old @passes, @passes, Pass {
      setup: @setup(),
      span: between(old @reels.place(), @reels.place()),
      is_recording: old @motion == :recording,
    })
  } else {
    @passes == old @passes
  }

  // A tape whose weak splices have all been repaired comes to no harm.
  claim if is_sound(old @tape) { @tape == old @tape }

  // No pass has played the tape that a snap tears, so it can't spoil even part of a take.
  claim every spot: Size {
    if @tape.is_torn(spot) and not old @tape.is_torn(spot) {
      every pass in @passes { not pass.span.has(spot) }
    }
  }

  (side, length, start) = (@reels.side, @reels.length, @reels.place())
  destination = @destination(@motion)
  counter = destination.clamp(@reels.take_up - steps, @reels.take_up + steps)
  goal = side.position(counter, length)
  end = @tape.reach(goal)

  @reels.wind_to(side.position(end, length))
  if @is_sounding() and end != start {
    setup = Setup { side, speed: @speed, switches: @switches }
    log(edit @passes, Pass {
      setup,
      span: between(start, end),
      is_recording: @motion == :recording,
    })
  }

  if end != goal {
    @tape.snap(end)
    @threading = Threading()
  }

  if end != goal or counter == destination { @motion = :stopped }
}

// Where the head would be after this many steps, if no splice gave way.
spec fn place_after(deck: Deck, steps: Size) -> Int {
  reels = deck.reels
  wound = match deck.motion {
    :stopped => 0
    :playing | :recording => min(steps, reels.supply)
    :winding(counter) if counter < reels.take_up => -min(steps, reels.take_up - counter)
    :winding(counter) => min(min(steps, reels.supply), counter - reels.take_up)
  }

  if reels.side == :a { reels.take_up + wound } else { reels.supply - wound }
}

// `after` is `before` with this stretch of playing added, and with no earlier pass changed.
spec fn is_logged(before: [Pass], after: [Pass], played: Pass) -> Bool {
  last = before.last() else return after == [played]
  is_alike = last.setup == played.setup and last.is_recording == played.is_recording
  earlier = before[..before.size - 1]
  if is_alike and played.setup.side == :a and last.span.to == played.span.from {
    after == earlier + [Pass { ..last, span: Span { from: last.span.from, to: played.span.to } }]
  } else if is_alike and played.setup.side == :b and last.span.from == played.span.to {
    after == earlier + [Pass { ..last, span: Span { from: played.span.from, to: last.span.to } }]
  } else {
    after == before + [played]
  }
}

fn between(one: Size, other: Size) -> Span {
  claim every spot: Size {
    result.has(spot) == (one <= spot < other or other <= spot < one)
  }

  Span { from: min(one, other), to: max(one, other) }
}

spec fn is_sound(tape: Tape) -> Bool {
  every splice in tape.splices { not splice.joint.is_weak }
}

spec fn was_recorded(passes: [Pass], setup: Setup, spot: Int) -> Bool {
  any pass in passes {
    pass.is_recording and pass.setup == setup and pass.span.has(spot)
  }
}

// Adds a pass to the list, or lengthens the last one if this carries straight on from it.
fn log(edit passes: List<Pass>, pass: Pass) {
  if passes.last() is some(last) and last.leads_into(pass) {
    from = min(last.span.from, pass.span.from)
    to = max(last.span.to, pass.span.to)
    passes[passes.size - 1].span = Span { from, to }
  } else {
    passes.push(pass)
  }
}
