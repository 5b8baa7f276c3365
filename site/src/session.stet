// The reel that's being worked on.
import ./rules/captions
import ./rules/deck { Deck, Motion }
import ./rules/geometry { Track }
import ./rules/label { Line }
import ./rules/report
import ./rules/shelf { Carton, Find }
import ./rules/solo { Refusal, Solo }
import ./rules/survey { count_preserved, survey }
import ./rules/tape { Speed }
import ./rules/threading { Part }
import ./rules/transfer { Stage, Transfer }

// A slow frame moves the tape no further than this, so nobody misses a line.
const longest_frame_ms = 250.0

pub var find = Carton.net_loft.open(0)
pub var deck = Deck(@find.tape)
pub var stage = Stage.inspect
pub var solo: Solo? = none

tested claim @deck.motion == :stopped or @stage == :transfer

// While this is true, nothing may show what's preserved, or judge a take or a line.
pub live is_solo_under_way = @solo is some(solo) and solo.is_under_way()

pub live outcomes = survey(@deck.tape, @deck.passes)
pub live preserved_count = count_preserved(@outcomes)
pub live grade = report.grade(@outcomes)
pub live verdict = @solo?.verdict(@find.tape.passages)
pub live caption = captions.caption(@deck.tape, try @deck.current_pass())

pub fn load(next: Transfer) {
  @find = next.find
  @deck = next.deck
  @stage = next.stage
  @solo = next.solo
}

// The tape never runs where it can't be seen.
pub fn go_to(next: Stage) {
  if next != @stage { @deck.stop() }
  @stage = next
}

task stop_when_hidden {
  loop {
    await Window.wait_for(["visibilitychange"])
    @deck.stop()
  }
}

pub fn renew_splice(index: Size) { @deck.renew_splice(index) }

pub fn lead_tape_to(part: Part) -> Bool { @deck.lead_tape_to(part) }

pub fn set_speed(speed: Speed) { @deck.set_speed(speed) }

pub fn toggle(track: Track) { @deck.toggle(track) }

pub fn start(motion: Motion) { @deck.start(motion) }

pub fn stop() { @deck.stop() }

pub fn add_line(line: Line) -> Refusal? {
  if edit @solo is some(solo) { solo.add(line) } else { panic("only a solo has a label") }
}

pub fn remove_line(line: Line) {
  if edit @solo is some(solo) { solo.remove(line) }
}

pub fn hand_in() {
  if edit @solo is some(solo) { solo.hand_in(@deck) }
}

// The flip itself is done at once. The action lasts for as long as the picture takes to show it.
pub action flip() {
  restart if running

  if not @deck.can_flip() { return }
  @deck.flip()
  await sleep(800ms)
}

task turn_motor {
  run while @deck.motion != :stopped

  var last_frame = await Window.next_frame()
  var steps_due = 0.0
  loop {
    now = await Window.next_frame()
    steps_due += min(now - last_frame, longest_frame_ms) / 1000.0 * F64(@deck.steps_a_second())
    last_frame = now
    steps = steps_due.floor().to_int_clamped(0, @deck.tape.length)
    steps_due -= F64(steps)
    if steps > 0 { @deck.run(steps) }
  }
}
