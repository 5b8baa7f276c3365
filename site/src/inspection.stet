// The inspection bench, where the reel is wound by hand.
import ./rules/reels { Reels }
import ./rules/repair { Method, RepairStep }
import ./rules/transfer { Inspected }
import ./session

// A splice is under the magnifier when it's within this many steps of the middle.
const splice_reach = 14

// A splice whose card is up for less than this has only flashed by.
const time_to_look = 500ms

// The bench has a winding of its own, since the tape goes back on the machine just as it came off.
pub var bench = Reels(session.find.tape.length)
pub var inspected_to: Size = 0

// The slider can jump past a splice, so how far the tape has been wound doesn't say what was seen.
var seen_splices = Set<Size>()

// These two are about the splice that's in view, so winding clears them.
pub var repair_step: RepairStep? = none
pub var objection: Text? = none

pub live splice_in_view =
  session.deck.tape.splices.find_where(splice => (splice.at - @bench.place()).abs() <= splice_reach)

pub live inspected = Inspected { to: @inspected_to, splices: @seen_splices }
pub live has_unseen_splices = @seen_splices.size < session.deck.tape.splices.size

// A splice is seen once its card has been up for long enough without a break, or once its repair
// has been begun. The card has one of these for as long as it's up.
pub helper time_card(index: Size) {
  var is_tab_visible = Window.is_visible()

  task note_that_it_was_seen {
    run while @is_tab_visible
    restart on index

    await sleep(time_to_look)
    @seen_splices.add(index)
  }

  task follow_tab {
    loop {
      await Window.wait_for(["visibilitychange"])
      @is_tab_visible = Window.is_visible()
    }
  }
}

fn turn_winder(place: Int) {
  @bench.wind_to(place)
  @inspected_to = max(@inspected_to, @bench.place())
  @repair_step = none
  @objection = none
}

pub fn wind_by_hand(place: Int) {
  glide_to.stop()
  turn_winder(place)
}

pub fn load(inspected: Inspected) {
  @bench = Reels(session.find.tape.length)
  @inspected_to = inspected.to
  @seen_splices = inspected.splices
  wind_by_hand(0)
}

pub action glide_to(place: Size) {
  restart if running

  while @bench.place() != place {
    await sleep(16ms)
    distance = place - @bench.place()
    turn_winder(@bench.place() + distance / 8 + distance.clamp(-1, 1))
  }
}

// The next splice along from the one in view, or else the end of the tape.
pub fn next_stop() -> Size {
  ahead = session.deck.tape.splices.filter(splice => splice.at > @bench.place() + splice_reach)
  ahead.map(splice => splice.at).min() else @bench.length
}

pub fn show_snapped_splice() {
  wind_by_hand(session.deck.reels.place())
  session.go_to(:inspect)
}

pub fn begin_repair() {
  index = @splice_in_view else return
  splice = session.deck.tape.splices[index]
  @seen_splices.add(index)
  wind_by_hand(splice.at)
  if splice.joint.is_weak {
    @repair_step = :clean
  } else {
    @objection = "This one is holding, so leave it be. Every repair is a chance to harm the tape."
  }
}

pub fn try_method(method: Method) {
  step = @repair_step else return
  @objection = method.objection
  if method.objection is not none { return }
  if step.next() is none and @splice_in_view is some(index) { session.renew_splice(index) }
  @repair_step = step.next()
}
