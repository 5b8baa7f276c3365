// The inspection bench, where the reel is wound by hand.
import ./rules/reels { Reels }
import ./session

// A splice is under the magnifier when it's within this many steps of the middle.
const splice_reach = 14

// The bench has a winding of its own, since the tape goes back on the machine just as it came off.
pub var bench = Reels(session.find.tape.length)
pub var inspected_to: Size = 0

pub live splice_in_view =
  session.deck.tape.splices.find_where(splice => (splice.at - @bench.place()).abs() <= splice_reach)

fn turn_winder(place: Int) {
  @bench.wind_to(place)
  @inspected_to = max(@inspected_to, @bench.place())
}

pub fn wind_by_hand(place: Int) {
  glide_to.stop()
  turn_winder(place)
}

pub action glide_to(place: Size) {
  restart if running

  while @bench.place() != place {
    await sleep(16ms)
    distance = place - @bench.place()
    turn_winder(@bench.place() + distance / 8 + distance.clamp(-1, 1))
  }
}

// The next splice along from the one in view, or else the end of the tape.
pub fn next_stop() -> Size {
  ahead = session.deck.tape.splices.filter(splice => splice.at > @bench.place() + splice_reach)
  ahead.map(splice => splice.at).min() else @bench.length
}
