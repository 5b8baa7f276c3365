// Whether the learner is at the shelf or has a box open, and going from one to the other.
import ./autosave
import ./boxes
import ./rules/shelf { Carton }
import ./session

pub var is_at_shelf = true

tested claim session.deck.motion == :stopped or not @is_at_shelf

// The shelf's counts and stamps have to be true even in a tab that was frozen, and heard of no
// change. An imported file's tasks run first, so a tape that was left running is kept before this.
task catch_up_at_shelf {
  run while @is_at_shelf

  loop {
    autosave.catch_up()
    await Window.wait_for(["visibilitychange"])
  }
}

pub fn go_to_shelf() {
  session.stop()
  boxes.end_notices(session.find.carton)
  @is_at_shelf = true
}

pub fn choose(carton: Carton) {
  autosave.catch_up()

  // The bench isn't saved, so it's left alone for someone who only glanced at the shelf.
  chosen = boxes.transfer_in(carton)
  if chosen != autosave.current { autosave.load(chosen, chosen.stage) }
  is_finished = autosave.current.earned_stamp() is not none
  if is_finished { session.go_to(:map) }

  // A save would stop this tape in any other tab, so it's only for a stamp or a newly drawn reel.
  if is_finished or boxes.is_empty(carton) { autosave.keep() }
  @is_at_shelf = false
}
