// The shelf: which box is open, and the best grade that each has been given.
import storage
import widgets/dialog
import ./boxes
import ./inspection
import ./rules/report { Grade }
import ./rules/shelf { Carton }
import ./rules/stamps { Stamp, award, grade_above, grade_on }
import ./rules/transfer { Transfer }
import ./session

// A reload may lose a second of running at most, and this leaves room for a timer that's late.
const time_between_saves = 500ms

live stamps = storage.slot("stamps", List<Stamp>())

pub var is_at_shelf = true

tested claim session.deck.motion == :stopped or not @is_at_shelf

live current = Transfer {
  find: session.find,
  deck: session.deck,
  inspected: inspection.inspected,
  stage: session.stage,
}

// The transfer on the machine, as it was when it last came from its box or was saved there.
var last_kept = @current

pub fn best_grade(carton: Carton) -> Grade? { grade_on(@stamps.value, carton) }

// The open box's stamp, if its transfer now has a lower grade.
pub live best_so_far = grade_above(@stamps.value, session.find.carton, session.grade)

fn load(next: Transfer) {
  session.load(next)
  inspection.load(next.inspected)
  @last_kept = @current
}

fn keep() {
  boxes.save(@current)
  @last_kept = @current

  // A grade can be reached and lost again while the tape runs, so only a stopped tape earns one.
  (carton, grade) = (session.find.carton, session.grade)
  if session.deck.motion == :stopped and grade != :unfinished {
    @stamps.change(saved => award(edit saved, carton, grade))
  }
}

task keep_each_change {
  run while session.deck.motion == :stopped
  restart on @current

  if @current != @last_kept { keep() }
}

task keep_while_running {
  run while session.deck.motion != :stopped

  loop {
    keep()
    await sleep(time_between_saves)
  }
}

pub fn go_to_shelf() {
  session.stop()
  @is_at_shelf = true
}

pub fn choose(carton: Carton) {
  // The bench isn't saved, so it's left alone for someone who only glanced at the shelf.
  chosen = boxes.transfer_in(carton)
  if chosen != @current { load(chosen) }
  if session.grade != :unfinished { session.go_to(:map) }
  keep()
  @is_at_shelf = false
}

// This keeps the same reel, even if it came from the unmarked box.
pub fn start_over() { begin(Transfer(session.find)) }

pub fn draw_another_reel() { begin(boxes.new_transfer(session.find.carton)) }

pub fn has_work() -> Bool { @current.has_work() }

action begin(fresh: Transfer) {
  skip if running

  session.stop()
  if has_work() {
    is_sure = await dialog.confirm(
      "Give up this transfer?",
      detail: "Your repairs and passes on “{session.find.carton.title}” will be forgotten.",
      accept: "Give it up",
      decline: "Keep it",
      is_destructive: true,
    )

    if not is_sure { return }
  }

  load(fresh)
  keep()
}
