// The shelf: which box is open, and the best grade that each has been given.
import storage
import widgets/dialog
import ./inspection
import ./rules/report { Grade }
import ./rules/shelf { Carton, Find }
import ./rules/stamps { Stamp, award, grade_above, grade_on }
import ./session

live stamps = storage.slot("stamps", List<Stamp>())

pub var is_at_shelf = true

tested claim session.deck.motion == :stopped or not @is_at_shelf

// The box whose reel is on the machine.
var open_carton: Carton? = none

pub fn best_grade(carton: Carton) -> Grade? { grade_on(@stamps.value, carton) }

// The open box's stamp, if its transfer now has a lower grade.
pub live best_so_far = grade_above(@stamps.value, session.find.carton, session.grade)

// A grade can be reached and lost again while the tape runs, so only a stopped tape earns one.
task stamp_finished_reel {
  run while session.deck.motion == :stopped and session.grade != :unfinished

  (carton, grade) = (session.find.carton, session.grade)
  @stamps.change(saved => award(edit saved, carton, grade))
}

pub fn go_to_shelf() {
  session.stop()
  @is_at_shelf = true
}

pub fn is_under_way(carton: Carton) -> Bool {
  @open_carton == carton and session.grade == :unfinished
}

pub fn choose(carton: Carton) {
  if is_under_way(carton) {
    @is_at_shelf = false
  } else {
    begin(carton.open(Random.below(1_000_000_000)))
  }
}

// This keeps the same reel, even if it came from the unmarked box.
pub fn start_over() { begin(session.find) }

action begin(find: Find) {
  skip if running

  session.stop()
  if session.has_unfinished_work() {
    is_sure = await dialog.confirm(
      "Give up this transfer?",
      detail: "Your repairs and passes on “{session.find.carton.title}” will be forgotten.",
      accept: "Give it up",
      decline: "Keep it",
      is_destructive: true,
    )

    if not is_sure { return }
  }

  session.load(find)
  inspection.start_over()
  @open_carton = find.carton
  @is_at_shelf = false
}
