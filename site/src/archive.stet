// The shelf: which box is open, and when its transfer is saved.
import storage
import widgets/dialog
import ./boxes
import ./inspection
import ./marks
import ./rules/shelf { Carton }
import ./rules/transfer { Transfer }
import ./session

// A reload may lose a second of running at most, and this leaves room for a timer that's late.
const time_between_saves = 500ms

pub var is_at_shelf = true

tested claim session.deck.motion == :stopped or not @is_at_shelf

live current = Transfer {
  find: session.find,
  deck: session.deck,
  inspected: inspection.inspected,
  stage: session.stage,
  solo: session.solo,
}

// The transfer on the machine, as it was when it last came from its box or was saved there.
var last_kept = @current

fn load(next: Transfer) {
  session.load(next)
  inspection.load(next.inspected)
  @last_kept = @current
}

live other_tabs = storage.watch(boxes.key_prefix, on.outside_change: catch_up())

// Takes in other tabs' stamps and work, which may replace the transfer on the machine.
fn catch_up() {
  marks.read_stamps_again()
  (carton, stage) = (session.find.carton, session.stage)
  if not boxes.read_again().has(carton) { return }

  // A question that's still up was about the older transfer, so its yes mustn't count for this one.
  begin.stop()
  hand_in.stop()
  load(boxes.transfer_in(carton))
  session.go_to(stage)
  @last_kept = @current
}

fn keep() {
  // What this transfer has earned stands, even if another tab's is about to replace it.
  if @current.earned_stamp() is some(grade) { marks.add_stamp(session.find.carton, grade) }

  if session.verdict?.is_passed == true { marks.add_passed(session.find.carton) }
  boxes.put(@current)
  @last_kept = @current

  // A tab that was frozen may not have heard of a change.
  catch_up()
  boxes.save()
  marks.save()
}

live at_rest = if session.deck.motion == :stopped { some(@current) } else { none }

task keep_each_change {
  restart on @at_rest

  if @current != @last_kept { keep() }
}

task keep_while_running {
  run while @at_rest is none

  loop {
    await sleep(time_between_saves)
    keep()
  }
}

// The shelf's counts and stamps have to be true even in a tab that was frozen, and heard of no
// change.
task catch_up_at_shelf {
  run while @is_at_shelf

  loop {
    catch_up()
    await Window.wait_for(["visibilitychange"])
  }
}

pub fn go_to_shelf() {
  session.stop()
  boxes.end_notices(session.find.carton)
  @is_at_shelf = true
}

pub fn choose(carton: Carton) {
  catch_up()

  // The bench isn't saved, so it's left alone for someone who only glanced at the shelf.
  chosen = boxes.transfer_in(carton)
  if chosen != @current { load(chosen) }
  is_finished = @current.earned_stamp() is not none
  if is_finished { session.go_to(:map) }

  // A save would stop this tape in any other tab, so it's only for a stamp or a newly drawn reel.
  if is_finished or boxes.is_empty(carton) { keep() }
  @is_at_shelf = false
}

// This keeps the same reel, even if it came from the unmarked box.
pub fn start_over() { begin(Transfer(session.find)) }

pub fn draw_another_reel() { begin(boxes.new_transfer(session.find.carton)) }

pub fn go_solo() {
  begin(Transfer.new_solo(boxes.new_transfer(session.find.carton).find))
}

pub fn has_work() -> Bool { @current.has_work() }

action begin(fresh: Transfer) {
  skip if running

  session.stop()
  if has_work() {
    work = if session.solo is none { "repairs and passes" } else { "repairs, passes and label" }
    is_sure = await dialog.confirm(
      "Give up this transfer?",
      detail: "Your {work} on “{session.find.carton.title}” will be forgotten.",
      accept: "Give it up",
      decline: "Keep it",
      is_destructive: true,
    )

    if not is_sure { return }
  }

  load(fresh)
  keep()
}

pub action hand_in() {
  skip if running

  is_sure = await dialog.confirm(
    "Hand in this solo?",
    detail: "Your passes and your label will be judged as they stand, and the verdict is final.",
    accept: "Hand it in",
    decline: "Not yet",
  )

  if not is_sure { return }
  session.hand_in()
  keep()
  Window.focus("verdict")
}
