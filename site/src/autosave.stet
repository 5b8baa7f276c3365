// Keeps the transfer on the machine in step with its box: it saves each change, and takes up
// another tab's.
import storage
import ./boxes
import ./inspection
import ./marks
import ./questions
import ./rules/transfer { Stage, Transfer }
import ./session

// A reload may lose a second of running at most, and this leaves room for a timer that's late.
const time_between_saves = 500ms

pub live current = Transfer {
  find: session.find,
  deck: session.deck,
  inspected: inspection.inspected,
  stage: session.stage,
  solo: session.solo,
}

// The transfer as it was at the last `load` or `put_in_box`. Any difference is a change to save.
var last_kept = @current

// Puts a transfer on the machine, at this stage. That isn't a change, so it saves nothing.
pub fn load(next: Transfer, stage: Stage) {
  session.load(next)
  session.go_to(stage)
  inspection.load(next.inspected)
  @last_kept = @current
}

// The transfer and the marks that it has earned then wait to be saved.
fn put_in_box() {
  if @current.earned_stamp() is some(grade) { marks.add_stamp(session.find.carton, grade) }
  if session.verdict?.is_passed == true { marks.add_passed(session.find.carton) }
  boxes.put(@current)
  @last_kept = @current
}

live other_tabs = storage.watch(boxes.key_prefix, on.outside_change: catch_up())

// Takes in other tabs' stamps and work, which may replace the transfer on the machine.
pub fn catch_up() {
  marks.read_stamps_again()
  carton = session.find.carton
  if not boxes.read_again().has(carton) { return }
  questions.withdraw()
  load(boxes.transfer_in(carton), session.stage)
}

// Saves the transfer on the machine, and all else that's waiting. The steps must stay in order.
pub fn keep() {
  // Catching up may replace the transfer, so its work and its marks are noted first.
  put_in_box()

  // A box isn't saved over a change that this tab hasn't read, and a frozen tab hears of none.
  catch_up()

  boxes.save()
  marks.save()
}

live at_rest = if session.deck.motion == :stopped { some(@current) } else { none }

task keep_each_change {
  restart on @at_rest

  if @current != @last_kept { keep() }
}

task keep_while_running {
  run while @at_rest is none

  loop {
    await sleep(time_between_saves)
    keep()
  }
}
