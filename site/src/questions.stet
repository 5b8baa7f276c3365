// The two steps that can't be undone, and so ask first: giving up a transfer, and handing in a
// solo.
import widgets/dialog
import ./autosave
import ./boxes
import ./rules/transfer { Transfer }
import ./session

// This keeps the same reel, even if it came from the unmarked box.
pub fn start_over() { begin(Transfer(session.find)) }

pub fn draw_another_reel() { begin(boxes.new_transfer(session.find.carton)) }

pub fn go_solo() {
  begin(Transfer.new_solo(boxes.new_transfer(session.find.carton).find))
}

// This has a name so that the claim in app.stet can speak of it.
pub fn has_anything_to_lose() -> Bool { autosave.current.has_work() }

action begin(fresh: Transfer) {
  skip if running

  session.stop()
  if has_anything_to_lose() {
    work = if session.solo is none { "repairs and passes" } else { "repairs, passes and label" }
    is_sure = await dialog.confirm(
      "Give up this transfer?",
      detail: "Your {work} on “{session.find.carton.title}” will be forgotten.",
      accept: "Give it up",
      decline: "Keep it",
      is_destructive: true,
    )

    if not is_sure { return }
  }

  autosave.load(fresh, fresh.stage)
  autosave.keep()
}

pub action hand_in() {
  skip if running

  is_sure = await dialog.confirm(
    "Hand in this solo?",
    detail: "Your passes and your label will be judged as they stand, and the verdict is final.",
    accept: "Hand it in",
    decline: "Not yet",
  )

  if not is_sure { return }
  session.hand_in()
  autosave.keep()
  Window.focus("verdict")
}

// Once another tab has replaced the transfer, a yes that was meant for the older one mustn't count.
pub fn withdraw() {
  begin.stop()
  hand_in.stop()
}
