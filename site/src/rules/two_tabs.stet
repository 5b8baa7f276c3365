// The rule for a box that two tabs both use: whose transfer wins, and who is told. After it comes
// how a tab tells new work from a mere change, in its own transfer and in another tab's save.
import json
import ./shelf { Carton }
import ./solo { Solo }
import ./survey { Pass }
import ./tape { Splice }
import ./transfer { Saved, Transfer }

// New work is a repair, a snap, a pass, a change to the label, a hand-in or giving up earlier work,
// even if it's undone later. Anything else, such as going to another stage, is a mere change.
pub type Change = nothing | mere_change | new_work

pub type Ruling = keep_ours | take_theirs | take_theirs_and_tell

// `ours` is what this tab hasn't saved, and `theirs` is what another tab has saved meanwhile.
pub table ruling(ours: Change, theirs: Change) -> Ruling {
  :new_work | :new_work => :take_theirs_and_tell
  :new_work | _         => :keep_ours
  _         | _         => :take_theirs
}

// This tab's work never goes without a word, and another tab's is never saved over.
claim every theirs: Change { ruling(:new_work, theirs) != :take_theirs }
claim every ours: Change { ruling(ours, :new_work) != :keep_ours }

// The parts of a transfer that only new work can change.
data Snapshot { splices: List<Splice>, passes: List<Pass>, solo: Solo? }

// An empty box and an untouched transfer both have none, so drawing another reel isn't new work.
fn snapshot(transfer: read Transfer?) -> Snapshot? {
  found = try transfer
  if not found.has_work() { return none }
  Snapshot { splices: found.deck.tape.splices, passes: found.deck.passes, solo: found.solo }
}

// What this tab hasn't saved, once its transfer has gone from `before` to `after`.
pub fn Change.followed_by(self, before: Transfer?, after: Transfer) -> Change {
  if self == :new_work or snapshot(before) != snapshot(after) { :new_work } else { :mere_change }
}

// What storage held for a box, when this tab read it or wrote it.
pub type Save {
  pub readonly text: Text? = none,
  has_transfer: Bool = false,
  snapshot: Snapshot? = none,
  // These two are as in `Saved`.
  revision: u32 = 0,
  work_count: u32 = 0,
}

// There's no transfer if the text is missing, can't be read, or tells of something that couldn't
// happen to this box.
pub fn read_save(carton: Carton, take text: Text?) -> (Save, Transfer?) {
  written = text else return (Save {}, none)
  saved = json.try_decode<Saved>(written) else return (Save { text }, none)
  transfer = saved.restore(carton.open(saved.seed))
  save = Save {
    text,
    has_transfer: transfer is not none,
    snapshot: snapshot(transfer),
    revision: saved.revision,
    work_count: saved.work_count,
  }

  (save, transfer)
}

// The save that's to replace this one, and the text to write for it.
pub fn Save.next(self, transfer: Transfer, change: Change) -> (Save, Text) {
  revision = @revision +% 1
  work_count = @work_count +% (if change == :new_work { 1 } else { 0 })
  text = json.encode(transfer.saved(revision: revision, work_count: work_count))
  (Save { text, has_transfer: true, snapshot: snapshot(transfer), revision, work_count }, text)
}

// What another tab did to leave this save in place of the earlier one. The count shows even work
// that was undone, and the snapshot shows that of an older version of the page, which has no count.
pub fn Save.change_since(self, earlier: Save) -> Change {
  differs = @work_count != earlier.work_count or @snapshot != earlier.snapshot
  if @has_transfer and differs { :new_work } else { :mere_change }
}
