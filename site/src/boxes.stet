// The transfer that's in each box, which the browser keeps from one visit to the next.
import storage
import ./rules/counts { Standing, standing_of }
import ./rules/shelf { Carton }
import ./rules/transfer { Transfer }
import ./rules/two_tabs { Change, Save, read_save, ruling }

pub const key_prefix = "transfer/"

data Contents {
  transfer: Transfer?,
  last_save: Save,
  // What the transfer has that the last save hasn't.
  unsaved: Change = :nothing,
  was_damaged: Bool,
}

var contents = Map.of(Carton.all, carton => (carton, read_box(carton)))

// The boxes in which another tab's work has replaced this tab's. It outlasts a reload of this tab.
live losses = storage.slot("lost-work", List<Carton>(), area: :session, shows_notice: false)

pub live has_unsaved = @contents.any((_, box) => box.unsaved != :nothing)

// Each box has a key of its own, so that damage to one can't reach another.
fn key_of(carton: Carton) -> Text { "{key_prefix}{carton.name}" }

fn read_box(carton: Carton) -> Contents {
  (last_save, transfer) = read_save(carton, Storage.get(:local, key_of(carton)))
  Contents { transfer, last_save, was_damaged: last_save.text is not none and transfer is none }
}

// Takes in what other tabs have saved, by the rule in two_tabs.stet. Returns the boxes in which
// their transfers have replaced this tab's.
pub fn read_again() -> List<Carton> {
  var replaced = List<Carton>()
  for carton in Carton.all {
    if Storage.get(:local, key_of(carton)) == @contents[carton].last_save.text { continue }
    (ours, theirs) = (@contents[carton], read_box(carton))
    outcome = ruling(ours.unsaved, theirs.last_save.change_since(ours.last_save))
    if outcome == :take_theirs_and_tell { note_loss(carton) }
    if outcome == :keep_ours {
      // This tab has now read their save, so it may write its own in that one's place.
      @contents[carton].last_save = theirs.last_save
    } else {
      @contents[carton] = theirs
      replaced.push(carton)
    }
  }

  replaced
}

pub fn new_transfer(carton: Carton) -> Transfer {
  Transfer(carton.open(Random.below(1_000_000_000)))
}

pub fn transfer_in(carton: Carton) -> Transfer {
  @contents[carton].transfer else new_transfer(carton)
}

pub fn is_empty(carton: Carton) -> Bool { @contents[carton].transfer is none }

pub fn standing(carton: Carton) -> Standing {
  if @contents[carton].transfer is some(kept) { standing_of(kept) } else { Standing {} }
}

pub fn was_damaged(carton: Carton) -> Bool { @contents[carton].was_damaged }

pub fn has_lost_work(carton: Carton) -> Bool { @losses.value.has(carton) }

fn note_loss(carton: Carton) {
  if not has_lost_work(carton) { @losses.set(@losses.value + [carton]) }
}

pub fn end_notices(carton: Carton) {
  @contents[carton].was_damaged = false
  if has_lost_work(carton) { @losses.set(@losses.value.filter(other => other != carton)) }
}

// Puts a transfer in its box, where it waits to be saved.
pub fn put(take latest: Transfer) {
  latest.deck.stop()
  edit box = @contents[latest.find.carton]
  box.unsaved = box.unsaved.followed_by(box.transfer, latest)
  box.transfer = latest
}

// Any box that the browser refused earlier gets another try.
pub fn save() {
  for carton in Carton.all {
    if @contents[carton].unsaved != :nothing { write_box(carton) }
  }
}

fn write_box(carton: Carton) {
  edit box = @contents[carton]
  kept = box.transfer else return
  (next, text) = box.last_save.next(kept, box.unsaved)
  if Storage.set_if_unchanged(:local, key_of(carton), box.last_save.text, text) {
    box.last_save = next
    box.unsaved = :nothing
  }
}
