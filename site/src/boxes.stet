// The transfer that's in each box, which the browser keeps from one visit to the next.
import json
import ./rules/counts { Count, count_of }
import ./rules/shelf { Carton }
import ./rules/transfer { Saved, Transfer, read_saved }

pub const key_prefix = "transfer/"

data Contents {
  // What storage held when this tab last read it or wrote it.
  text: Text? = none,
  revision: u32 = 0,
  transfer: Transfer? = none,
  is_unsaved: Bool = false,
  was_damaged: Bool = false,
}

var contents = Map.of(Carton.all, carton => (carton, read_box(carton)))

pub live has_unsaved_work = @contents.any((_, box) => box.is_unsaved)

// Each box has a key of its own, so that damage to one can't reach another.
fn key_of(carton: Carton) -> Text { "{key_prefix}{carton.name}" }

fn read_box(carton: Carton) -> Contents {
  text = Storage.get(:local, key_of(carton)) else return Contents {}
  revision = json.try_decode<Saved>(text)?.revision else 0
  transfer = read_saved(carton, text)
  Contents { text, revision, transfer, was_damaged: transfer is none }
}

// Returns the boxes that another tab has changed.
pub fn read_again() -> List<Carton> {
  changed =
    Carton.all.filter(carton => Storage.get(:local, key_of(carton)) != @contents[carton].text)
  for carton in changed { @contents[carton] = read_box(carton) }

  changed
}

pub fn new_transfer(carton: Carton) -> Transfer {
  Transfer(carton.open(Random.below(1_000_000_000)))
}

pub fn transfer_in(carton: Carton) -> Transfer {
  @contents[carton].transfer else new_transfer(carton)
}

pub fn is_empty(carton: Carton) -> Bool { @contents[carton].transfer is none }

pub fn is_solo_under_way(carton: Carton) -> Bool {
  @contents[carton].transfer is some(kept) and kept.is_solo_under_way()
}

pub fn is_under_way(carton: Carton) -> Bool {
  @contents[carton].transfer is some(kept) and kept.has_work() and kept.grade() == :unfinished
}

pub fn count_in(carton: Carton) -> Count? { count_of(try @contents[carton].transfer) }

pub fn was_damaged(carton: Carton) -> Bool { @contents[carton].was_damaged }

pub fn forget_damage(carton: Carton) { @contents[carton].was_damaged = false }

pub fn save(take latest: Transfer) {
  latest.deck.stop()
  carton = latest.find.carton
  @contents[carton].transfer = latest
  @contents[carton].is_unsaved = true

  // Any box that the browser refused earlier gets another try.
  for waiting in Carton.all {
    if @contents[waiting].is_unsaved { write_box(waiting) }
  }
}

fn write_box(carton: Carton) {
  edit box = @contents[carton]
  kept = box.transfer else return
  revision = box.revision +% 1
  text = json.encode(kept.saved(revision: revision))
  if Storage.set_if_unchanged(:local, key_of(carton), box.text, text) {
    box.text = text
    box.revision = revision
    box.is_unsaved = false
  }
}
