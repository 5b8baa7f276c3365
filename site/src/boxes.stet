// The transfer that's in each box, which the browser keeps from one visit to the next.
import json
import storage
import ./rules/counts { Count, count_of }
import ./rules/shelf { Carton }
import ./rules/transfer { Saved, Transfer, Work, read_saved }

pub const key_prefix = "transfer/"

// What storage held when this tab last read it or wrote it.
data Stored { text: Text? = none, revision: u32 = 0, work_count: u32 = 0, work: Work? = none }

// What a box's transfer has that storage hasn't.
type Unsaved = nothing | mere_change | work

data Contents {
  stored: Stored = Stored {},
  transfer: Transfer? = none,
  unsaved: Unsaved = :nothing,
  was_damaged: Bool = false,
}

var contents = Map.of(Carton.all, carton => (carton, read_box(carton)))

// The boxes in which another tab's work has replaced this tab's. It outlasts a reload of this tab.
live losses = storage.slot("lost-work", List<Carton>(), area: :session, shows_notice: false)

pub live has_unsaved = @contents.any((_, box) => box.unsaved != :nothing)

// Each box has a key of its own, so that damage to one can't reach another.
fn key_of(carton: Carton) -> Text { "{key_prefix}{carton.name}" }

fn read_box(carton: Carton) -> Contents {
  text = Storage.get(:local, key_of(carton)) else return Contents {}
  (saved, transfer) = (json.try_decode<Saved>(text), read_saved(carton, text))
  stored = Stored {
    text,
    revision: saved?.revision else 0,
    work_count: saved?.work_count else 0,
    work: transfer?.work(),
  }

  Contents { stored, transfer, was_damaged: transfer is none }
}

// A tab that has an older version of the page doesn't count its work, so the work is compared too.
fn Contents.has_work_since(self, earlier: Stored) -> Bool {
  @transfer is not none
    and (@stored.work_count != earlier.work_count or @stored.work != earlier.work)
}

// Takes in what other tabs have saved, and returns the boxes whose transfers that has replaced.
pub fn read_again() -> List<Carton> {
  var replaced = List<Carton>()
  for carton in Carton.all {
    if Storage.get(:local, key_of(carton)) == @contents[carton].stored.text { continue }
    found = read_box(carton)
    if @contents[carton].unsaved == :work {
      if not found.has_work_since(@contents[carton].stored) {
        @contents[carton].stored = found.stored
        continue
      }

      if not has_lost_work(carton) { @losses.set(@losses.value + [carton]) }
    }

    @contents[carton] = found
    replaced.push(carton)
  }

  replaced
}

pub fn new_transfer(carton: Carton) -> Transfer {
  Transfer(carton.open(Random.below(1_000_000_000)))
}

pub fn transfer_in(carton: Carton) -> Transfer {
  @contents[carton].transfer else new_transfer(carton)
}

pub fn is_empty(carton: Carton) -> Bool { @contents[carton].transfer is none }

pub fn is_solo_under_way(carton: Carton) -> Bool {
  @contents[carton].transfer is some(kept) and kept.is_solo_under_way()
}

pub fn is_under_way(carton: Carton) -> Bool {
  @contents[carton].transfer is some(kept) and kept.has_work() and kept.grade() == :unfinished
}

pub fn count_in(carton: Carton) -> Count? { count_of(try @contents[carton].transfer) }

pub fn was_damaged(carton: Carton) -> Bool { @contents[carton].was_damaged }

pub fn has_lost_work(carton: Carton) -> Bool { @losses.value.has(carton) }

pub fn end_notices(carton: Carton) {
  @contents[carton].was_damaged = false
  if has_lost_work(carton) { @losses.set(@losses.value.filter(other => other != carton)) }
}

// Puts a transfer in its box, where it waits to be saved.
pub fn put(take latest: Transfer) {
  latest.deck.stop()
  edit box = @contents[latest.find.carton]
  is_work = box.unsaved == :work or latest.work() != box.transfer?.work()
  box.unsaved = if is_work { :work } else { :mere_change }
  box.transfer = latest
}

// Any box that the browser refused earlier gets another try.
pub fn save() {
  for carton in Carton.all {
    if @contents[carton].unsaved != :nothing { write_box(carton) }
  }
}

fn write_box(carton: Carton) {
  edit box = @contents[carton]
  kept = box.transfer else return
  revision = box.stored.revision +% 1
  work_count = box.stored.work_count +% (if box.unsaved == :work { 1 } else { 0 })
  text = json.encode(kept.saved(revision: revision, work_count: work_count))
  if Storage.set_if_unchanged(:local, key_of(carton), box.stored.text, text) {
    box.stored = Stored { text, revision, work_count, work: kept.work() }
    box.unsaved = :nothing
  }
}
