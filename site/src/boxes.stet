// The transfer that's in each box, which the browser keeps from one visit to the next.
import json
import ./rules/shelf { Carton }
import ./rules/transfer { Transfer, read_saved }

var transfers = Map.of(Carton.all, carton => (carton, read_box(carton)))

// Each box has a key of its own, so that damage to one can't reach another.
fn key_of(carton: Carton) -> Text { "transfer/{carton.name}" }

fn read_box(carton: Carton) -> Transfer? {
  read_saved(carton, try Storage.get(:local, key_of(carton)))
}

pub fn new_transfer(carton: Carton) -> Transfer {
  Transfer(carton.open(Random.below(1_000_000_000)))
}

pub fn transfer_in(carton: Carton) -> Transfer { @transfers[carton] else new_transfer(carton) }

pub fn is_under_way(carton: Carton) -> Bool {
  @transfers[carton] is some(kept) and kept.has_work() and kept.grade() == :unfinished
}

pub fn save(take latest: Transfer) {
  carton = latest.find.carton
  _ = Storage.set(:local, key_of(carton), json.encode(latest.saved()))
  latest.deck.stop()
  @transfers[carton] = latest
}
