// Reads a tab's storage, and writes it as another tab would. A write that isn't heard is what a
// frozen tab misses. The keys aren't taken from the page's code, so a change to one fails a test.
import json
import test_tabs { BrowserTab }
import ../rules/shelf { Carton }
import ../rules/transfer { Transfer }

fn box_key(carton: Carton) -> Text { "transfer/{carton.name}" }

fn passed_key(carton: Carton) -> Text { "passed-solo/{carton.name}" }

const stamps_key = "stamps"

pub fn save_of(tab: BrowserTab, carton: Carton) -> Text? { tab.stored(:local, box_key(carton)) }

// Every box's save and marks.
pub fn all_saved(tab: BrowserTab) -> List<Text?> {
  keys = Carton.all.flat_map(carton => [box_key(carton), passed_key(carton)])
  (keys + [stamps_key]).map(key => tab.stored(:local, key))
}

pub fn store_save(tab: BrowserTab, carton: Carton, text: Str?, is_heard: Bool = true) {
  tab.store(:local, box_key(carton), text, is_heard: is_heard)
}

pub fn store_transfer(
  tab: BrowserTab,
  transfer: Transfer,
  work_count: u32 = 0,
  is_heard: Bool = true,
) {
  text = json.encode(transfer.saved(work_count: work_count))
  store_save(tab, transfer.find.carton, text, is_heard: is_heard)
}

pub fn store_stamps(tab: BrowserTab, text: Str, is_heard: Bool = true) {
  tab.store(:local, stamps_key, text, is_heard: is_heard)
}

pub fn store_passed(tab: BrowserTab, carton: Carton, text: Str = "true", is_heard: Bool = true) {
  tab.store(:local, passed_key(carton), text, is_heard: is_heard)
}
