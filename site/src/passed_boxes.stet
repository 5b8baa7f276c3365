// The boxes that have ever been passed solo.
import storage
import ./rules/shelf { Carton }

// Each box has a key of its own, which is only ever set, so no tab can save over another's mark.
const key_prefix = "passed-solo/"

var saved = read_all()

// A mark waits here for as long as the browser won't save it.
var unsaved = List<Carton>()

pub live has_unsaved = not @unsaved.is_empty()

live other_tabs = storage.watch(key_prefix, on.outside_change: @saved = read_all())

fn key_of(carton: Carton) -> Text { "{key_prefix}{carton.name}" }

fn read_all() -> List<Carton> {
  Carton.all.filter(carton => Storage.get(:local, key_of(carton)) == "true")
}

pub fn has(carton: Carton) -> Bool { @saved.has(carton) or @unsaved.has(carton) }

pub fn add(carton: Carton) {
  if not has(carton) { @unsaved.push(carton) }
}

pub fn save() {
  if not @has_unsaved { return }
  @unsaved = @unsaved.filter(carton => not Storage.set(:local, key_of(carton), "true"))
  @saved = read_all()
}
