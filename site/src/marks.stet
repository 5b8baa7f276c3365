// A box's marks are its stamp and "Passed solo". They outlast the transfer that earned them, and
// one that the browser won't save waits here until there's room.
import json
import storage
import ./rules/report { Grade }
import ./rules/shelf { Carton }
import ./rules/stamps { Stamp, award, grade_above, grade_on }

// The stamps share one key. "Passed solo" has a key for each box, which is only ever set.
const stamps_key = "stamps"
const passed_prefix = "passed-solo/"

data Marks { stamps: List<Stamp> = [], passed: List<Carton> = [] }

// This is only for reading. Once a slot's own save has failed, it stops following other tabs, and
// can't save again if one of them does.
live saved_stamps = storage.slot(stamps_key, List<Stamp>())

var saved_passed = read_passed()
live other_tabs = storage.watch(passed_prefix, on.outside_change: @saved_passed = read_passed())

var waiting = Marks {}

live shown = Marks {
  stamps: @saved_stamps.value + @waiting.stamps,
  passed: @saved_passed + @waiting.passed,
}

pub live has_unsaved = @waiting != Marks {}

pub fn best_grade(carton: Carton) -> Grade? { grade_on(@shown.stamps, carton) }

// The box's stamp, if it's better than this grade.
pub fn best_above(carton: Carton, grade: Grade) -> Grade? {
  grade_above(@shown.stamps, carton, grade)
}

pub fn is_passed(carton: Carton) -> Bool { @shown.passed.has(carton) }

pub fn add_stamp(carton: Carton, grade: Grade) { award(edit @waiting.stamps, carton, grade) }

pub fn add_passed(carton: Carton) {
  if not is_passed(carton) { @waiting.passed.push(carton) }
}

// This is for a tab that was frozen, and heard of no change.
pub fn read_stamps_again() { @saved_stamps.read_again() }

// Each kind of mark is added to whatever other tabs have saved, and goes on waiting if it's
// refused.
pub fn save() {
  if not @waiting.stamps.is_empty() { save_stamps() }
  if not @waiting.passed.is_empty() { save_passed() }
}

fn save_stamps() {
  @saved_stamps.read_again()
  var all = copy @saved_stamps.value
  for stamp in @waiting.stamps { award(edit all, stamp.carton, stamp.grade) }
  if not Storage.set(:local, stamps_key, json.encode(all)) { return }
  @saved_stamps.read_again()
  @waiting.stamps.clear()
}

fn save_passed() {
  @waiting.passed =
    @waiting.passed.filter(carton => not Storage.set(:local, passed_key(carton), "true"))
  @saved_passed = read_passed()
}

fn read_passed() -> List<Carton> {
  Carton.all.filter(carton => Storage.get(:local, passed_key(carton)) == "true")
}

fn passed_key(carton: Carton) -> Text { "{passed_prefix}{carton.name}" }
