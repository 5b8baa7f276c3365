// What becomes of work that the browser won't save, even when another tab uses the same box.
// Stamps that have to wait are in marks.tests.
import json
import random
import test_tabs { BrowserTab, css, wait }
import ./rules/solo { Solo }
import ./rules/survey { Pass }
import ./rules/tape { Splice }
import ./rules/transfer { Saved, SavedSolo, Transfer }
import ./testing/deck_moves { transfer_after }
import ./testing/samples { line }
import ./testing/saves { save_of, store_save, store_transfer }
import ./testing/volunteer {
  add_line, at_the_machine, at_the_shelf, come_back, few_frames, hand_in, notices, open_box,
  open_page, record_both_sides, repair_at, repair_the_flood, run, solo_at_the_machine, stamps_shown,
  summary, verdict, with_side_b_unsaved, wound,
}

with test_tabs

const wont_save = "This browser won't save your work. You can carry on, but a reload or closing "
  + "the tab will lose what isn't saved."

const is_gone =
  "Another tab changed “The net loft”, so the work that this tab couldn't save " + "there is gone."

fn marks_on(tab: BrowserTab, carton: Str) -> List<Text> {
  tab.texts(css(".carton-{carton} :is(.stamp, .count)"))
}

test "if the browser won't save, the page works on and says so, and saves it all once it can" {
  set_time_limit(2m)
  tab = at_the_machine(frame_rate: few_frames)
  tab.set_storage_full(true)
  tab.click("3¾ ips")
  expect notices(tab).size == 1 and notices(tab)[0].starts_with("This browser won't save")
  for _ in 0..2 {
    run(tab, "Record", 21s)
    tab.click("Flip reel")
  }

  run(tab, "Listen", 6s)
  tab.click("Shelf")
  repair_the_flood(tab)
  expect stamps_shown(tab) == ["Archive quality", "Under way"] and notices(tab).size == 1

  tab.set_storage_full(false)
  open_box(tab, "Market day")
  expect notices(tab) == []
  tab.reload()
  expect stamps_shown(tab) == ["Archive quality", "Under way"]
}

test "a tab keeps its unsaved passes when another only looks, and saves them at its next change" {
  set_time_limit(3m)
  (second, first) = (at_the_shelf(), with_side_b_unsaved())
  is_elsewhere = each(false, true)
  if is_elsewhere { open_box(first, "The flood") }
  first.set_storage_full(false)
  open_box(second, "The net loft")
  second.click("Map")
  expect summary(second)[1] == "3 of 6"

  if is_elsewhere { first.click("Shelf") }
  finished: List<Text> = ["Archive quality", "6 of 6 preserved"]
  expect marks_on(first, "net_loft") == finished and notices(first) == [wont_save]
  open_box(first, "The net loft")
  expect notices(first) == [] and summary(second)[1] == "6 of 6"
  first.reload()
  expect marks_on(first, "net_loft") == finished
}

test "an unsaved verdict isn't undone when another tab looks at the solo" {
  set_time_limit(3m)
  (second, first) = (at_the_shelf(), solo_at_the_machine())
  record_both_sides(first)
  first.click("Label")
  add_line(first, "A / 1+2 / 3¾")
  first.set_storage_full(true)
  hand_in(first, ["B / 3+4 / 3¾"])
  given = verdict(first)
  expect given[..3] == ["Not passed", "6 of 6", "A / 1+2 / 3¾ Right"]
  expect given[3].starts_with("B / 3+4 / 3¾ Wrong") and given[4..] == ["B / 1+2 / 3¾ Missing"]

  first.set_storage_full(false)
  open_box(second, "The net loft")
  for stage in ["Inspect", "Label"] { second.click(stage) }
  expect verdict(first) == given
  first.click("Transfer")
  expect second.is_visible("Map") and verdict(second) == given
  come_back(first)
  expect verdict(first) == given
}

test "when both tabs have worked, the saved transfer wins, and the tab that lost is told" {
  set_time_limit(3m)
  (second, first) = (at_the_shelf(), with_side_b_unsaved())
  first.set_storage_full(false)
  open_box(second, "The net loft")
  run(second, "Record", 3500ms)
  expect wound(second).1 == 105 and notices(second) == []
  expect marks_on(first, "net_loft") == ["Archive quality", "Under way", "3 of 6 preserved"]
  expect notices(first) == [wont_save, is_gone]

  open_box(first, "The flood")
  expect notices(first) == []
  first.click("Shelf")
  if each(false, true) { first.reload() }
  expect notices(first) == [is_gone]
  open_box(first, "The net loft")
  expect notices(first) == [is_gone] and wound(first).1 == 105
  first.click("Shelf")
  expect notices(first) == [] and notices(second) == []
  first.reload()
  expect notices(first) == []
  expect marks_on(first, "net_loft") == ["Archive quality", "Under way", "3 of 6 preserved"]
}

table Deed | is_work: Bool {
  repair   | true
  snap     | true
  pass     | true
  relabel  | true
  hand_in  | true
  give_up  | true
  look     | false
  inspect  | false
  reset    | false
}

fn carry_out(tab: BrowserTab, deed: Deed) {
  match deed {
    :repair => {
      tab.click("Inspect")
      repair_at(tab, 319)
    }
    :inspect => {
      tab.click("Inspect")
      tab.type("Wind by hand", "130")
      tab.click("Repair this splice")
    }
    :snap => run(tab, "Wind on", 2s)
    :pass => run(tab, "Listen", 250ms)
    :relabel => for key in ["Label", "Remove A / 1 / 7½"] { tab.click(key) }
    :hand_in => hand_in(tab, [])
    :give_up => for key in ["Start over", "Give it up"] { tab.click(key) }
    :look => tab.click("Thread")
    :reset => {
      for key in ["Track 3", "1⅞ ips"] { tab.click(key) }
      run(tab, "Rewind", 1s)
      tab.click("Flip reel")
    }
  }
}

// A tab on a solo in which any deed can be done. It has a short pass, a line and a weak splice.
fn on_a_solo(browser: Str = "tab") -> BrowserTab {
  var solo = Solo()
  _ = solo.add(line(:a, [1], :fast))
  transfer = Transfer {
    ..transfer_after(:net_loft, [:thread, :record(30)]),
    solo,
    stage: :transfer,
  }

  tab = at_the_shelf(browser: browser)
  store_transfer(tab, transfer)
  open_box(tab, "The net loft")
  tab
}

data SavedWork { splices: List<Splice>, passes: List<Pass>, solo: SavedSolo? }

fn saved_work(tab: BrowserTab) -> SavedWork {
  saved = json.decode<Saved>(save_of(tab, :net_loft) else "")
  SavedWork { splices: saved.splices, passes: saved.passes, solo: saved.solo }
}

// This is a change that's no work, from wherever the tab was.
fn change_stage(tab: BrowserTab) {
  for stage in ["Inspect", "Thread"] { tab.click(stage) }
}

// The work that's saved after this deed, in a browser where nothing goes wrong.
fn work_after(deed: Deed) -> SavedWork {
  tab = on_a_solo(browser: "untroubled")
  carry_out(tab, deed)
  saved_work(tab)
}

// The first tab can't save its deed, and then the second saves one.
fn expect_fair_outcome(mine: Deed, theirs: Deed) {
  (first, second) = (on_a_solo(), on_a_solo())
  first.set_storage_full(true)
  carry_out(first, mine)
  first.set_storage_full(false)
  carry_out(second, theirs)
  expect notices(first).has(is_gone) == (mine.is_work and theirs.is_work)

  change_stage(first)
  expect saved_work(first) == work_after(if theirs.is_work { theirs } else { mine })
  expect not notices(first).has(wont_save) and not notices(second).has(is_gone)
}

test "each kind of work outlasts another tab's look, and nothing else is called lost work" {
  set_time_limit(10m)
  mine = each(Deed.all)
  expect_fair_outcome(mine, if mine.is_work { :look } else { :pass })
}

test "unsaved work gives way to each kind of work in another tab, and to nothing else" {
  set_time_limit(10m)
  theirs = each(Deed.all)
  expect_fair_outcome(if theirs == :repair { :pass } else { :repair }, theirs)
}

test "the same goes for work in a tab that was frozen, and never heard of the other's save" {
  set_time_limit(5m)
  (mine, theirs) = (each(Deed.relabel, :give_up), each(Deed.look, :repair))
  (frozen, other) = (on_a_solo(), on_a_solo(browser: "other"))
  if mine == :relabel { frozen.click("Label") }
  store_save(other, :net_loft, save_of(frozen, :net_loft))
  carry_out(other, theirs)
  store_save(frozen, :net_loft, save_of(other, :net_loft), is_heard: false)

  carry_out(frozen, mine)
  expect notices(frozen) == if theirs.is_work { [is_gone] } else { [] }
  expect saved_work(frozen) == work_after(if theirs.is_work { theirs } else { mine })
}

test "unsaved work isn't lost when its box's save is cleared away or damaged" {
  set_time_limit(2m)
  tab = on_a_solo()
  tab.set_storage_full(true)
  carry_out(tab, :repair)
  tab.set_storage_full(false)
  store_save(tab, :net_loft, each(none, some("damaged")))
  change_stage(tab)
  expect saved_work(tab) == work_after(:repair) and notices(tab) == []
}

test "work counts even from a tab whose version of the page doesn't count it" {
  set_time_limit(2m)
  tab = on_a_solo()
  tab.set_storage_full(true)
  carry_out(tab, :pass)
  older = save_of(tab, :net_loft)?.replace(`,"work_count":0`, "") else ""
  tab.set_storage_full(false)
  store_save(tab, :net_loft, older.replace("brittle", "renewed"))
  expect not older.contains("work_count") and notices(tab) == [is_gone]
}

test "a tape that's been running unsaved runs on when another tab looks, and is saved as it goes" {
  set_time_limit(2m)
  (first, second) = (on_a_solo(), on_a_solo())
  first.set_storage_full(true)
  first.click("Record")
  wait(2s)
  first.set_storage_full(false)
  for key in ["Thread", "Transfer"] { second.click(key) }
  expect first.is_enabled("Stop") and wound(first).1 == 150 and wound(second).1 == 30
  wait(1s)
  expect wound(second).1 == 210 and notices(first) == [] and notices(second) == []
}

// `toggle` remakes the weak splice, or gives the transfer up if that's been done, so work can undo
// other work. `go_solo` is work only if it has to ask.
type Act = toggle | go_solo | look | step_out
data Turn { is_first: Bool, act: Act, is_full: Bool }

// What the rules say of one tab.
data Expected {
  is_repaired: Bool = false,
  is_solo: Bool = false,
  is_waiting: Bool = false,
  has_unsaved_work: Bool = false,
  is_told: Bool = false,
}

fn act_on(tab: BrowserTab, act: Act, edit expected: Expected) {
  match act {
    :toggle if not expected.is_repaired => {
      carry_out(tab, :repair)
      expected.is_repaired = true
      expected.has_unsaved_work = true
    }
    :toggle | :go_solo => {
      tab.click(if act == :go_solo { "Go solo" } else { "Start over" })
      if expected.is_repaired {
        tab.click("Give it up")
        expected.has_unsaved_work = true
      }

      expected.is_repaired = false
      expected.is_solo = act == :go_solo
    }
    :look => {}
    :step_out => {
      tab.click("Shelf")
      open_box(tab, "The net loft")
      expected.is_told = false
    }
  }

  // Whatever the act, the turn has a change in it.
  for stage in ["Thread", "Inspect"] { tab.click(stage) }
  expected.is_waiting = true
}

fn work_in_turn(turns: [Turn]) {
  tabs = [open_page(), open_page()]
  var expected = [Expected {}, Expected {}]
  for turn in turns {
    (one, other) = if turn.is_first { (0, 1) } else { (1, 0) }
    for tab in tabs { tab.set_storage_full(turn.is_full) }
    act_on(tabs[one], turn.act, edit expected[one])
    if not turn.is_full {
      saved = copy expected[one]
      expected[one] = Expected { ..saved, is_waiting: false, has_unsaved_work: false }
      if saved.has_unsaved_work or not expected[other].has_unsaved_work {
        is_told = expected[other].is_told or expected[other].has_unsaved_work
        expected[other] = Expected { ..expected[one], is_told }
      }
    }

    for at, tab in tabs {
      shown = notices(tab)
      expect tab.is_visible(css(".pins .renewed")) == expected[at].is_repaired
      expect tab.is_visible("Label") == expected[at].is_solo
      expect shown.has(is_gone) == expected[at].is_told
      expect shown.has(wont_save) == expected[at].is_waiting
    }
  }
}

// A few long sessions get further than many short ones, for the time that they take.
test "however two tabs take turns, unsaved work goes only to other work, and never untold" {
  set_time_limit(5m)
  var rng = random.new(each(0..10))
  work_in_turn(List.filled_by(25, _ => Turn {
    is_first: rng.chance(0.5),
    act: Act.all[rng.below(Act.all.size)],
    is_full: rng.chance(0.6),
  }))
}

test "work counts even if its own tab has undone it, whether it's the saved work or the unsaved" {
  set_time_limit(3m)
  work_in_turn([
    Turn { is_first: true, act: :toggle, is_full: true },
    Turn { is_first: false, act: :toggle, is_full: true },
    Turn { is_first: false, act: :toggle, is_full: true },
    Turn { is_first: each(true, false), act: :look, is_full: false },
  ])
}
