// Stamps and "Passed solo" marks that the browser wouldn't save, while other tabs go on saving.
import random
import test_tabs { BrowserTab, css, wait }
import ./rules/plain_model { Move }
import ./rules/report { Grade }
import ./rules/shelf { Carton }
import ./rules/solo { Solo }
import ./rules/stamps { Stamp }
import ./rules/transfer { Transfer }
import ./testing/deck_moves { make, net_loft_side_a, transfer_after }
import ./testing/samples { line }
import ./testing/saves { store_passed, store_stamps, store_transfer }
import ./testing/volunteer {
  at_the_shelf, grades_shown, hand_in, notices, open_box, run, stamps_shown,
}

with test_tabs

// A quarter of a second's recording finishes this, with the stamp's grade.
fn nearly_finished(stamp: Stamp) -> Transfer {
  var moves: List<Move> = if stamp.carton == :net_loft {
    net_loft_side_a
  } else {
    [:repair(0), :repair(2), :thread, :wind_to(1218), :flip, :record(960)]
  }

  if stamp.grade == :complete { moves += [Move.wind_to(0), :listen(960)] }
  moves += if stamp.carton == :net_loft {
    [Move.flip, :record(540)]
  } else {
    [Move.speed(:medium), :record(206)]
  }

  Transfer { ..transfer_after(stamp.carton, moves), stage: :transfer }
}

fn is_waiting(tab: BrowserTab) -> Bool {
  notices(tab).any(notice => notice.starts_with("This browser won't save"))
}

fn best_of(earned: [Stamp]) -> List<Text> {
  [Carton.net_loft, :flood].filter_map(carton => {
    grades = earned.filter(stamp => stamp.carton == carton).map(stamp => stamp.grade)
    if grades.has(:archival) {
      "Archive quality"
    } else if grades.has(:complete) {
      "Complete"
    } else {
      none
    }
  })
}

// At each turn one tab earns a stamp or makes some other change, and the storage may be full.
test "however tabs take turns, each shows the saved stamps and its own, and saves them when it can" {
  set_time_limit(5m)
  var rng = random.new(each(0..12))
  tabs = [at_the_shelf(), at_the_shelf()]
  var saved = List<Stamp>(), own = [List<Stamp>(), List<Stamp>()]
  for turn in 0..8 {
    (one, is_full) = (rng.below(2), turn == 0 or rng.chance(0.4))
    tab = tabs[one]
    stamp = Stamp {
      carton: if rng.chance(0.5) { :net_loft } else { :flood },
      grade: if rng.below(8) < turn { :archival } else { :complete },
    }

    is_earning = rng.chance(0.7)
    if is_earning {
      store_transfer(tab, nearly_finished(stamp), work_count: u32(turn * 10))
    }

    for it in tabs { it.set_storage_full(is_full) }
    if is_earning {
      open_box(tab, stamp.carton.title)
      run(tab, "Record", 250ms)
      own[one].push(stamp)
    } else {
      open_box(tab, "Market day")
      for stage in ["Thread", "Inspect"] { tab.click(stage) }
    }

    tab.click("Shelf")
    if not is_full { saved.extend(own[one]) }
    expect is_waiting(tab) == is_full
    for at, it in tabs {
      expect grades_shown(it) == best_of(saved + own[at])
      it.set_storage_full(false)
    }
  }

  expect grades_shown(at_the_shelf()) == best_of(saved)
}

const top_stamp = Stamp { carton: :net_loft, grade: :archival }

// All that's left is to hand it in, and it will pass.
fn perfect_solo() -> Transfer {
  var transfer = nearly_finished(top_stamp), solo = Solo()
  make(edit transfer.deck, :record(52))
  _ = solo.add(line(:a, [1, 2], :medium))
  _ = solo.add(line(:b, [1, 2], :medium))
  Transfer { ..transfer, solo }
}

type OtherSave = stamp | passed_mark | open_box | waiting_box

test "the first change with room saves all that's waiting, whatever another tab has saved" {
  set_time_limit(10m)
  tab = at_the_shelf()
  store_transfer(tab, perfect_solo())
  tab.set_storage_full(true)
  open_box(tab, "The net loft")
  hand_in(tab, [])
  tab.click("Shelf")
  open_box(tab, "The flood")
  tab.set_storage_full(false)

  (other_save, is_heard) = (each(OtherSave.all), each(true, false))
  flood = nearly_finished(Stamp { ..top_stamp, carton: :flood })
  match other_save {
    :stamp => store_stamps(tab, `[{"carton":"flood","grade":"complete"}]`, is_heard: is_heard)
    :passed_mark => store_passed(tab, :flood, is_heard: is_heard)
    :open_box => store_transfer(tab, flood, is_heard: is_heard)
    :waiting_box =>
      store_transfer(tab, Transfer { ..perfect_solo(), stage: :thread }, is_heard: is_heard)
  }

  expect is_waiting(tab)
  tab.click("Thread")
  expect notices(tab) == []
  tab.reload()
  expect tab.texts(css(".carton-net_loft .stamp")) == ["Passed solo", "Archive quality"]
  expect tab.texts(css(".carton-flood .stamp")) == match other_save {
    :stamp => ["Complete"]
    :passed_mark => ["Passed solo"]
    :open_box => ["Under way"]
    :waiting_box => List<Text>()
  }
}

test "a tab that never heard of newer work keeps the marks that its own work earned" {
  set_time_limit(3m)
  (tab, is_solo) = (at_the_shelf(), each(false, true))
  store_transfer(tab, if is_solo { perfect_solo() } else { nearly_finished(top_stamp) })
  open_box(tab, "The net loft")
  tab.click(if is_solo { "Label" } else { "Record" })
  store_transfer(tab, Transfer(Carton.net_loft.open(0)), is_heard: false)
  if is_solo {
    for key in ["Hand in", "Hand it in"] { tab.click(key) }
  } else {
    wait(250ms)
    tab.click("Stop")
  }

  expect notices(tab).size == 1 and notices(tab)[0].starts_with("Another tab changed")
  tab.reload()
  expect stamps_shown(tab)
    == if is_solo { ["Passed solo", "Archive quality"] } else { ["Archive quality"] }
}

fn with_top_stamp_waiting() -> BrowserTab {
  tab = at_the_shelf()
  store_transfer(tab, nearly_finished(top_stamp))
  tab.set_storage_full(true)
  open_box(tab, "The net loft")
  run(tab, "Record", 250ms)
  tab.click("Shelf")
  tab.set_storage_full(false)
  tab
}

test "a tab that was frozen shows the stamps that were saved meanwhile, along with its own" {
  tab = with_top_stamp_waiting()
  tab.hide()
  store_stamps(tab, `[{"carton":"flood","grade":"complete"}]`, is_heard: false)
  tab.show()
  expect grades_shown(tab) == ["Archive quality", "Complete"]
}

test "damaged stamps get no notice, and don't stop a waiting one from being saved" {
  tab = with_top_stamp_waiting()
  store_stamps(tab, `[{"carton":"flo`)
  expect notices(tab).size == 1 and is_waiting(tab)
  open_box(tab, "Market day")
  expect notices(tab) == [] and grades_shown(at_the_shelf()) == ["Archive quality"]
}
