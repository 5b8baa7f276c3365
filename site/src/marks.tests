// A box's stamp and "Passed solo": how they're earned, that they last, and that neither another tab
// nor full storage loses one.
import json
import random
import test_tabs { BrowserTab, css, open_tab, wait }
import ./rules/plain_model { Move }
import ./rules/report { Grade }
import ./rules/shelf { Carton }
import ./rules/solo { Solo }
import ./rules/stamps { Stamp }
import ./rules/transfer { Transfer }
import ./testing/deck_moves { make, net_loft_side_a, transfer_after }
import ./testing/samples { line }
import ./testing/saves { store_passed, store_stamps, store_transfer }
import ./testing/volunteer {
  add_line, at_the_machine, at_the_shelf, come_back, few_frames, grades_shown, hand_in, notices,
  open_box, open_page, prepare, record_both_sides, repair, run, solo_at_the_machine, stamps_shown,
  summary, thread, verdict, with_side_b_unsaved, wound,
}

with test_tabs

test "a box keeps its best grade, even after a reload and a worse try" {
  set_time_limit(3m)
  tab = at_the_machine()
  record_both_sides(tab)
  tab.reload()
  expect stamps_shown(tab) == ["Archive quality"]

  open_box(tab, "The net loft")
  tab.click("Start over")
  tab.click("Give it up")
  thread(tab)
  run(tab, "Wind on", 3s)
  tab.click("Take it to the bench")
  repair(tab)
  thread(tab)
  run(tab, "Rewind", 3s)
  record_both_sides(tab)
  expect tab.is_visible("4 of 6 passages preserved")
    and tab.has_text(css(".coach"), "all that the tear left")
  tab.click("Shelf")
  expect stamps_shown(tab) == ["Archive quality"]
}

test "a better grade replaces a saved one, and a grade from another tab isn't lost" {
  set_time_limit(3m)
  tab = at_the_machine()
  store_stamps(
    tab,
    `[{"carton":"net_loft","grade":"damaged"},{"carton":"market","grade":"complete"}]`,
  )
  record_both_sides(tab)
  tab.reload()
  expect stamps_shown(tab) == ["Archive quality", "Complete"]
  expect tab.texts(css(".carton-market .stamp")) == ["Complete"]
}

// All that's missing is the start of passage 1, and the tape is at the start of side A.
fn before_the_last_take() -> BrowserTab {
  tab = at_the_machine(frame_rate: few_frames)
  tab.click("3¾ ips")
  run(tab, "Listen", 3s)
  expect wound(tab).1 == 90
  for _ in 0..2 {
    run(tab, "Record", 21s)
    tab.click("Flip reel")
  }

  tab
}

test "a last take that runs on over safe passages costs the box its top stamp" {
  set_time_limit(2m)
  tab = before_the_last_take()
  run(tab, "Record", 21s)

  // That take finished passage 1, and then played 9.7 s of passages 2 and 3 again.
  tab.click("Map")
  expect summary(tab) == ["Complete", "6 of 6", "28.2 s", "0.0 s", "9.7 s"]
  tab.click("Shelf")
  expect stamps_shown(tab) == ["Complete"]
}

test "a last take that's stopped in time earns the top stamp" {
  set_time_limit(2m)
  tab = before_the_last_take()

  // This has a frame for each step, so that the tape can be stopped at an exact one.
  tab.set_frame_rate(30)
  tab.click("Record")
  wait(6s)
  while wound(tab).1 < 200 { wait(20ms) }
  tab.click("Stop")
  expect wound(tab).1 == 200
  tab.click("Map")
  expect summary(tab) == ["Archive quality", "6 of 6", "28.2 s", "0.0 s", "0.0 s"]
  tab.click("Shelf")
  expect stamps_shown(tab) == ["Archive quality"]
}

fn listen_to_it_again(tab: BrowserTab) {
  if tab.is_enabled("Rewind") { run(tab, "Rewind", 3s) }
  run(tab, "Listen", 5s)
}

test "a box shows the best grade that it has had with the tape stopped, wherever the stops come" {
  set_time_limit(5m)
  earlier = each(none, some(Grade.words_lost), some(Grade.complete), some(Grade.archival))
  (tab, shelf) = (before_the_last_take(), open_tab("/"))
  if earlier is some(grade) {
    store_stamps(shelf, json.encode([Stamp { carton: :net_loft, grade }]))
  }

  // The reel is finished at 90, and has had two seconds of needless play at 276.
  var best = earlier
  for time in [each(2s, 6700ms, 12s), 21s] {
    standing = grades_shown(shelf)
    tab.click("Record")
    always(() => tab.is_disabled("Stop") or grades_shown(shelf) == standing, () => wait(time))
    if tab.is_enabled("Stop") { tab.click("Stop") }
    if 90 <= wound(tab).1 <= 276 { best = Grade.archival }
    if wound(tab).1 > 276 and best != Grade.archival { best = Grade.complete }
    expect grades_shown(shelf).join(", ") == (best?.label else "")
  }

  tab.reload()
  expect grades_shown(tab) == grades_shown(shelf)
}

test "a top stamp stands when both of two tabs listen to the reel again" {
  set_time_limit(3m)
  tabs = [at_the_machine(frame_rate: few_frames), open_page(frame_rate: few_frames)]
  record_both_sides(tabs[0])

  first = each(0, 1)
  shelf = open_tab("/")
  listen_to_it_again(tabs[first])
  expect stamps_shown(shelf) == ["Archive quality"]
  listen_to_it_again(tabs[1 - first])
  expect stamps_shown(shelf) == ["Archive quality"]
}

test "a second transfer in the same tab can't cost the first its stamp" {
  set_time_limit(2m)
  tab = at_the_machine(frame_rate: few_frames)
  record_both_sides(tab)
  tab.click("Start over")
  tab.click("Give it up")
  prepare(tab)
  record_both_sides(tab)
  listen_to_it_again(tab)
  tab.click("Shelf")
  expect stamps_shown(tab) == ["Archive quality"]
}

test "listening to a finished reel again doesn't cost its box the stamp" {
  set_time_limit(2m)
  tab = at_the_machine()
  record_both_sides(tab)
  tab.click("Flip reel")
  run(tab, "Listen", 21s)
  tab.click("Map")
  expect summary(tab)
    == ["Complete", "Best so far: Archive quality", "6 of 6", "28.2 s", "0.0 s", "14.1 s"]
  tab.click("Shelf")
  expect stamps_shown(tab) == ["Archive quality"]
  tab.reload()
  expect stamps_shown(tab) == ["Archive quality"]
}

test "stamps that were saved for each transfer still show, and a worse one doesn't hide them" {
  tab = open_tab("/")
  grades = ["complete", "archival", "damaged"]
  saved = grades.map(grade => `{"carton":"flood","grade":"` + grade + `","transfer":"7c1e"}`)
  store_stamps(tab, "[{saved.join(",")}]")
  tab.reload()
  expect tab.texts(css(".carton-flood .stamp")) == ["Archive quality"]
}

test "another tab stamps nothing that it sees of a running tape, unless it stops that tape" {
  set_time_limit(3m)
  (tab, other) = (before_the_last_take(), open_page())
  tab.click("Record")
  wait(5s)
  shelf = open_tab("/")
  expect other.is_visible("6 of 6 passages preserved") and grades_shown(shelf) == []

  is_stopped = each(false, true)
  if is_stopped { other.click("Thread") }
  wait(16s)
  expect wound(tab).1 == if is_stopped { 150 } else { 592 }
  expect stamps_shown(shelf) == [if is_stopped { "Archive quality" } else { "Complete" }]
}

test "a reload stops the tape, so a finished reel is stamped as it then stands" {
  set_time_limit(2m)
  tab = before_the_last_take()
  tab.click("Record")
  wait(5s)
  tab.reload()
  expect stamps_shown(tab) == ["Archive quality"]
}

test "a whole reel with a true label is passed, and its box says so for good" {
  set_time_limit(4m)
  (tab, shelf) = (solo_at_the_machine(), open_tab("/"))
  record_both_sides(tab)
  come_back(tab)
  tab.click("Label")
  expect tab.is_disabled("Hand in")
  add_line(tab, "B / 1+2 / 3¾")
  come_back(tab)
  add_line(tab, "A / 1+2 / 3¾")
  expect stamps_shown(shelf) == ["Solo, under way"]
  hand_in(tab, [])
  expect verdict(tab) == ["Passed solo", "6 of 6", "B / 1+2 / 3¾ Right", "A / 1+2 / 3¾ Right"]
  expect summary(tab) == ["Archive quality", "6 of 6", "28.2 s", "0.0 s", "0.0 s"]
  earned: List<Text> = ["Passed solo", "Archive quality"]
  expect stamps_shown(shelf) == earned

  for key in ["Start over", "Give it up"] { tab.click(key) }
  tab.reload()
  expect tab.texts(css(".carton-net_loft .stamp")) == earned
  open_box(tab, "The net loft")
  tab.click("Go solo")
  expect stamps_shown(shelf) == earned + ["Solo, under way"]
  thread(tab)
  run(tab, "Record", 1s)
  hand_in(tab, ["A / 1+2 / 3¾"])
  expect verdict(tab)[0] == "Not passed"
  tab.reload()
  expect stamps_shown(tab) == earned + ["Under way"]
}

// A quarter of a second's recording finishes this, with the stamp's grade.
fn nearly_finished(stamp: Stamp) -> Transfer {
  var moves: List<Move> = if stamp.carton == :net_loft {
    net_loft_side_a
  } else {
    [:repair(0), :repair(2), :thread, :wind_to(1218), :flip, :record(960)]
  }

  if stamp.grade == :complete { moves += [Move.wind_to(0), :listen(960)] }
  moves += if stamp.carton == :net_loft {
    [Move.flip, :record(540)]
  } else {
    [Move.speed(:medium), :record(206)]
  }

  Transfer { ..transfer_after(stamp.carton, moves), stage: :transfer }
}

fn is_waiting(tab: BrowserTab) -> Bool {
  notices(tab).any(notice => notice.starts_with("This browser won't save"))
}

fn best_of(earned: [Stamp]) -> List<Text> {
  [Carton.net_loft, :flood].filter_map(carton => {
    grades = earned.filter(stamp => stamp.carton == carton).map(stamp => stamp.grade)
    if grades.has(:archival) {
      "Archive quality"
    } else if grades.has(:complete) {
      "Complete"
    } else {
      none
    }
  })
}

// At each turn one tab earns a stamp or makes some other change, and the storage may be full.
test "however tabs take turns, each shows the saved stamps and its own, and saves them when it can" {
  set_time_limit(5m)
  var rng = random.new(each(0..12))
  tabs = [at_the_shelf(), at_the_shelf()]
  var saved = List<Stamp>(), own = [List<Stamp>(), List<Stamp>()]
  for turn in 0..8 {
    (one, is_full) = (rng.below(2), turn == 0 or rng.chance(0.4))
    tab = tabs[one]
    stamp = Stamp {
      carton: if rng.chance(0.5) { :net_loft } else { :flood },
      grade: if rng.below(8) < turn { :archival } else { :complete },
    }

    is_earning = rng.chance(0.7)
    if is_earning {
      store_transfer(tab, nearly_finished(stamp), work_count: u32(turn * 10))
    }

    for it in tabs { it.set_storage_full(is_full) }
    if is_earning {
      open_box(tab, stamp.carton.title)
      run(tab, "Record", 250ms)
      own[one].push(stamp)
    } else {
      open_box(tab, "Market day")
      for stage in ["Thread", "Inspect"] { tab.click(stage) }
    }

    tab.click("Shelf")
    if not is_full { saved.extend(own[one]) }
    expect is_waiting(tab) == is_full
    for at, it in tabs {
      expect grades_shown(it) == best_of(saved + own[at])
      it.set_storage_full(false)
    }
  }

  expect grades_shown(at_the_shelf()) == best_of(saved)
}

const top_stamp = Stamp { carton: :net_loft, grade: :archival }

// All that's left is to hand it in, and it will pass.
fn perfect_solo() -> Transfer {
  var transfer = nearly_finished(top_stamp), solo = Solo()
  make(edit transfer.deck, :record(52))
  _ = solo.add(line(:a, [1, 2], :medium))
  _ = solo.add(line(:b, [1, 2], :medium))
  Transfer { ..transfer, solo }
}

type OtherSave = stamp | passed_mark | open_box | waiting_box

test "the first change with room saves all that's waiting, whatever another tab has saved" {
  set_time_limit(10m)
  tab = at_the_shelf()
  store_transfer(tab, perfect_solo())
  tab.set_storage_full(true)
  open_box(tab, "The net loft")
  hand_in(tab, [])
  tab.click("Shelf")
  open_box(tab, "The flood")
  tab.set_storage_full(false)

  (other_save, is_heard) = (each(OtherSave.all), each(true, false))
  flood = nearly_finished(Stamp { ..top_stamp, carton: :flood })
  match other_save {
    :stamp => store_stamps(tab, `[{"carton":"flood","grade":"complete"}]`, is_heard: is_heard)
    :passed_mark => store_passed(tab, :flood, is_heard: is_heard)
    :open_box => store_transfer(tab, flood, is_heard: is_heard)
    :waiting_box =>
      store_transfer(tab, Transfer { ..perfect_solo(), stage: :thread }, is_heard: is_heard)
  }

  expect is_waiting(tab)
  tab.click("Thread")
  expect notices(tab) == []
  tab.reload()
  expect tab.texts(css(".carton-net_loft .stamp")) == ["Passed solo", "Archive quality"]
  expect tab.texts(css(".carton-flood .stamp")) == match other_save {
    :stamp => ["Complete"]
    :passed_mark => ["Passed solo"]
    :open_box => ["Under way"]
    :waiting_box => List<Text>()
  }
}

test "a tab that never heard of newer work keeps the marks that its own work earned" {
  set_time_limit(3m)
  (tab, is_solo) = (at_the_shelf(), each(false, true))
  store_transfer(tab, if is_solo { perfect_solo() } else { nearly_finished(top_stamp) })
  open_box(tab, "The net loft")
  tab.click(if is_solo { "Label" } else { "Record" })
  store_transfer(tab, Transfer(Carton.net_loft.open(0)), is_heard: false)
  if is_solo {
    for key in ["Hand in", "Hand it in"] { tab.click(key) }
  } else {
    wait(250ms)
    tab.click("Stop")
  }

  expect notices(tab).size == 1 and notices(tab)[0].starts_with("Another tab changed")
  tab.reload()
  expect stamps_shown(tab)
    == if is_solo { ["Passed solo", "Archive quality"] } else { ["Archive quality"] }
}

test "a tab that never heard of newer work keeps a stamp that it earns by leaving for the shelf" {
  tab = at_the_shelf()
  store_transfer(tab, nearly_finished(top_stamp))
  open_box(tab, "The net loft")
  tab.click("Record")
  store_transfer(tab, Transfer(Carton.net_loft.open(0)), is_heard: false)
  wait(250ms)
  tab.click("Shelf")
  expect notices(tab).size == 1 and notices(tab)[0].starts_with("Another tab changed")
  expect stamps_shown(tab) == ["Archive quality"]
}

fn with_top_stamp_waiting() -> BrowserTab {
  tab = at_the_shelf()
  store_transfer(tab, nearly_finished(top_stamp))
  tab.set_storage_full(true)
  open_box(tab, "The net loft")
  run(tab, "Record", 250ms)
  tab.click("Shelf")
  tab.set_storage_full(false)
  tab
}

test "a tab that was frozen shows the stamps that were saved meanwhile, along with its own" {
  tab = with_top_stamp_waiting()
  tab.hide()
  store_stamps(tab, `[{"carton":"flood","grade":"complete"}]`, is_heard: false)
  tab.show()
  expect grades_shown(tab) == ["Archive quality", "Complete"]
}

test "damaged stamps get no notice, and don't stop a waiting one from being saved" {
  tab = with_top_stamp_waiting()
  store_stamps(tab, `[{"carton":"flo`)
  expect notices(tab).size == 1 and is_waiting(tab)
  open_box(tab, "Market day")
  expect notices(tab) == [] and grades_shown(at_the_shelf()) == ["Archive quality"]
}

test "a stamp that was waiting is saved beside one that another tab has saved meanwhile" {
  set_time_limit(3m)
  (second, first) = (at_the_shelf(), with_side_b_unsaved())
  first.set_storage_full(false)
  open_box(second, "The flood")
  prepare(second)
  run(second, "Wind on", 5s)
  second.click("Flip reel")
  run(second, "Record", 16s)
  expect wound(second).1 == 960
  second.click("3¾ ips")
  run(second, "Record", 9s)
  both: List<Text> = ["Archive quality", "Archive quality"]
  expect stamps_shown(first) == both

  open_box(first, "The net loft")
  expect notices(first) == []
  for key in ["Start over", "Give it up"] { first.click(key) }
  first.reload()
  expect stamps_shown(first) == both
}

test "a pass that the browser won't save still shows, and is saved beside another tab's once it can" {
  set_time_limit(3m)
  tab = solo_at_the_machine()
  record_both_sides(tab)
  tab.set_storage_full(true)
  hand_in(tab, ["A / 1+2 / 3¾", "B / 1+2 / 3¾"])
  for key in ["Start over", "Give it up", "Shelf"] { tab.click(key) }
  expect stamps_shown(tab) == ["Passed solo", "Archive quality"]
  expect tab.has_text(css("body"), "This browser won't save")

  tab.set_storage_full(false)
  store_passed(tab, :flood, is_heard: false)
  open_box(tab, "Market day")
  expect not tab.has_text(css("body"), "This browser won't save")
  tab.reload()
  expect stamps_shown(tab) == ["Passed solo", "Archive quality", "Passed solo"]
}
