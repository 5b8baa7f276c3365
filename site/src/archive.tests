import test_tabs { BrowserTab, css, open_tab, wait }
import ./rules/report { Grade }
import ./testing/saves { store_stamps }
import ./testing/volunteer {
  at_the_machine, few_frames, grades_shown, open_box, open_page, prepare, record_both_sides, repair,
  repair_at, run, stamps_shown, summary, thread, wound,
}

with test_tabs

test "a box keeps its best grade, even after a reload and a worse try" {
  set_time_limit(3m)
  tab = at_the_machine()
  record_both_sides(tab)
  tab.reload()
  expect stamps_shown(tab) == ["Archive quality"]

  open_box(tab, "The net loft")
  tab.click("Start over")
  tab.click("Give it up")
  thread(tab)
  run(tab, "Wind on", 3s)
  tab.click("Take it to the bench")
  repair(tab)
  thread(tab)
  run(tab, "Rewind", 3s)
  record_both_sides(tab)
  expect tab.is_visible("4 of 6 passages preserved")
    and tab.has_text(css(".coach"), "all that the tear left")
  tab.click("Shelf")
  expect stamps_shown(tab) == ["Archive quality"]
}

test "a transfer waits in its box, and isn't given up without a question" {
  tab = at_the_machine()
  tab.click("Record")
  wait(2s)
  before = wound(tab)
  tab.click("Shelf")
  expect stamps_shown(tab) == ["Under way"]
  open_box(tab, "The flood")
  tab.click("Shelf")
  wait(5s)
  open_box(tab, "The net loft")
  expect wound(tab) == before

  tab.click("Start over")
  tab.click("Give it up")
  expect tab.value("Wind by hand") == "0" and tab.count(css(".pins button")) == 0
  tab.click("Transfer")
  expect wound(tab) == (592, 0) and tab.is_disabled("Record")
}

test "a reel that was stored tail out plays forward once it's flipped and rewound" {
  set_time_limit(3m)
  tab = open_page(box: "The flood")
  expect tab.has_text(css(".paper"), "This leader is red")
  for splice in 1..=3 {
    tab.click("Wind to the next splice")
    wait(2s)
    if splice != 2 { repair(tab) }
  }

  thread(tab)
  run(tab, "Listen", 2s)
  expect tab.texts(css(".lamps .lit")) == ["backward", "too fast"]
  tab.click("Flip reel")
  run(tab, "Rewind", 6s)
  run(tab, "Record", 22s)
  expect tab.is_visible("3 of 4 passages preserved")
  run(tab, "Cue", 2s)
  tab.click("3¾ ips")
  run(tab, "Record", 8s)
  tab.click("Shelf")
  expect stamps_shown(tab) == ["Archive quality"]
}

test "starting over keeps the unmarked box's reel" {
  tab = open_page(box: "Unmarked box")
  length = tab.attribute("Wind by hand", "max")
  tab.click("Start over")
  expect length is not none and tab.attribute("Wind by hand", "max") == length
}

test "a better grade replaces a saved one, and a grade from another tab isn't lost" {
  set_time_limit(3m)
  tab = at_the_machine()
  store_stamps(
    tab,
    `[{"carton":"net_loft","grade":"damaged"},{"carton":"market","grade":"complete"}]`,
  )
  record_both_sides(tab)
  tab.reload()
  expect stamps_shown(tab) == ["Archive quality", "Complete"]
  expect tab.texts(css(".carton-market .stamp")) == ["Complete"]
}

test "a repair alone, or a pass alone, is work that isn't given up without a question" {
  tab = open_page()
  if each(true, false) {
    repair_at(tab, 319)
  } else {
    thread(tab)
    run(tab, "Listen", 1s)
  }

  tab.click("Start over")
  expect tab.is_visible("Give it up")
}

// All that's missing is the start of passage 1, and the tape is at the start of side A.
fn before_the_last_take() -> BrowserTab {
  tab = at_the_machine(frame_rate: few_frames)
  tab.click("3¾ ips")
  run(tab, "Listen", 3s)
  expect wound(tab).1 == 90
  for _ in 0..2 {
    run(tab, "Record", 21s)
    tab.click("Flip reel")
  }

  tab
}

test "a last take that runs on over safe passages costs the box its top stamp" {
  set_time_limit(2m)
  tab = before_the_last_take()
  run(tab, "Record", 21s)

  // That take finished passage 1, and then played 9.7 s of passages 2 and 3 again.
  tab.click("Map")
  expect summary(tab) == ["Complete", "6 of 6", "28.2 s", "0.0 s", "9.7 s"]
  tab.click("Shelf")
  expect stamps_shown(tab) == ["Complete"]
}

test "a last take that's stopped in time earns the top stamp" {
  set_time_limit(2m)
  tab = before_the_last_take()

  // This has a frame for each step, so that the tape can be stopped at an exact one.
  tab.set_frame_rate(30)
  tab.click("Record")
  wait(6s)
  while wound(tab).1 < 200 { wait(20ms) }
  tab.click("Stop")
  expect wound(tab).1 == 200
  tab.click("Map")
  expect summary(tab) == ["Archive quality", "6 of 6", "28.2 s", "0.0 s", "0.0 s"]
  tab.click("Shelf")
  expect stamps_shown(tab) == ["Archive quality"]
}

fn listen_to_it_again(tab: BrowserTab) {
  if tab.is_enabled("Rewind") { run(tab, "Rewind", 3s) }
  run(tab, "Listen", 5s)
}

test "a box shows the best grade that it has had with the tape stopped, wherever the stops come" {
  set_time_limit(5m)
  earlier = each(none, some(Grade.damaged), some(Grade.complete), some(Grade.archival))
  (tab, shelf) = (before_the_last_take(), open_tab("/"))
  if earlier is some(grade) {
    store_stamps(shelf, `[{"carton":"net_loft","grade":"` + grade.name + `"}]`)
  }

  // The reel is finished at 90, and has had two seconds of needless play at 276.
  var best = earlier
  for time in [each(2s, 6700ms, 12s), 21s] {
    standing = grades_shown(shelf)
    tab.click("Record")
    always(() => tab.is_disabled("Stop") or grades_shown(shelf) == standing, () => wait(time))
    if tab.is_enabled("Stop") { tab.click("Stop") }
    if 90 <= wound(tab).1 <= 276 { best = Grade.archival }
    if wound(tab).1 > 276 and best != Grade.archival { best = Grade.complete }
    expect grades_shown(shelf).join(", ") == (best?.label else "")
  }

  tab.reload()
  expect grades_shown(tab) == grades_shown(shelf)
}

test "a top stamp stands when both of two tabs listen to the reel again" {
  set_time_limit(3m)
  tabs = [at_the_machine(frame_rate: few_frames), open_page(frame_rate: few_frames)]
  record_both_sides(tabs[0])

  first = each(0, 1)
  shelf = open_tab("/")
  listen_to_it_again(tabs[first])
  expect stamps_shown(shelf) == ["Archive quality"]
  listen_to_it_again(tabs[1 - first])
  expect stamps_shown(shelf) == ["Archive quality"]
}

test "a second transfer in the same tab can't cost the first its stamp" {
  set_time_limit(2m)
  tab = at_the_machine(frame_rate: few_frames)
  record_both_sides(tab)
  tab.click("Start over")
  tab.click("Give it up")
  prepare(tab)
  record_both_sides(tab)
  listen_to_it_again(tab)
  tab.click("Shelf")
  expect stamps_shown(tab) == ["Archive quality"]
}

test "listening to a finished reel again doesn't cost its box the stamp" {
  set_time_limit(2m)
  tab = at_the_machine()
  record_both_sides(tab)
  tab.click("Flip reel")
  run(tab, "Listen", 21s)
  tab.click("Map")
  expect summary(tab)
    == ["Complete", "Best so far: Archive quality", "6 of 6", "28.2 s", "0.0 s", "14.1 s"]
  tab.click("Shelf")
  expect stamps_shown(tab) == ["Archive quality"]
  tab.reload()
  expect stamps_shown(tab) == ["Archive quality"]
}

test "stamps that were saved for each transfer still show, and a worse one doesn't hide them" {
  tab = open_tab("/")
  grades = ["complete", "archival", "damaged"]
  saved = grades.map(grade => `{"carton":"flood","grade":"` + grade + `","transfer":"7c1e"}`)
  store_stamps(tab, "[{saved.join(",")}]")
  tab.reload()
  expect tab.texts(css(".carton-flood .stamp")) == ["Archive quality"]
}

test "another tab stamps nothing that it sees of a running tape, unless it stops that tape" {
  set_time_limit(3m)
  (tab, other) = (before_the_last_take(), open_page())
  tab.click("Record")
  wait(5s)
  shelf = open_tab("/")
  expect other.is_visible("6 of 6 passages preserved") and grades_shown(shelf) == []

  is_stopped = each(false, true)
  if is_stopped { other.click("Thread") }
  wait(16s)
  expect wound(tab).1 == if is_stopped { 150 } else { 592 }
  expect stamps_shown(shelf) == [if is_stopped { "Archive quality" } else { "Complete" }]
}

test "a reload stops the tape, so a finished reel is stamped as it then stands" {
  set_time_limit(2m)
  tab = before_the_last_take()
  tab.click("Record")
  wait(5s)
  tab.reload()
  expect stamps_shown(tab) == ["Archive quality"]
}
