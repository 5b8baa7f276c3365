import test_tabs { BrowserTab, css, open_tab, wait }
import ./testing/saves { save_of, store_save }
import ./testing/volunteer {
  at_the_machine, come_back, few_frames, open_box, open_page, repair, repair_at, repair_the_flood,
  run, stamps_shown, summary, thread, wound,
}

with test_tabs

fn settings(tab: BrowserTab) -> List<Text> { tab.texts(css(".controls [aria-pressed=true]")) }

// The log's Counter column.
fn logged(tab: BrowserTab) -> List<Text> {
  tab.texts(css("tbody td")).chunks(7).map(cells => cells[5])
}

fn is_repaired(tab: BrowserTab, place: Str) -> Bool {
  tab.type("Wind by hand", place)
  tab.has_text(css(".splice.stack"), "Your new splice")
}

test "a transfer waits in its box, and isn't given up without a question" {
  tab = at_the_machine()
  tab.click("Record")
  wait(2s)
  before = wound(tab)
  tab.click("Shelf")
  expect stamps_shown(tab) == ["Under way"]
  open_box(tab, "The flood")
  tab.click("Shelf")
  wait(5s)
  open_box(tab, "The net loft")
  expect wound(tab) == before

  tab.click("Start over")
  tab.click("Give it up")
  expect tab.value("Wind by hand") == "0" and tab.count(css(".pins button")) == 0
  tab.click("Transfer")
  expect wound(tab) == (592, 0) and tab.is_disabled("Record")
}

test "each box keeps its transfer through reloads, finished or not, until it's given up" {
  set_time_limit(3m)
  tab = at_the_machine()
  tab.click("3¾ ips")
  run(tab, "Record", 21s)
  tab.reload()
  expect tab.texts(css(".carton-net_loft .stamp")) == ["Under way"]
  repair_the_flood(tab)
  expect stamps_shown(tab) == ["Under way", "Under way"]
  open_box(tab, "The net loft")
  expect tab.is_disabled("Stop") and tab.has_text(css(".counter"), "Side A")
  expect wound(tab) == (0, 592) and settings(tab) == ["Track 1", "Track 2", "3¾ ips"]
  tab.click("Map")
  expect summary(tab) == ["Unfinished", "3 of 6", "14.1 s", "14.2 s", "0.0 s"]

  for key in ["Transfer", "Flip reel"] { tab.click(key) }
  run(tab, "Record", 21s)
  tab.reload()
  expect tab.texts(css(".carton-net_loft .stamp")) == ["Archive quality"]
  open_box(tab, "The net loft")
  expect summary(tab) == ["Archive quality", "6 of 6", "28.2 s", "0.0 s", "0.0 s"]
  expect tab.texts(css(".words")).count(words => not words.contains("·")) == 6
  expect logged(tab) == ["0 to 592", "0 to 592"]

  map = tab.screen()
  for key in ["Start over", "Keep it"] { tab.click(key) }
  expect tab.screen() == map
  for key in ["Start over", "Give it up"] { tab.click(key) }
  come_back(tab)
  expect not is_repaired(tab, "319") and tab.has_text(css(".splice.stack"), "brown and crazed")
  tab.click("Shelf")
  expect stamps_shown(tab) == ["Archive quality", "Under way"]
  open_box(tab, "The net loft")
  repair(tab)
  tab.click("Shelf")
  expect tab.texts(css(".carton-net_loft .stamp")) == ["Archive quality", "Under way"]
  open_box(tab, "The flood")
  expect is_repaired(tab, "146")
}

test "a snapped tape is still in two after a reload, and its tear outlasts the repair" {
  set_time_limit(3m)
  tab = open_page()
  thread(tab)
  tab.click("3¾ ips")
  run(tab, "Record", 12s)
  come_back(tab)
  expect wound(tab) == (273, 319) and tab.is_disabled("Record")
  tab.click("Take it to the bench")
  repair(tab)
  come_back(tab)
  tab.click("Thread")
  expect tab.count(css(".steps .done")) == 0
  thread(tab)
  for _ in 0..3 {
    run(tab, "Record", 21s)
    tab.click("Flip reel")
  }

  come_back(tab)
  expect summary(tab) == ["Words lost", "4 of 6", "26.6 s", "1.6 s", "13.3 s"]
  expect tab.texts(css("tbody td")).last() == "played 13.3 s again"
  expect tab.texts(css(".finding"))[1] == "Missed: partly torn, then 4.5 s played again"
  expect tab.count(css(".tape .fate-replayed")) == 4 and tab.count(css(".tape .fate-torn")) == 2
}

test "the splices looked at and half a threading are kept, but half a repair starts again" {
  set_time_limit(3m)
  tab = open_page()
  tab.type("Wind by hand", "130")
  wait(1s)
  tab.type("Wind by hand", "319")
  for key in ["Repair this splice", "Swab it off with alcohol", "Thread", "Tension arm"] {
    tab.click(key)
  }

  tab.reload()
  expect stamps_shown(tab) == []
  open_box(tab, "The net loft")
  expect tab.count(css(".steps .done")) == 1 and tab.count(css(".alert.warning")) == 0
  for key in ["Inspect", "Look at splice 2"] { tab.click(key) }
  wait(2s)
  repair(tab)
}

test "a tab that goes while the tape runs loses a second at most, and its log agrees" {
  set_time_limit(3m)
  first = at_the_machine()
  run(first, "Wind on", 3s)
  for key in ["Flip reel", "Track 2", "Record"] { first.click(key) }
  wait(each(1400ms, 2950ms))
  reached = wound(first).1
  if each(true, false) { first.close() } else { first.reload() }

  tab = open_page()
  (left, right) = wound(tab)
  expect reached - 60 <= right <= reached and left + right == 592
  expect tab.is_disabled("Stop") and tab.has_text(css(".counter"), "Side B")
  expect settings(tab) == ["Track 1", "7½ ips"]
  tab.click("Map")
  expect logged(tab) == ["0 to {right}"]
}

test "the unmarked box keeps its reel until another is asked for" {
  set_time_limit(3m)
  tab = open_page()
  expect not tab.is_visible("Another reel")
  come_back(tab, box: "Unmarked box")
  length = tab.attribute("Wind by hand", "max")
  come_back(tab, box: "Unmarked box")
  expect tab.attribute("Wind by hand", "max") == length
  thread(tab)
  run(tab, "Listen", 1s)
  before = tab.screen()
  come_back(tab, box: "Unmarked box")
  for key in ["Another reel", "Keep it"] { tab.click(key) }
  expect tab.screen() == before

  for key in ["Another reel", "Give it up"] { tab.click(key) }
  come_back(tab, box: "Unmarked box")
  expect tab.attribute("Wind by hand", "max") != length
  tab.click("Another reel")
  expect not tab.is_visible("Give it up")
}

test "two tabs take turns at one transfer" {
  set_time_limit(3m)
  (first, second) = (at_the_machine(frame_rate: few_frames), open_page(frame_rate: few_frames))
  first.click("3¾ ips")
  run(first, "Record", 21s)
  first.click("Map")
  second.click("Flip reel")
  run(second, "Record", 21s)
  for tab in [first, second] {
    come_back(tab)
    expect summary(tab)[1] == "6 of 6" and logged(tab) == ["0 to 592", "0 to 592"]
  }
}

test "a tape runs on while another tab watches or works on another box, and stops for a change" {
  set_time_limit(3m)
  (first, second) = (at_the_machine(), open_tab("/"))
  first.click("Record")
  wait(1s)
  repair_the_flood(second)
  open_box(second, "The net loft")
  wait(1200ms)
  expect first.is_enabled("Stop") and second.is_disabled("Stop")
  second.click("Track 4")
  wait(2s)
  expect first.is_disabled("Stop") and wound(first) == (472, 120) and wound(second) == (472, 120)
  expect settings(first) == ["Track 1", "Track 2", "Track 4", "7½ ips"]
}

test "a tab that never heard of a newer transfer takes it up, whatever is pressed" {
  set_time_limit(2m)
  (tab, elsewhere) = (open_page(), open_tab("/", browser: "other"))
  thread(tab)
  open_box(elsewhere, "The net loft")
  repair_at(elsewhere, 319)
  newer = save_of(elsewhere, :net_loft)
  store_save(tab, :net_loft, newer, is_heard: false)

  key = each("Record", "Track 3", "Flip reel", "Thread", "Start over", "Shelf")
  tab.click(key)
  if key == "Shelf" { open_box(tab, "The net loft") }
  wait(2s)
  expect save_of(tab, :net_loft) == newer
  tab.click("Inspect")
  expect is_repaired(tab, "319")
}

test "a question about giving up a transfer goes once another tab has added to it" {
  set_time_limit(3m)
  (first, second) = (at_the_machine(), open_page())
  first.click("Start over")
  expect first.is_visible("Give it up")
  run(second, "Record", 1s)
  expect not first.is_visible("Give it up") and wound(first) == (532, 60)

  for key in ["Start over", "Give it up"] { first.click(key) }
  expect wound(second) == (592, 0) and second.is_disabled("Record")
}

table Key | label: Str {
  record  | "Record"
  stop    | "Stop"
  rewind  | "Rewind"
  flip    | "Flip reel"
  track   | "Track 3"
  speed   | "3¾ ips"
}

type Tenths = Int where 0 <= it <= 12
type Turns = List<(Bool, Key, Tenths)> where it.size <= 6

fn press_in_turn(turns: Turns) {
  tabs = [at_the_machine(), open_page()]
  for (is_first, key, tenths) in turns {
    tab = tabs[if is_first { 0 } else { 1 }]
    if tab.is_enabled(key.label) { tab.click(key.label) }
    wait(100ms * tenths)
    expect tabs.any(it => it.is_disabled("Stop"))
  }

  for tab in tabs { tab.press("s") }
  expect tabs[0].screen() == tabs[1].screen()
  come_back(tabs[0])
  expect tabs[0].screen() == tabs[1].screen()
}

test "however two tabs' presses overlap, one tape runs at most, and they end up agreeing" (
  turns: Turns,
) {
  set_time_limit(10m)
  press_in_turn(turns)
}

test "starting a tape stops the other tab's, even from the very spot that it last saved" {
  set_time_limit(3m)
  press_in_turn([(true, :record, 0), (false, :record, 5), (true, :rewind, 0)])
}
