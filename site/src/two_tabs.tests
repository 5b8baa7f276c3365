// How one tab follows another's changes to a box, even if it was frozen and never heard of them.
// Work that couldn't be saved is in full_storage.tests, and stamps are in marks.tests.
import test_tabs { BrowserTab, open_tab, wait }
import ./testing/saves { save_of, store_save }
import ./testing/volunteer {
  add_line, at_the_machine, come_back, counters_logged, counts_shown, few_frames, hand_in,
  is_repaired, label_shown, net_loft_has, open_box, open_page, ready_to_record, repair_at,
  repair_the_flood, run, settings_shown, solo_at_the_machine, summary, thread, verdict, wound,
}

with test_tabs

test "two tabs take turns at one transfer" {
  set_time_limit(3m)
  (first, second) = (at_the_machine(frame_rate: few_frames), open_page(frame_rate: few_frames))
  first.click("3¾ ips")
  run(first, "Record", 21s)
  first.click("Map")
  second.click("Flip reel")
  run(second, "Record", 21s)
  for tab in [first, second] {
    come_back(tab)
    expect summary(tab)[1] == "6 of 6" and counters_logged(tab) == ["0 to 592", "0 to 592"]
  }
}

test "a tape runs on while another tab watches or works on another box, and stops for a change" {
  set_time_limit(3m)
  (first, second) = (at_the_machine(), open_tab("/"))
  first.click("Record")
  wait(1s)
  repair_the_flood(second)
  open_box(second, "The net loft")
  wait(1200ms)
  expect first.is_enabled("Stop") and second.is_disabled("Stop")
  second.click("Track 4")
  wait(2s)
  expect first.is_disabled("Stop") and wound(first) == (472, 120) and wound(second) == (472, 120)
  expect settings_shown(first) == ["Track 1", "Track 2", "Track 4", "7½ ips"]
}

test "a tab that never heard of a newer transfer takes it up, whatever is pressed" {
  set_time_limit(2m)
  (tab, elsewhere) = (open_page(), open_tab("/", browser: "other"))
  thread(tab)
  open_box(elsewhere, "The net loft")
  repair_at(elsewhere, 319)
  newer = save_of(elsewhere, :net_loft)
  store_save(tab, :net_loft, newer, is_heard: false)

  key = each("Record", "Track 3", "Flip reel", "Thread", "Start over", "Shelf")
  tab.click(key)
  if key == "Shelf" { open_box(tab, "The net loft") }
  wait(2s)
  expect save_of(tab, :net_loft) == newer
  tab.click("Inspect")
  expect is_repaired(tab, "319")
}

test "a question about giving up a transfer goes once another tab has added to it" {
  set_time_limit(3m)
  (first, second) = (at_the_machine(), open_page())
  first.click("Start over")
  expect first.is_visible("Give it up")
  run(second, "Record", 1s)
  expect not first.is_visible("Give it up") and wound(first) == (532, 60)

  for key in ["Start over", "Give it up"] { first.click(key) }
  expect wound(second) == (592, 0) and second.is_disabled("Record")
}

table Key | label: Str {
  record  | "Record"
  stop    | "Stop"
  rewind  | "Rewind"
  flip    | "Flip reel"
  track   | "Track 3"
  speed   | "3¾ ips"
}

type Tenths = Int where 0 <= it <= 12
type Turns = List<(Bool, Key, Tenths)> where it.size <= 6

fn press_in_turn(turns: Turns) {
  tabs = [at_the_machine(), open_page()]
  for (is_first, key, tenths) in turns {
    tab = tabs[if is_first { 0 } else { 1 }]
    if tab.is_enabled(key.label) { tab.click(key.label) }
    wait(100ms * tenths)
    expect tabs.any(it => it.is_disabled("Stop"))
  }

  for tab in tabs { tab.press("s") }
  expect tabs[0].screen() == tabs[1].screen()
  come_back(tabs[0])
  expect tabs[0].screen() == tabs[1].screen()
}

test "however two tabs' presses overlap, one tape runs at most, and they end up agreeing" (
  turns: Turns,
) {
  set_time_limit(10m)
  press_in_turn(turns)
}

test "starting a tape stops the other tab's, even from the very spot that it last saved" {
  set_time_limit(3m)
  press_in_turn([(true, :record, 0), (false, :record, 5), (true, :rewind, 0)])
}

test "a Map that's open in another tab gives way to Label when this tab goes solo" {
  set_time_limit(3m)
  (first, second) = (at_the_machine(), open_page())
  run(first, "Record", 1s)
  second.click("Map")
  expect second.is_visible("Map of the tape")
  for key in ["Go solo", "Give it up"] { first.click(key) }
  expect not second.is_visible("Map of the tape") and second.is_visible("Label")
}

test "a second tab shows a solo's line and no Map, and then the same verdict" {
  set_time_limit(3m)
  first = open_page(box: "Unmarked box")
  for key in ["Go solo", "Label"] { first.click(key) }
  add_line(first, "A / 1 / 7½")
  expect first.is_disabled("Hand in")
  second = open_page(box: "Unmarked box")
  expect label_shown(second) == ["A / 1 / 7½"] and not second.is_visible("Map")

  thread(first)
  run(first, "Listen", 500ms)
  expect second.is_disabled("Hand in")
  run(first, "Record", 500ms)
  for key in ["Label", "Hand in", "Not yet"] { first.click(key) }
  expect verdict(first) == [] and not first.is_visible("Map")
  hand_in(first, [])
  expect verdict(first)[0] == "Not passed" and verdict(second) == verdict(first)
  expect second.is_visible("Map") and second.is_visible("Map of the tape")
}

fn ready_to_hand_in() -> BrowserTab {
  tab = solo_at_the_machine()
  run(tab, "Record", 1s)
  tab.click("Label")
  add_line(tab, "A / 1 / 7½")
  tab
}

test "the question about handing in goes once another tab has changed the label, or handed it in" {
  set_time_limit(3m)
  (first, second) = (ready_to_hand_in(), open_page())
  first.click("Hand in")
  add_line(second, "B / 1 / 7½")
  expect not first.is_visible("Hand it in") and label_shown(first).size == 2

  for tab in [first, second] { tab.click("Hand in") }
  second.click("Hand it in")
  expect not first.is_visible("Hand it in") and verdict(first) == verdict(second)
}

test "a tab that never heard of a hand-in can't change its label or its verdict" {
  set_time_limit(3m)
  (tab, elsewhere) = (ready_to_hand_in(), open_tab("/", browser: "other"))
  store_save(elsewhere, :net_loft, save_of(tab, :net_loft))
  open_box(elsewhere, "The net loft")
  hand_in(elsewhere, ["B / 2 / 1⅞"])
  handed_in = save_of(elsewhere, :net_loft)
  store_save(tab, :net_loft, handed_in, is_heard: false)

  match each(0..3) {
    0 => add_line(tab, "A / 1+2 / 3¾")
    1 => tab.click("Remove A / 1 / 7½")
    else => hand_in(tab, [])
  }

  expect verdict(tab) == verdict(elsewhere) and verdict(tab).has("B / 2 / 1⅞ Wrong")
  expect save_of(tab, :net_loft) == handed_in
}

test "a second tab follows the work, without stopping the tape, but only as far as it's saved" {
  set_time_limit(3m)
  (first, second) = (ready_to_record(), open_tab("/"))
  first.click("Record")
  wait(7s)
  expect first.is_enabled("Stop") and counts_shown(second) == net_loft_has(1)
  wait(14s)
  expect wound(first) == (0, 592) and counts_shown(second) == net_loft_has(3)

  first.set_storage_full(true)
  first.click("Flip reel")
  run(first, "Record", 21s)
  first.click("Shelf")
  expect counts_shown(first) == net_loft_has(6) and counts_shown(second) == net_loft_has(3)
}

test "a tab that never heard of a newer transfer has its count when the shelf is next seen" {
  set_time_limit(2m)
  tab = ready_to_record()
  run(tab, "Record", 1s)
  older = save_of(tab, :net_loft)
  run(tab, "Record", 6s)
  newer = save_of(tab, :net_loft)
  store_save(tab, :net_loft, older)
  tab.click("Shelf")
  expect counts_shown(tab) == net_loft_has(0)

  open_box(tab, each("The net loft", "The flood"))
  is_left_at_shelf = each(true, false)
  if is_left_at_shelf {
    tab.click("Shelf")
    tab.hide()
  }

  store_save(tab, :net_loft, newer, is_heard: false)
  if is_left_at_shelf { tab.show() } else { tab.click("Shelf") }
  expect counts_shown(tab) == net_loft_has(1)
  expect save_of(tab, :net_loft) == newer
}
