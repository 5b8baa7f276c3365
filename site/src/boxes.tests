// What a box keeps from one visit to the next, and what becomes of a save that's old or damaged.
import json
import test_tabs { css, open_tab, wait }
import ./rules/transfer { Saved }
import ./testing/saves { save_of, store_save, store_stamps }
import ./testing/volunteer {
  at_the_machine, come_back, counters_logged, few_frames, hand_in, is_repaired, notices, open_box,
  open_page, record_both_sides, repair, repair_the_flood, run, settings_shown, stamps_shown,
  summary, thread, wound,
}

with test_tabs

test "a transfer waits in its box, and isn't given up without a question" {
  tab = at_the_machine()
  tab.click("Record")
  wait(2s)
  before = wound(tab)
  tab.click("Shelf")
  expect stamps_shown(tab) == ["Under way"]
  open_box(tab, "The flood")
  tab.click("Shelf")
  wait(5s)
  open_box(tab, "The net loft")
  expect wound(tab) == before

  tab.click("Start over")
  tab.click("Give it up")
  expect tab.value("Wind by hand") == "0" and tab.count(css(".pins button")) == 0
  tab.click("Transfer")
  expect wound(tab) == (592, 0) and tab.is_disabled("Record")
}

test "each box keeps its transfer through reloads, finished or not, until it's given up" {
  set_time_limit(3m)
  tab = at_the_machine()
  tab.click("3¾ ips")
  run(tab, "Record", 21s)
  tab.reload()
  expect tab.texts(css(".carton-net_loft .stamp")) == ["Under way"]
  repair_the_flood(tab)
  expect stamps_shown(tab) == ["Under way", "Under way"]
  open_box(tab, "The net loft")
  expect tab.is_disabled("Stop") and tab.has_text(css(".counter"), "Side A")
  expect wound(tab) == (0, 592) and settings_shown(tab) == ["Track 1", "Track 2", "3¾ ips"]
  tab.click("Map")
  expect summary(tab) == ["Unfinished", "3 of 6", "14.1 s", "14.2 s", "0.0 s"]

  for key in ["Transfer", "Flip reel"] { tab.click(key) }
  run(tab, "Record", 21s)
  tab.reload()
  expect tab.texts(css(".carton-net_loft .stamp")) == ["Archive quality"]
  open_box(tab, "The net loft")
  expect summary(tab) == ["Archive quality", "6 of 6", "28.2 s", "0.0 s", "0.0 s"]
  expect tab.texts(css(".words")).count(words => not words.contains("·")) == 6
  expect counters_logged(tab) == ["0 to 592", "0 to 592"]

  map = tab.screen()
  for key in ["Start over", "Keep it"] { tab.click(key) }
  expect tab.screen() == map
  for key in ["Start over", "Give it up"] { tab.click(key) }
  come_back(tab)
  expect not is_repaired(tab, "319") and tab.has_text(css(".splice.stack"), "brown and crazed")
  tab.click("Shelf")
  expect stamps_shown(tab) == ["Archive quality", "Under way"]
  open_box(tab, "The net loft")
  repair(tab)
  tab.click("Shelf")
  expect tab.texts(css(".carton-net_loft .stamp")) == ["Archive quality", "Under way"]
  open_box(tab, "The flood")
  expect is_repaired(tab, "146")
}

test "a snapped tape is still in two after a reload, and its tear outlasts the repair" {
  set_time_limit(3m)
  tab = open_page()
  thread(tab)
  tab.click("3¾ ips")
  run(tab, "Record", 12s)
  come_back(tab)
  expect wound(tab) == (273, 319) and tab.is_disabled("Record")
  tab.click("Take it to the bench")
  repair(tab)
  come_back(tab)
  tab.click("Thread")
  expect tab.count(css(".steps .done")) == 0
  thread(tab)
  for _ in 0..3 {
    run(tab, "Record", 21s)
    tab.click("Flip reel")
  }

  come_back(tab)
  expect summary(tab) == ["Words lost", "4 of 6", "26.6 s", "1.6 s", "13.3 s"]
  expect tab.texts(css("tbody td")).last() == "played 13.3 s again"
  expect tab.texts(css(".finding"))[1] == "Missed: partly torn, then 4.5 s played again"
  expect tab.count(css(".tape .fate-replayed")) == 4 and tab.count(css(".tape .fate-torn")) == 2
}

test "the splices looked at and half a threading are kept, but half a repair starts again" {
  set_time_limit(3m)
  tab = open_page()
  tab.type("Wind by hand", "130")
  wait(1s)
  tab.type("Wind by hand", "319")
  for key in ["Repair this splice", "Swab it off with alcohol", "Thread", "Tension arm"] {
    tab.click(key)
  }

  tab.reload()
  expect stamps_shown(tab) == []
  open_box(tab, "The net loft")
  expect tab.count(css(".steps .done")) == 1 and tab.count(css(".alert.warning")) == 0
  for key in ["Inspect", "Look at splice 2"] { tab.click(key) }
  wait(2s)
  repair(tab)
}

test "a tab that goes while the tape runs loses a second at most, and its log agrees" {
  set_time_limit(3m)
  first = at_the_machine()
  run(first, "Wind on", 3s)
  for key in ["Flip reel", "Track 2", "Record"] { first.click(key) }
  wait(each(1400ms, 2950ms))
  reached = wound(first).1
  if each(true, false) { first.close() } else { first.reload() }

  tab = open_page()
  (left, right) = wound(tab)
  expect reached - 60 <= right <= reached and left + right == 592
  expect tab.is_disabled("Stop") and tab.has_text(css(".counter"), "Side B")
  expect settings_shown(tab) == ["Track 1", "7½ ips"]
  tab.click("Map")
  expect counters_logged(tab) == ["0 to {right}"]
}

test "the unmarked box keeps its reel until another is asked for" {
  set_time_limit(3m)
  tab = open_page()
  expect not tab.is_visible("Another reel")
  come_back(tab, box: "Unmarked box")
  length = tab.attribute("Wind by hand", "max")
  come_back(tab, box: "Unmarked box")
  expect tab.attribute("Wind by hand", "max") == length
  thread(tab)
  run(tab, "Listen", 1s)
  before = tab.screen()
  come_back(tab, box: "Unmarked box")
  for key in ["Another reel", "Keep it"] { tab.click(key) }
  expect tab.screen() == before

  for key in ["Another reel", "Give it up"] { tab.click(key) }
  come_back(tab, box: "Unmarked box")
  expect tab.attribute("Wind by hand", "max") != length
  tab.click("Another reel")
  expect not tab.is_visible("Give it up")
}

// This text was saved by the page as it was before there were solos.
const older_save = `{"seed":330359800,"splices":[{"at":315,"joint":"yellowed","has_torn":false},`
  + `{"at":547,"joint":"brittle","has_torn":false},{"at":852,"joint":"brittle","has_torn":false}],`
  + `"parts_threaded":5,"setup":{"side":"a","speed":"fast","switches":{"are_on":[true,true,false,`
  + `false]}},"counter":60,"passes":[{"setup":{"side":"a","speed":"fast","switches":{"are_on":[true,`
  + `true,false,false]}},"span":{"from":0,"to":60},"is_recording":true}],"inspected":{"to":0,`
  + `"splices":[]},"stage":"transfer","revision":12}`

test "an older save comes back as an ordinary transfer, and going solo asks and draws a new reel" {
  set_time_limit(2m)
  tab = open_tab("/")
  store_save(tab, :unmarked, older_save)
  come_back(tab, box: "Unmarked box")
  expect tab.has_text(css(".counter"), "0993 + right reel 0060 = 1053")
  expect tab.is_visible(css(".lamps")) and tab.is_visible("0 of 5 passages preserved")
  before = tab.screen()
  for key in ["Go solo", "Keep it"] { tab.click(key) }
  expect tab.screen() == before and save_of(tab, :unmarked) == older_save

  for key in ["Go solo", "Give it up"] { tab.click(key) }
  expect tab.is_visible("Label") and tab.attribute("Wind by hand", "max") != "1053"
  tab.click("Another reel")
  expect tab.is_visible("Map") and not tab.is_visible("Label")
}

// Browsers already hold these keys and names, whatever the code now calls them.
test "a solo that lost words is saved under the keys, and in the text, that it always has been" {
  set_time_limit(3m)
  tab = open_page(frame_rate: few_frames)
  tab.click("Go solo")
  thread(tab)
  tab.click("3¾ ips")
  run(tab, "Record", 12s)
  tab.click("Take it to the bench")
  repair(tab)
  thread(tab)
  record_both_sides(tab)
  hand_in(tab, ["A / 1+2 / 3¾"])
  expect tab.stored_keys(:local).sorted() == ["is-muted", "stamps", "transfer/net_loft"]
  expect tab.stored(:local, "stamps") == `[{"carton":"net_loft","grade":"damaged"}]`

  text = save_of(tab, :net_loft) else panic("it was saved")
  numbers = json.decode<Saved>(text)
  side_a = `{"side":"a","speed":"medium","switches":{"are_on":[true,true,false,false]}}`
  side_b = side_a.replace(`"a"`, `"b"`)
  whole_side = `"span":{"from":0,"to":592},"is_recording":true`
  expect text
    == [
      `{"seed":` + "{numbers.seed}",
      `"splices":[{"at":130,"joint":"firm","has_torn":false}`,
      `{"at":319,"joint":"renewed","has_torn":true}]`,
      `"parts_threaded":5,"setup":` + side_b,
      `"counter":592,"passes":[{"setup":` + side_a,
      whole_side + `},{"setup":` + side_b,
      whole_side + `}],"inspected":{"to":319,"splices":[1]},"stage":"map"`,
      `"solo":{"lines":[` + side_a + `],"preserved":4}`,
      `"revision":` + "{numbers.revision}",
      `"work_count":` + "{numbers.work_count}" + `}`,
    ].join(",")
}

test "a box whose save is unreadable or impossible starts afresh, alone, and says so" {
  set_time_limit(2m)
  tab = at_the_machine()
  store_stamps(tab, `[{"carton":"flood","grade":"complete"}]`)
  run(tab, "Record", 1s)
  tab.click("Shelf")
  repair_the_flood(tab)
  saved = save_of(tab, :flood) else panic("the repair was saved")
  damaged: Text = each(saved.first_bytes(40), saved.replace(`"counter":0`, `"counter":1219`))
  store_save(tab, :flood, damaged)
  if each(true, false) { tab.reload() }

  notice = "What was saved for “The flood” is damaged, so that box starts afresh."
  expect notices(tab) == [notice] and stamps_shown(tab) == ["Under way", "Complete"]
  open_box(tab, "The net loft")
  expect notices(tab) == [] and wound(tab) == (532, 60)
  tab.click("Shelf")
  open_box(tab, "The flood")
  expect notices(tab) == [notice] and tab.count(css(".pins button")) == 0
  tab.click("Shelf")
  expect notices(tab) == []
}
