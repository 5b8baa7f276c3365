import test_tabs { BrowserTab, css }
import ../testing/volunteer {
  at_the_machine, counts_shown, net_loft_has, open_page, ready_to_record, repair, run, stamps_shown,
  summary, thread, wound,
}

with test_tabs

test "there's no map until something has been recorded" {
  tab = at_the_machine()
  run(tab, "Listen", 2s)
  tab.click("Map")
  expect tab.is_visible("There's nothing to map yet")
}

test "the map reports what was captured, missed and played again" {
  set_time_limit(3m)
  tab = at_the_machine()
  tab.click("3¾ ips")
  run(tab, "Record", 21s)
  tab.click("Flip reel")
  tab.click("7½ ips")
  run(tab, "Record", 11s)
  tab.click("Flip reel")
  run(tab, "Listen", 11s)
  tab.click("Map")

  // Edith says 211 letters and Tom says 212, at 15 a second.
  expect tab.texts(css(".summary h2, .summary dd"))
    == ["Unfinished", "3 of 6", "14.1 s", "14.2 s", "14.1 s"]
  expect tab.texts(css(".finding")) == [
    "Preserved, then 4.4 s played again",
    "Preserved, then 5.3 s played again",
    "Preserved, then 4.4 s played again",
    "Missed: recorded too fast",
    "Missed: recorded too fast",
    "Missed: recorded too fast",
  ]

  expect tab.texts(css(".words"))[2]
    == "When the Petrel was lost, one net washed in. It had my knot in it."
  expect tab.texts(css(".words"))[4].starts_with("····· ······ ····")
  expect tab.count(css(".tape .fate-replayed")) == 3 and tab.count(css(".tape .fate-garbled")) == 3
  expect tab.texts(css("tbody td")).chunks(7).map(cells => cells.join("|")) == [
    "1|Recorded|A|3¾ ips|1 + 2|0 to 592|captured 14.1 s",
    "2|Recorded|B|7½ ips|1 + 2|0 to 592|sounded too fast",
    "3|Listened|A|7½ ips|1 + 2|0 to 592|sounded too fast, played 14.1 s again",
  ]

  expect tab.texts(css(".tag"))[2..4] == ["3 ▶ at 3¾", "◀ 4 at 3¾"]
  tab.click("Side B up")
  expect tab.texts(css(".tag"))[2..4] == ["◀ 3 at 3¾", "4 ▶ at 3¾"]
  tab.click("How to capture passage 4")
  expect tab.has_text(
    css("details"),
    "side B up, record tracks 1–2 alone at 3¾ ips, from 48 to 198",
  )
}

test "a pass with every track off is logged, but captures nothing and plays no passage" {
  set_time_limit(2m)
  tab = ready_to_record()
  for key in ["Track 1", "Track 2"] { tab.click(key) }
  run(tab, "Record", 21s)
  tab.click("Map")
  expect tab.texts(css("tbody td"))
    == ["1", "Recorded", "A", "3¾ ips", "none", "0 to 592", "captured nothing new"]
  expect summary(tab) == ["Unfinished", "0 of 6", "0.0 s", "28.2 s", "0.0 s"]
  expect tab.texts(css(".finding")) == List<Text>.filled(6, "Missed: never played")
  tab.click("Shelf")
  expect stamps_shown(tab) == ["Under way"] and counts_shown(tab) == net_loft_has(0)
}

test "each needless play counts in the summary, the passage's line and the box's stamp" {
  set_time_limit(3m)
  tab = at_the_machine()
  tab.click("3¾ ips")
  run(tab, "Record", 21s)
  for _ in 0..5 {
    run(tab, "Rewind", 3s)
    run(tab, "Listen", 3.3s)
    expect wound(tab).1 == 99
  }

  tab.click("Flip reel")
  run(tab, "Rewind", 3s)
  run(tab, "Record", 21s)
  tab.click("Map")
  expect tab.texts(css("tbody td")).count(cell => cell == "played 1.7 s again") == 5
  expect tab.texts(css(".summary h2, .summary dd"))
    == ["Complete", "6 of 6", "28.2 s", "0.0 s", "8.5 s"]
  expect tab.texts(css(".finding"))[..2] == ["Preserved, then 8.5 s played again", "Preserved"]
  tab.click("Shelf")
  expect tab.texts(css(".carton .stamp")) == ["Complete"]
}

test "a missed passage isn't blamed on a mistake that was put right" {
  set_time_limit(2m)
  tab = at_the_machine()
  run(tab, "Record", 1.5s)
  run(tab, "Rewind", 1s)
  for (speed, time) in [("3¾ ips", 4s), ("1⅞ ips", 1s), ("3¾ ips", 3s)] {
    tab.click(speed)
    run(tab, "Record", time)
  }

  tab.click("Map")
  expect tab.texts(css("tbody td")).chunks(7).map(cells => cells[5..].join("|")) == [
    "0 to 90|sounded too fast",
    "0 to 120|captured 2.4 s",
    "120 to 135|sounded too slow",
    "135 to 225|captured 1.8 s",
  ]

  expect tab.texts(css(".finding"))[0] == "Missed: partly recorded too slow"
}

test "a take with three faults is told of with commas, and counts for nothing" {
  set_time_limit(2m)
  tab = at_the_machine()
  tab.click("Track 3")
  run(tab, "Record", 11s)
  tab.click("Map")
  expect tab.texts(css("tbody td")).last() == "sounded backward, too fast and mixed"
  expect tab.texts(css(".finding"))
    == List<Text>.filled(3, "Missed: recorded too fast and mixed")
      + List<Text>.filled(3, "Missed: recorded backward, too fast and mixed")
  tab.click("Shelf")
  expect counts_shown(tab) == net_loft_has(0)
}

test "on side B, the map's labels and the log's counter turn over too" {
  set_time_limit(2m)
  tab = at_the_machine()
  run(tab, "Wind on", 3s)
  tab.click("Flip reel")
  tab.click("3¾ ips")
  run(tab, "Record", 7s)
  counter = wound(tab).1
  tab.click("Map")
  expect tab.texts(css("tbody td"))
    == ["1", "Recorded", "B", "3¾ ips", "1 + 2", "0 to {counter}", "captured 5.0 s"]
  expect tab.bounding_boxes(css(".tag"))[3] == tab.bounding_box(css(".tape .fate-captured"))
  tab.click("Side A up")
  expect tab.bounding_boxes(css(".tag"))[3] == tab.bounding_box(css(".tape .fate-captured"))
}

test "a snap costs only the words beside it, and the repair keeps what was recorded" {
  set_time_limit(3m)
  tab = open_page()
  thread(tab)
  tab.click("3¾ ips")
  run(tab, "Record", 12s)
  tab.click("Take it to the bench")
  repair(tab)
  thread(tab)
  expect tab.is_visible("1 of 6 passages preserved")
  run(tab, "Record", 10s)
  tab.click("Flip reel")
  run(tab, "Record", 21s)
  tab.click("Map")

  // The tear is 24 steps long, which is 0.8 s of passage 2 and 0.8 s of passage 5.
  expect tab.texts(css(".summary h2, .summary dd"))
    == ["Words lost", "4 of 6", "26.6 s", "1.6 s", "0.0 s"]
  expect tab.texts(css(".finding")) == [
    "Preserved",
    "Missed: partly torn",
    "Preserved",
    "Preserved",
    "Missed: partly torn",
    "Preserved",
  ]
  expect tab.texts(css(".words"))[1]
    == "Every family had its own knot. You could tell who h·· ······ · ·et in the dark."
  expect tab.count(css(".tape .fate-torn")) == 2 and tab.count(css(".entry details")) == 0
  tab.click("Shelf")
  expect tab.texts(css(".carton .stamp")) == ["Words lost"]
}

// The log's second line has three faults and a needless play.
fn map_with_a_long_line() -> BrowserTab {
  tab = at_the_machine()
  tab.click("3¾ ips")
  run(tab, "Record", 7s)
  run(tab, "Rewind", 2s)
  for key in ["Track 3", "Track 4", "7½ ips"] { tab.click(key) }
  run(tab, "Record", 4s)
  tab.click("Map")
  tab
}

test "a long line of the log can be read to its end on a tablet" {
  set_time_limit(2m)
  tab = map_with_a_long_line()
  tab.resize(820, 1180)
  line = css("td", text: "sounded backward, too fast and mixed, played 4.4 s again")
  expect not tab.overflows_horizontally(line)
}

test "none of the map's words are cut off, at any width" {
  set_time_limit(3m)
  tab = map_with_a_long_line()
  var cut_off_at = List<Int>()
  for width in 360..=1320 by 40 {
    tab.resize(width, 800)
    if tab.overflows_horizontally(css(".report :is(h2, h3, p, dd, li, td), html")) {
      cut_off_at.push(width)
    }
  }

  expect cut_off_at == []
}
