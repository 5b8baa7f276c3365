import test_tabs { css, open_tab, wait }
import ../testing/saves { all_saved, store_passed, store_save, store_stamps }
import ../testing/volunteer {
  at_the_machine, counts_shown, few_frames, hand_in, holds, net_loft_has, open_box, open_page,
  prepare, ready_to_record, record_both_sides, repair, run, stamps_shown, thread, wound,
}

with test_tabs

test "repairs and listening give no count and no line" {
  set_time_limit(2m)
  tab = open_page()
  tab.click("Shelf")
  expect counts_shown(tab) == []
  open_box(tab, "The net loft")
  prepare(tab)
  tab.click("3¾ ips")
  run(tab, "Listen", 21s)
  tab.click("Shelf")
  expect stamps_shown(tab) == ["Under way"] and counts_shown(tab) == []
}

test "a count starts at 0, follows the recording, and outlasts a reload" {
  set_time_limit(2m)
  tab = ready_to_record()
  for (time, counter, preserved) in [(4s, 120, 0), (4s, 240, 1), (13s, 592, 3)] {
    run(tab, "Record", time)
    expect wound(tab).1 == counter
    tab.click("Shelf")
    expect stamps_shown(tab) == ["Under way"] and counts_shown(tab) == net_loft_has(preserved)
    open_box(tab, "The net loft")
  }

  tab.reload()
  expect counts_shown(tab) == net_loft_has(3)
}

test "the line adds up the boxes, and leaves out one whose save is damaged" {
  set_time_limit(3m)
  tab = ready_to_record()
  run(tab, "Record", 21s)
  tab.click("Shelf")
  open_box(tab, "The flood")
  prepare(tab)
  run(tab, "Wind on", 5s)
  tab.click("Flip reel")
  run(tab, "Record", 21s)
  tab.click("Shelf")
  expect counts_shown(tab)
    == ["So far: 6 of 10 passages preserved, on 2 reels.", "3 of 6 preserved", "3 of 4 preserved"]

  open_box(tab, "Used twice")
  prepare(tab)
  run(tab, "Record", 500ms)
  expect wound(tab).1 == 30
  tab.click("Shelf")
  expect counts_shown(tab)[0] == "So far: 6 of 17 passages preserved, on 3 reels."
  expect tab.texts(css(".carton-flood .count")) == ["3 of 4 preserved"]
  expect tab.texts(css(".carton-reused .count")) == ["0 of 7 preserved"]

  store_save(tab, :flood, "damaged")
  if each(true, false) { tab.reload() }
  expect counts_shown(tab)
    == ["So far: 3 of 13 passages preserved, on 2 reels.", "3 of 6 preserved", "0 of 7 preserved"]
}

test "a count goes when its transfer is given up, and the stamp stays" {
  set_time_limit(3m)
  tab = at_the_machine(frame_rate: few_frames)
  record_both_sides(tab)
  tab.click("Shelf")
  expect stamps_shown(tab) == ["Archive quality"] and counts_shown(tab) == net_loft_has(6)
  open_box(tab, "The net loft")
  for key in ["Start over", "Keep it", "Shelf"] { tab.click(key) }
  expect stamps_shown(tab) == ["Archive quality"] and counts_shown(tab) == net_loft_has(6)
  open_box(tab, "The net loft")
  for key in ["Start over", "Give it up", "Shelf"] { tab.click(key) }
  expect stamps_shown(tab) == ["Archive quality"] and counts_shown(tab) == []

  open_box(tab, "The net loft")
  prepare(tab)
  tab.click("3¾ ips")
  run(tab, "Record", 21s)
  tab.click("Shelf")
  expect stamps_shown(tab) == ["Archive quality", "Under way"]
  expect counts_shown(tab) == net_loft_has(3)
}

test "the unmarked box counts its own reel's passages, until another reel is asked for" {
  set_time_limit(3m)
  tab = ready_to_record()
  run(tab, "Record", 21s)
  tab.click("Shelf")
  open_box(tab, "Unmarked box")
  thread(tab)
  tab.click("3¾ ips")
  run(tab, "Record", 750ms)
  expect 0 < wound(tab).1 < 30
  tab.click("Map")
  passages = tab.count(css(".entry"))
  tab.click("Shelf")
  expect counts_shown(tab) == [
    "So far: 3 of {6 + passages} passages preserved, on 2 reels.",
    "3 of 6 preserved",
    "0 of {passages} preserved",
  ]

  open_box(tab, "Unmarked box")
  tab.click("Another reel")
  expect tab.is_visible("Your repairs and passes on “Unmarked box” will be forgotten.")
  for key in ["Give it up", "Shelf"] { tab.click(key) }
  expect counts_shown(tab) == net_loft_has(3)
}

test "a torn passage isn't counted as preserved, but is still among those on the reel" {
  set_time_limit(3m)
  tab = open_page(frame_rate: few_frames)
  thread(tab)
  tab.click("3¾ ips")
  run(tab, "Record", 12s)
  tab.click("Shelf")
  expect counts_shown(tab) == net_loft_has(1)

  open_box(tab, "The net loft")
  tab.click("Take it to the bench")
  repair(tab)
  thread(tab)
  record_both_sides(tab)
  tab.click("Shelf")
  expect stamps_shown(tab) == ["Words lost"] and counts_shown(tab) == net_loft_has(4)
}

test "a screen reader gets the count as part of the box's button" {
  set_time_limit(2m)
  tab = ready_to_record()
  run(tab, "Record", 7s)
  tab.click("Shelf")
  expect tab.name_of(css(".carton-net_loft"))
    == "1 Under way The net loft Speed, and the other side 1 of 6 preserved"
}

test "leaving a running tape for the shelf counts what was recorded since the last save" {
  set_time_limit(2m)
  (first, second) = (ready_to_record(), open_tab("/"))
  run(first, "Record", 5750ms)
  first.click("Record")
  wait(300ms)
  expect wound(first).1 >= 180 and counts_shown(second) == net_loft_has(0)
  always(
    () => not first.is_visible(css(".shelf")) or counts_shown(first) == net_loft_has(1),
    () => first.click("Shelf"),
  )
  expect counts_shown(first) == net_loft_has(1) and counts_shown(second) == net_loft_has(1)
}

test "showing the counts saves nothing, even of a finished box that has yet to be stamped" {
  set_time_limit(3m)
  tab = at_the_machine(frame_rate: few_frames)
  record_both_sides(tab)
  store_stamps(tab, "[]")
  store_save(tab, :flood, "damaged")
  saved = all_saved(tab)

  tab.click("Shelf")
  other = open_tab("/")
  tab.reload()
  wait(2s)
  expect counts_shown(tab) == net_loft_has(6) and counts_shown(other) == net_loft_has(6)
  expect all_saved(tab) == saved
}

test "a solo is left out of the counts and the line until it's handed in" {
  set_time_limit(3m)
  (tab, shelf) = (ready_to_record(), open_tab("/"))
  run(tab, "Record", 1s)
  expect counts_shown(shelf) == net_loft_has(0)
  for key in ["Go solo", "Give it up", "Shelf"] { tab.click(key) }
  open_box(tab, "The net loft")
  prepare(tab)
  tab.click("3¾ ips")
  always(() => counts_shown(shelf) == [], () => run(tab, "Record", 21s))

  tab.click("Shelf")
  open_box(tab, "Used twice")
  thread(tab)
  run(tab, "Record", 500ms)
  tab.reload()
  expect counts_shown(tab) == ["So far: 0 of 7 passages preserved, on 1 reel.", "0 of 7 preserved"]
  expect not tab.name_of(css(".carton-net_loft")).contains("preserved")

  open_box(tab, "The net loft")
  hand_in(tab, ["A / 1+2 / 3¾"])
  expect counts_shown(shelf)
    == ["So far: 3 of 13 passages preserved, on 2 reels.", "3 of 6 preserved", "0 of 7 preserved"]
  for key in ["Transfer", "Flip reel"] { tab.click(key) }
  run(tab, "Record", 21s)
  expect counts_shown(shelf)
    == ["So far: 6 of 13 passages preserved, on 2 reels.", "6 of 6 preserved", "0 of 7 preserved"]
}

test "a count and the line fit, and cover nothing, at any width" {
  set_time_limit(3m)
  tab = ready_to_record()
  store_stamps(tab, `[{"carton":"net_loft","grade":"archival"}]`)
  store_passed(tab, :net_loft, text: each("true", "false"))
  run(tab, "Record", 21s)
  tab.click("Shelf")
  expect stamps_shown(tab).reversed()[..2] == ["Under way", "Archive quality"]
  expect counts_shown(tab) == net_loft_has(3)
  for width in [360, 520, 900, 1280] {
    tab.resize(width, 740)
    expect not tab.overflows_horizontally(css("html, .so-far, .label, .count"))
    (box, line) = (tab.bounding_box(css(".carton-net_loft")), tab.bounding_box(css(".so-far")))
    (count, lesson) =
      (tab.bounding_box(css(".count")), tab.bounding_box(css(".carton-net_loft small")))
    parts = tab.bounding_boxes(css(".carton-net_loft :is(.number, .stamp, strong, small)"))
    expect holds(box, count) and count.y >= lesson.y + lesson.height
    expect parts.filter(part => part.overlaps(count) or not holds(box, part)) == []
    expect line.y + line.height <= box.y
  }
}
