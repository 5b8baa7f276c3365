import test_tabs { css }
import ../testing/volunteer {
  come_back, few_frames, hand_in, open_box, open_page, record_both_sides, repair, run,
  solo_at_the_machine, stamps_shown, summary, thread, verdict, wound,
}

with test_tabs

const side_a = "A / 1+2 / 3¾"
const side_b = "B / 1+2 / 3¾"
const both_right: List<Text> = ["{side_a} Right", "{side_b} Right"]

test "a whole reel isn't passed with a line that's wrong or missing" {
  set_time_limit(3m)
  tab = solo_at_the_machine()
  record_both_sides(tab)
  cases: List<(List<Str>, List<Text>)> = [
    (
      [side_a, "A / 3+4 / 3¾"],
      ["{side_a} Right", "A / 3+4 / 3¾ Wrong. Seen from the wrong side", "{side_b} Missing"],
    ),
    (["A / 1 / 3¾", side_b], ["A / 1 / 3¾ Wrong", "{side_b} Right", "{side_a} Missing"]),
    ([side_a, side_b, "A / 1+2 / 7½"], both_right + ["A / 1+2 / 7½ Wrong"]),
  ]

  (lines, marked) = cases[each(0..3)]
  hand_in(tab, lines)
  expect verdict(tab)[..2] == ["Not passed", "6 of 6"] and verdict(tab)[2..] == marked
  tab.click("Shelf")
  expect stamps_shown(tab) == ["Archive quality"]
}

test "what a solo missed can be rescued with all the help, and its verdict stands" {
  set_time_limit(4m)
  tab = solo_at_the_machine()
  tab.click("3¾ ips")
  run(tab, "Record", 21s)
  hand_in(tab, [side_a, side_b])
  given = verdict(tab)
  expect given[..2] == ["Not passed", "3 of 6"] and given[2..] == both_right
  expect summary(tab)[0] == "Unfinished" and tab.is_focused(css("#verdict"))
  expect tab.texts(css("main h2"))[0] == "Not passed"
  tab.click("Shelf")
  expect stamps_shown(tab) == ["Under way"]

  open_box(tab, "The net loft")
  tab.click("Transfer")
  expect [".lamps", ".pace", ".coach"].all(help => tab.is_visible(css(help)))
  tab.click("Flip reel")
  run(tab, "Record", 21s)
  tab.click("Map")
  expect summary(tab)[..2] == ["Archive quality", "6 of 6"] and verdict(tab) == given
  tab.reload()
  expect stamps_shown(tab) == ["Archive quality"]
  open_box(tab, "The net loft")
  expect verdict(tab) == given
}

test "a take that carries on from the last one before hand-in doesn't change the verdict" {
  set_time_limit(3m)
  tab = solo_at_the_machine()
  tab.click("3¾ ips")
  run(tab, "Record", 7s)
  hand_in(tab, [side_a])
  tab.click("Transfer")
  run(tab, "Record", 14s)
  come_back(tab)
  tab.click("Map")
  expect tab.count(css("tbody tr")) == 1 and summary(tab)[1] == "3 of 6"
  expect verdict(tab)[1] == "1 of 6"
}

test "needless plays cost a solo only its grade" {
  set_time_limit(3m)
  tab = solo_at_the_machine()
  record_both_sides(tab)
  tab.click("Flip reel")
  run(tab, "Listen", 21s)
  hand_in(tab, [side_a, side_b])
  expect verdict(tab)[..2] == ["Passed solo", "6 of 6"]
  expect summary(tab) == ["Complete", "6 of 6", "28.2 s", "0.0 s", "14.1 s"]
}

test "a solo that lost words to a snap isn't passed" {
  set_time_limit(3m)
  tab = open_page(frame_rate: few_frames)
  tab.click("Go solo")
  thread(tab)
  tab.click("3¾ ips")
  run(tab, "Record", 12s)
  tab.click("Take it to the bench")
  repair(tab)
  thread(tab)
  record_both_sides(tab)
  hand_in(tab, [side_a, side_b])
  expect verdict(tab)[..2] == ["Not passed", "4 of 6"] and verdict(tab)[2..] == both_right
  expect summary(tab)[0] == "Words lost"
}

test "The flood needs a line for each of its speeds" {
  set_time_limit(3m)
  tab = solo_at_the_machine(box: "The flood")
  run(tab, "Wind on", 5s)
  tab.click("Flip reel")
  run(tab, "Record", 16s)
  expect wound(tab).1 == 960
  tab.click("3¾ ips")
  run(tab, "Record", 9s)
  (fast, medium) = ("B / 1+2+3+4 / 7½", "B / 1+2+3+4 / 3¾")
  if each(true, false) {
    hand_in(tab, [fast, medium])
    expect verdict(tab) == ["Passed solo", "4 of 4", "{fast} Right", "{medium} Right"]
  } else {
    hand_in(tab, [fast])
    expect verdict(tab) == ["Not passed", "4 of 4", "{fast} Right", "{medium} Missing"]
  }
}

test "a moment of Used twice's leader isn't passed, and its long verdict fits a phone" {
  set_time_limit(3m)
  tab = solo_at_the_machine(box: "Used twice")
  tab.resize(360, 740)
  run(tab, "Record", 500ms)
  expect wound(tab).1 == 30
  hand_in(tab, ["A / 1+2 / 7½"])
  expect verdict(tab) == [
    "Not passed",
    "0 of 7",
    "A / 1+2 / 7½ Wrong",
    "A / 1 / 1⅞ Missing",
    "A / 2 / 3¾ Missing",
    "A / 2 / 7½ Missing",
    "B / 1+2 / 3¾ Missing",
    "B / 1+2 / 7½ Missing",
  ]

  expect tab.bounding_box(css("#verdict")).y >= 0.0
  expect not tab.overflows_horizontally(css("html, .verdict :is(h2, p, li)"))
}
