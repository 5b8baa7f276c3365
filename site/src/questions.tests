// What asks before it gives up a transfer, and what the box has afterward.
import test_tabs { css }
import ./testing/volunteer { add_line, label_shown, open_page, repair_at, run, thread }

with test_tabs

test "starting over keeps the unmarked box's reel" {
  tab = open_page(box: "Unmarked box")
  length = tab.attribute("Wind by hand", "max")
  tab.click("Start over")
  expect length is not none and tab.attribute("Wind by hand", "max") == length
}

test "a repair alone, or a pass alone, is work that isn't given up without a question" {
  tab = open_page()
  if each(true, false) {
    repair_at(tab, 319)
  } else {
    thread(tab)
    run(tab, "Listen", 1s)
  }

  tab.click("Start over")
  expect tab.is_visible("Give it up")
}

test "a line alone is work, which nothing discards without a question" {
  set_time_limit(2m)
  tab = open_page(box: "Unmarked box")
  for key in ["Go solo", "Label"] { tab.click(key) }
  add_line(tab, "A / 1 / 7½")
  for key in ["Start over", "Another reel", "Go solo"] {
    tab.click(key)
    expect tab.has_text(css("dialog"), "Your repairs, passes and label")
    tab.click("Keep it")
    expect label_shown(tab) == ["A / 1 / 7½"]
  }

  for key in ["Go solo", "Give it up", "Label"] { tab.click(key) }
  expect label_shown(tab) == []
}
