import test_tabs { BrowserTab, css }
import ../testing/volunteer { add_line, come_back, label_shown, open_page }

with test_tabs

fn at_the_label() -> BrowserTab {
  tab = open_page()
  for key in ["Go solo", "Label"] { tab.click(key) }
  tab
}

fn refusals(tab: BrowserTab) -> List<Text> { tab.texts(css(".labeling .alert")) }

test "lines are added, kept and removed, and a repeat or one with no track is refused" {
  set_time_limit(2m)
  tab = at_the_label()
  expect tab.is_visible("It has no lines yet.")
  add_line(tab, "B / 1+2 / 3¾")
  come_back(tab)
  add_line(tab, "A / 1+2 / 3¾")
  expect refusals(tab) == []
  tab.click("Add line")
  expect refusals(tab) == ["That line is on the label already."]
  tab.click("Track 1")
  expect refusals(tab) == []
  add_line(tab, "A / / 3¾")
  expect refusals(tab) == ["A line needs at least one track."]
  expect label_shown(tab) == ["B / 1+2 / 3¾", "A / 1+2 / 3¾"]

  tab.click("Remove B / 1+2 / 3¾")
  come_back(tab)
  expect label_shown(tab) == ["A / 1+2 / 3¾"]
}

test "a thirteenth line is refused until there's room, and a full label fits a phone" {
  set_time_limit(3m)
  tab = at_the_label()
  tab.resize(360, 740)
  for tracks in ["1", "2+4", "3", "1+2+3+4"] {
    for speed in ["1⅞", "3¾", "7½"] { add_line(tab, "A / {tracks} / {speed}") }
  }

  add_line(tab, "B / 1 / 7½")
  expect refusals(tab) == ["The label has room for only twelve lines. Remove one first."]
  expect label_shown(tab).size == 12 and not tab.overflows_horizontally(css("html, .stages, li"))
  for key in ["Remove A / 2+4 / 3¾", "Add line"] { tab.click(key) }
  expect refusals(tab) == [] and label_shown(tab).last() == "B / 1 / 7½"
}
