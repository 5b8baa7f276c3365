// What becomes of work that the browser wouldn't save, when another tab uses the same box.
import test_tabs { BrowserTab, css, open_tab }
import ./views/volunteer {
  add_line, at_the_machine, come_back, hand_in, notices, open_box, record_both_sides, run,
  solo_at_the_machine, summary, verdict, wound,
}

with test_tabs

const wont_save = "This browser won't save your work. You can carry on, but a reload or closing "
  + "the tab will lose what isn't saved."

const is_gone =
  "Another tab changed “The net loft”, so the work that this tab couldn't save " + "there is gone."

fn marks_on(tab: BrowserTab, carton: Str) -> List<Text> {
  tab.texts(css(".carton-{carton} :is(.stamp, .count)"))
}

// This tab is at the shelf, and the storage is full.
fn with_side_b_unsaved() -> BrowserTab {
  tab = at_the_machine()
  tab.set_frame_rate(4)
  tab.click("3¾ ips")
  run(tab, "Record", 21s)
  tab.click("Flip reel")
  tab.set_storage_full(true)
  run(tab, "Record", 21s)
  tab.click("Shelf")
  tab
}

fn another_tab() -> BrowserTab {
  tab = open_tab("/")
  tab.set_frame_rate(4)
  tab
}

test "a tab keeps its unsaved passes when another only looks, and saves them at its next change" {
  set_time_limit(3m)
  (second, first) = (another_tab(), with_side_b_unsaved())
  is_elsewhere = each(false, true)
  if is_elsewhere { open_box(first, "The flood") }
  first.set_storage_full(false)
  open_box(second, "The net loft")
  second.click("Map")
  expect summary(second)[1] == "3 of 6"

  if is_elsewhere { first.click("Shelf") }
  finished: List<Text> = ["Archive quality", "6 of 6 preserved"]
  expect marks_on(first, "net_loft") == finished and notices(first) == [wont_save]
  open_box(first, "The net loft")
  expect notices(first) == [] and summary(second)[1] == "6 of 6"
  first.reload()
  expect marks_on(first, "net_loft") == finished
}

test "an unsaved verdict isn't undone when another tab looks at the solo" {
  set_time_limit(3m)
  (second, first) = (another_tab(), solo_at_the_machine())
  record_both_sides(first)
  first.click("Label")
  add_line(first, "A / 1+2 / 3¾")
  first.set_storage_full(true)
  hand_in(first, ["B / 3+4 / 3¾"])
  given = verdict(first)
  expect given[..3] == ["Not passed", "6 of 6", "A / 1+2 / 3¾ Right"]
  expect given[3].starts_with("B / 3+4 / 3¾ Wrong") and given[4..] == ["B / 1+2 / 3¾ Missing"]

  first.set_storage_full(false)
  open_box(second, "The net loft")
  for stage in ["Inspect", "Label"] { second.click(stage) }
  expect verdict(first) == given
  first.click("Transfer")
  expect second.is_visible("Map") and verdict(second) == given
  come_back(first)
  expect verdict(first) == given
}

test "when both tabs have worked, the saved transfer wins, and the tab that lost is told" {
  set_time_limit(3m)
  (second, first) = (another_tab(), with_side_b_unsaved())
  first.set_storage_full(false)
  open_box(second, "The net loft")
  run(second, "Record", 3500ms)
  expect wound(second).1 == 105 and notices(second) == []
  expect marks_on(first, "net_loft") == ["Archive quality", "Under way", "3 of 6 preserved"]
  expect notices(first) == [wont_save, is_gone]

  open_box(first, "The flood")
  expect notices(first) == []
  first.click("Shelf")
  if each(false, true) { first.reload() }
  expect notices(first) == [is_gone]
  open_box(first, "The net loft")
  expect notices(first) == [is_gone] and wound(first).1 == 105
  first.click("Shelf")
  expect notices(first) == [] and notices(second) == []
  first.reload()
  expect notices(first) == []
  expect marks_on(first, "net_loft") == ["Archive quality", "Under way", "3 of 6 preserved"]
}
