import test_tabs { BrowserTab, css, role, wait }
import ./testing/saves { store_passed, store_stamps }
import ./testing/volunteer {
  add_line, at_the_machine, counts_shown, few_frames, holds, net_loft_has, open_page, repair, run,
  solo_at_the_machine, stamps_shown, summary, thread,
}

with test_tabs

fn stage_shown(tab: BrowserTab) -> Text { tab.name_of(css(".stages [aria-selected=true]")) }

// README.md's first reel follows these steps, without the detours.
test "each stage's own buttons lead a newcomer from the shelf to the top grade, and back" {
  set_time_limit(3m)
  tab = open_page(frame_rate: few_frames)
  for _ in 0..2 {
    tab.click("Wind to the next splice")
    wait(2s)
  }

  repair(tab)
  tab.click("Go on to threading")
  expect stage_shown(tab) == "Thread" and tab.count(css(".alert.warning")) == 0
  for key in ["Transfer", "Go to threading"] { tab.click(key) }
  expect stage_shown(tab) == "Thread"
  thread(tab)
  for key in ["Map", "Go to the machine"] { tab.click(key) }
  expect stage_shown(tab) == "Transfer"

  tab.click("3¾ ips")
  run(tab, "Record", 21s)
  tab.click("See the map")
  expect summary(tab)[..2] == ["Unfinished", "3 of 6"]
  for key in ["Back to the machine", "Flip reel"] { tab.click(key) }
  run(tab, "Record", 21s)
  tab.click("See the map")
  expect summary(tab)[..2] == ["Archive quality", "6 of 6"]
  expect not tab.is_visible("Back to the machine")
  tab.click("Choose another box")
  expect stamps_shown(tab) == ["Archive quality"] and counts_shown(tab) == net_loft_has(6)
}

test "every screen fits a phone" {
  set_time_limit(2m)
  tab = at_the_machine()
  tab.resize(360, 740)
  run(tab, "Record", 2s)
  for screen in ["Inspect", "Thread", "Transfer", "Map", "Shelf"] {
    tab.click(screen)
    expect not tab.overflows_horizontally(css("html"))
  }
}

test "no control lies over another, on any screen of a phone or a laptop" {
  set_time_limit(3m)
  tab = open_page(box: "Used twice")
  tab.resize(each(360, 1280), 800)
  for place in ["732", "102"] { tab.type("Wind by hand", place) }
  for screen in ["Inspect", "Thread", "Transfer", "Map", "Shelf"] {
    tab.click(screen)
    controls = tab.bounding_boxes(css("main button, main input"))
    for index, control in controls {
      expect controls[..index].filter(other => other.overlaps(control)) == []
    }
  }
}

test "pressing things at random breaks nothing" {
  set_time_limit(3m)
  tab = if each(false, true) { at_the_machine() } else { open_page(box: "Unmarked box") }
  tab.run_random_steps(60)
}

test "the unmarked box's extra button fits a phone" {
  set_time_limit(2m)
  tab = open_page(box: "Unmarked box")
  for width in [360, 660, 780] {
    tab.resize(width, 740)
    expect tab.is_visible("Another reel") and not tab.overflows_horizontally(css("html"))
  }
}

test "all four tabs show whole on a phone" {
  set_time_limit(2m)
  tab = open_page()
  tab.resize(360, 740)
  if each(false, true) { tab.click("Go solo") }
  expect tab.count(role(:tab)) == 4 and not tab.overflows_horizontally(css(".stages, .stages > *"))
}

test "a box holds its marks, title and lesson, and nothing covers its number, at any width" {
  set_time_limit(3m)
  tab = at_the_machine()
  store_stamps(tab, `[{"carton":"net_loft","grade":"archival"}]`)
  store_passed(tab, :net_loft)
  for key in ["Go solo", "Give it up", "Shelf"] { tab.click(key) }
  expect stamps_shown(tab) == ["Passed solo", "Archive quality", "Solo, under way"]
  for width in [360, 520, 900, 1280] {
    tab.resize(width, 740)
    for carton in ["net_loft", "flood", "unmarked"] {
      box = tab.bounding_box(css(".carton-{carton}"))
      number = tab.bounding_box(css(".carton-{carton} .number"))
      parts = tab.bounding_boxes(css(".carton-{carton} :is(.stamp, .label)"))
      expect parts.filter(part => part.overlaps(number) or not holds(box, part)) == []
    }
  }
}

test "pressing things at random in a solo breaks nothing" {
  set_time_limit(3m)
  tab = solo_at_the_machine()
  run(tab, "Record", 1s)
  tab.click("Label")
  add_line(tab, "A / 1 / 7½")
  tab.run_random_steps(60)
}
