import test_tabs { css, role }
import ./testing/saves { store_passed, store_stamps }
import ./testing/volunteer {
  add_line, at_the_machine, holds, open_page, run, solo_at_the_machine, stamps_shown,
}

with test_tabs

test "every screen fits a phone" {
  set_time_limit(2m)
  tab = at_the_machine()
  tab.resize(360, 740)
  run(tab, "Record", 2s)
  for screen in ["Inspect", "Thread", "Transfer", "Map", "Shelf"] {
    tab.click(screen)
    expect not tab.overflows_horizontally(css("html"))
  }
}

test "no control lies over another, on any screen of a phone or a laptop" {
  set_time_limit(3m)
  tab = open_page(box: "Used twice")
  tab.resize(each(360, 1280), 800)
  for place in ["732", "102"] { tab.type("Wind by hand", place) }
  for screen in ["Inspect", "Thread", "Transfer", "Map", "Shelf"] {
    tab.click(screen)
    controls = tab.bounding_boxes(css("main button, main input"))
    for index, control in controls {
      expect controls[..index].filter(other => other.overlaps(control)) == []
    }
  }
}

test "pressing things at random breaks nothing" {
  set_time_limit(3m)
  tab = if each(false, true) { at_the_machine() } else { open_page(box: "Unmarked box") }
  tab.run_random_steps(60)
}

test "the unmarked box's extra button fits a phone" {
  set_time_limit(2m)
  tab = open_page(box: "Unmarked box")
  for width in [360, 660, 780] {
    tab.resize(width, 740)
    expect tab.is_visible("Another reel") and not tab.overflows_horizontally(css("html"))
  }
}

test "all four tabs show whole on a phone" {
  set_time_limit(2m)
  tab = open_page()
  tab.resize(360, 740)
  if each(false, true) { tab.click("Go solo") }
  expect tab.count(role(:tab)) == 4 and not tab.overflows_horizontally(css(".stages, .stages > *"))
}

test "a box holds its marks, title and lesson, and nothing covers its number, at any width" {
  set_time_limit(3m)
  tab = at_the_machine()
  store_stamps(tab, `[{"carton":"net_loft","grade":"archival"}]`)
  store_passed(tab, :net_loft)
  for key in ["Go solo", "Give it up", "Shelf"] { tab.click(key) }
  expect stamps_shown(tab) == ["Passed solo", "Archive quality", "Solo, under way"]
  for width in [360, 520, 900, 1280] {
    tab.resize(width, 740)
    for carton in ["net_loft", "flood", "unmarked"] {
      box = tab.bounding_box(css(".carton-{carton}"))
      number = tab.bounding_box(css(".carton-{carton} .number"))
      parts = tab.bounding_boxes(css(".carton-{carton} :is(.stamp, .label)"))
      expect parts.filter(part => part.overlaps(number) or not holds(box, part)) == []
    }
  }
}

test "pressing things at random in a solo breaks nothing" {
  set_time_limit(3m)
  tab = solo_at_the_machine()
  run(tab, "Record", 1s)
  tab.click("Label")
  add_line(tab, "A / 1 / 7½")
  tab.run_random_steps(60)
}
