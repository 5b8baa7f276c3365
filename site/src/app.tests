import test_tabs { css }
import ./views/volunteer { at_the_machine, open_page, run }

with test_tabs

test "every screen fits a phone" {
  set_time_limit(2m)
  tab = at_the_machine()
  tab.resize(360, 740)
  run(tab, "Record", 2s)
  for screen in ["Inspect", "Thread", "Transfer", "Map", "Shelf"] {
    tab.click(screen)
    expect not tab.overflows_horizontally(css("html"))
  }
}

test "no control lies over another, on any screen of a phone or a laptop" {
  set_time_limit(3m)
  tab = open_page(box: "Used twice")
  tab.resize(each(360, 1280), 800)
  for place in ["732", "102"] { tab.type("Wind by hand", place) }
  for screen in ["Inspect", "Thread", "Transfer", "Map", "Shelf"] {
    tab.click(screen)
    controls = tab.bounding_boxes(css("main button, main input"))
    for index, control in controls {
      expect controls[..index].filter(other => other.overlaps(control)) == []
    }
  }
}

test "pressing things at random breaks nothing" {
  set_time_limit(3m)
  tab = if each(false, true) { at_the_machine() } else { open_page(box: "Unmarked box") }
  tab.run_random_steps(60)
}

test "the unmarked box's extra button fits a phone" {
  set_time_limit(2m)
  tab = open_page(box: "Unmarked box")
  for width in [360, 660, 780] {
    tab.resize(width, 740)
    expect tab.is_visible("Another reel") and not tab.overflows_horizontally(css("html"))
  }
}
