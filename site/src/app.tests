import test_tabs { css }
import ./views/volunteer { at_the_machine, open_page, run }

with test_tabs

test "every screen fits a phone" {
  set_time_limit(2m)
  tab = at_the_machine()
  tab.resize(360, 740)
  run(tab, "Record", 2s)
  for screen in ["Inspect", "Thread", "Transfer", "Map", "Shelf"] {
    tab.click(screen)
    expect not tab.overflows_horizontally(css("html"))
  }
}

test "pressing things at random breaks nothing" {
  set_time_limit(3m)
  tab = if each(false, true) { at_the_machine() } else { open_page(box: "Unmarked box") }
  tab.run_random_steps(60)
}
