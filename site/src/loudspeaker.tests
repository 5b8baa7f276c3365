import test_tabs { css, open_tab, role }
import ./testing/volunteer { at_the_machine, open_box, run }

with test_tabs

test "the sound is on until it's turned off, which is remembered" {
  tab = open_tab("/")
  open_box(tab, "The flood")
  expect tab.attribute("Sound", "aria-pressed") == "true"
  tab.click("Sound")
  tab.reload()
  open_box(tab, "The flood")
  expect tab.attribute("Sound", "aria-pressed") == "false"
}

test "the browser's audio takes two voices, and being muted in the middle of them" {
  set_time_limit(2m)
  tab = at_the_machine()
  tab.click("Sound")
  tab.click("Track 3")
  run(tab, "Listen", 2s)
  tab.click("Listen")
  tab.click("Sound")
  expect tab.has_text(css(".speaker"), "2 voices") and tab.count(role(:alert)) == 0
}
