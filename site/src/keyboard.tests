import test_tabs { BrowserTab, css, wait }
import ./testing/volunteer { at_the_machine, run, wound }

with test_tabs

test "a whole reel can be transferred from the keyboard" {
  set_time_limit(3m)
  tab = at_the_machine()
  for key in ["v", "v", "2", "l"] { tab.press(key) }
  wait(3s)
  tab.press("c")
  wait(1s)
  expect wound(tab).1 == 40
    and tab.texts(css(".controls [aria-pressed=true]")) == ["Track 1", "3¾ ips"]
  tab.press("r")
  wait(20s)
  for key in ["f", "r"] { tab.press(key) }
  wait(21s)
  expect tab.is_visible("6 of 6 passages preserved")
  tab.press("b")
  wait(3s)
  expect wound(tab) == (592, 0)
  tab.press("w")
  wait(1s)
  tab.press("s")
  expect tab.is_disabled("Stop") and 0 < wound(tab).1 < 592
}

test "the keys do nothing away from the machine, and the handbook stops the tape" {
  tab = at_the_machine()
  tab.press("l")
  tab.click("Handbook")
  tab.press("r")
  tab.click("Close")
  tab.click("Inspect")
  tab.press("r")
  wait(2s)
  tab.click("Transfer")
  expect wound(tab) == (592, 0)
}

fn hold(tab: BrowserTab, key: Str, repeats: Int) {
  tab.key_down(key)
  for _ in 0..repeats {
    wait(100ms)
    tab.key_repeat(key)
  }

  wait(100ms)
  tab.key_up(key)
}

test "a held key switches a track, flips the reel or changes the speed just once" {
  set_time_limit(2m)
  tab = at_the_machine()
  tab.click("3¾ ips")
  tab.click("Record")
  wait(2s)
  expect wound(tab).1 == 60
  hold(tab, "3", 9)
  tab.click("Stop")
  expect tab.attribute("Track 3", "aria-pressed") == "true"
  hold(tab, "f", 3)
  expect tab.has_text(css(".counter"), "Side B")
  hold(tab, "v", 2)
  expect tab.attribute("7½ ips", "aria-pressed") == "true"
  tab.click("Map")
  expect tab.texts(css("tbody td")).chunks(7).map(cells => cells[4..6].join("|"))
    == ["1 + 2|0 to 60", "1 + 2 + 3|60 to 90"]
}

test "no shortcut's repeat changes anything, even once there's something for it to do again" {
  set_time_limit(2m)
  key = commands[each(0..commands.size)].keys
  tab = at_the_machine()
  run(tab, "Listen", 2s)
  tab.key_down(key)
  tab.click(if tab.is_enabled("Stop") { "Stop" } else if key == "s" { "Listen" } else { "Track 4" })
  before = tab.screen()
  tab.key_repeat(key)
  expect tab.screen() == before

  tab.key_up(key)
  tab.press(key)
  expect tab.screen() != before
}
