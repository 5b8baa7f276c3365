import test_tabs { css, wait }
import ../testing/volunteer { open_box, open_page, repair, run, stamps_shown, thread, wound }

with test_tabs

test "nothing moves until the tape is threaded" {
  tab = open_page()
  tab.click("Transfer")
  for key in ["Rewind", "Listen", "Record", "Stop", "Wind on", "Flip reel"] {
    expect tab.is_disabled(key)
  }
}

test "the tape moves at the chosen speed, and a flip swaps the reels" {
  set_time_limit(3m)
  tab = open_page()
  thread(tab)
  expect wound(tab) == (592, 0)
  expect tab.attribute(css(".supply .pack"), "r") == "136"
    and tab.attribute(css(".take-up .pack"), "r") == "46"
  tab.click("1⅞ ips")
  tab.click("Listen")
  wait(10s)
  expect tab.is_disabled("Flip reel")
  tab.click("Stop")

  // That's 15 steps a second, less a frame or two for the motor to start.
  (left, right) = wound(tab)
  expect 147 <= right <= 150 and left == 592 - right
  packs = [".supply .pack", ".take-up .pack"].map(pack => tab.attribute(css(pack), "r"))
  tab.click("Flip reel")
  expect wound(tab) == (right, left) and tab.has_text(css(".counter"), "Side B")
  expect [".take-up .pack", ".supply .pack"].map(pack => tab.attribute(css(pack), "r")) == packs
}

test "the tape stops when the learner looks away" {
  tab = open_page()
  thread(tab)
  tab.click("Listen")
  wait(1s)
  tab.hide()
  tab.show()
  expect tab.is_disabled("Stop")
  tab.click("Listen")
  tab.click("Thread")
  tab.click("Transfer")
  expect tab.is_disabled("Stop")
}

test "the tape stays where it was while another stage, the shelf or the handbook is up" {
  tab = open_page()
  thread(tab)
  tab.click("Listen")
  wait(1s)
  before = wound(tab)
  away = each("Inspect", "Thread", "Map", "Shelf", "Handbook")
  tab.click(away)
  wait(2s)
  match away {
    "Shelf" => open_box(tab, "The net loft")
    "Handbook" => tab.click("Close")
    else => tab.click("Transfer")
  }

  expect before.1 > 0 and wound(tab) == before and tab.is_disabled("Stop")
}

test "a slow frame moves the tape by only a quarter of a second" {
  tab = open_page()
  thread(tab)
  tab.set_frame_rate(1)
  tab.click("Listen")
  wait(2s)
  before = wound(tab).1
  wait(3s)
  expect wound(tab).1 == before + 3 * 15
}

test "a reel that was stored tail out plays forward once it's flipped and rewound" {
  set_time_limit(3m)
  tab = open_page(box: "The flood")
  expect tab.has_text(css(".paper"), "This leader is red")
  for splice in 1..=3 {
    tab.click("Wind to the next splice")
    wait(2s)
    if splice != 2 { repair(tab) }
  }

  thread(tab)
  run(tab, "Listen", 2s)
  expect tab.texts(css(".lamps .lit")) == ["backward", "too fast"]
  tab.click("Flip reel")
  run(tab, "Rewind", 6s)
  run(tab, "Record", 22s)
  expect tab.is_visible("3 of 4 passages preserved")
  run(tab, "Cue", 2s)
  tab.click("3¾ ips")
  run(tab, "Record", 8s)
  tab.click("Shelf")
  expect stamps_shown(tab) == ["Archive quality"]
}
