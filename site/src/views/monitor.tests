import test_tabs { BrowserTab, css, wait }
import ./volunteer { open_page, thread }

with test_tabs

// Listens from the start of this side for a while, and then reads the captions and the gauges.
fn audition(tab: BrowserTab, time: Duration) -> List<Text> {
  if tab.is_enabled("Rewind") { tab.click("Rewind") }
  wait(3s)
  tab.click("Listen")
  wait(time)
  tab.click("Stop")
  tab.texts(css(".speaker, .caption, .lamps .lit, .pace li:has(b)"))
}

test "the captions, lamps and pace gauge follow the speed" {
  tab = open_page()
  thread(tab)
  expect audition(tab, 3300ms)
    == ["One voice", "I wnt p t th nt lft t frtn, nd I cm dwn t svnty.", "too fast", "2×▶"]

  tab.click("3¾ ips")
  expect tab.count(css(".lamps .lit")) == 0
  expect audition(tab, 6500ms) == [
    "Edith Marsh",
    "I went up to the net loft at fourteen, and I came down at seventy.",
    "clear",
    "as spoken▶",
  ]
}

test "the other side's voice is backward, and mixes with this side's" {
  tab = open_page()
  thread(tab)
  tab.click("3¾ ips")
  tab.click("Track 3")
  mixed = audition(tab, 4s)
  expect mixed[0] == "2 voices at once" and mixed[2..] == ["backward", "mixed", "as spoken▶◀"]

  tab.click("Track 1")
  tab.click("Track 2")
  backward = audition(tab, 7s)
  expect backward[1].starts_with(".yaw eht fo erus") and backward[2..] == ["backward", "as spoken◀"]
}

fn moving_needles(tab: BrowserTab) -> List<Int> {
  [1, 2, 3, 4].filter(track => {
    style = tab.attribute(css("[aria-label='Level on track {track}'] .needle"), "style") else ""
    not style.contains("-40")
  })
}

test "a needle moves for a voice on its track, whether or not that's switched on" {
  set_time_limit(2m)
  tab = open_page()
  thread(tab)
  tab.click("1⅞ ips")
  tab.click("Listen")
  wait(12700ms)
  expect moving_needles(tab) == [3, 4]
  tab.click("Stop")
  expect moving_needles(tab).is_empty()
  tab.click("Flip reel")
  tab.click("Listen")
  wait(400ms)
  expect moving_needles(tab) == [1, 2]
}
