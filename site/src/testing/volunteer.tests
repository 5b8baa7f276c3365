// The steps that page tests share.
import test_tabs { BoundingBox, BrowserTab, css, open_tab, role, wait }

// A whole transfer is quick at ten frames a second, and without sound it doesn't need Chromium.
pub fn open_page(box: Str = "The net loft") -> BrowserTab {
  tab = open_tab("/")
  tab.set_frame_rate(10)
  open_box(tab, box)
  if tab.attribute("Sound", "aria-pressed") == "true" { tab.click("Sound") }
  tab
}

pub fn open_box(tab: BrowserTab, title: Str) { tab.click(css(".carton strong", text: title)) }

pub fn thread(tab: BrowserTab) {
  tab.click("Thread")
  for part in ["Tension arm", "Face of the heads", "Capstan gap", "Shut-off arm", "Take-up hub"] {
    tab.click(part)
  }

  tab.click("Start the transfer")
}

// Repairs the splice that's under the magnifier.
pub fn repair(tab: BrowserTab) {
  tab.click("Repair this splice")
  tab.click("Swab it off with alcohol")
  tab.click("Butt them together")
  tab.click("Splicing tape, on the shiny back")
}

// The first reel, repaired and threaded.
pub fn at_the_machine() -> BrowserTab {
  tab = open_page()
  tab.type("Wind by hand", "319")
  repair(tab)
  thread(tab)
  tab
}

// A solo of this box, with the splices at these places remade, and the tape threaded.
pub fn solo_at_the_machine(box: Str = "The net loft", weak: List<Int> = [319]) -> BrowserTab {
  tab = open_page(box: box)
  tab.set_frame_rate(4)
  tab.click("Go solo")
  for place in weak {
    tab.type("Wind by hand", "{place}")
    repair(tab)
  }

  thread(tab)
  tab
}

pub fn record_both_sides(tab: BrowserTab) {
  tab.click("3¾ ips")
  run(tab, "Record", 21s)
  tab.click("Flip reel")
  run(tab, "Record", 21s)
}

pub fn come_back(tab: BrowserTab, box: Str = "The net loft") {
  tab.reload()
  open_box(tab, box)
}

// Presses a key, and stops the tape after this long if it hasn't stopped by itself.
pub fn run(tab: BrowserTab, key: Str, time: Duration) {
  tab.click(key)
  wait(time)
  if tab.is_enabled("Stop") { tab.click("Stop") }
}

// How much tape the page says is on the left reel and on the right one.
pub fn wound(tab: BrowserTab) -> (Int, Int) {
  numbers = tab.texts(css(".counter b")).filter_map(text => text.to_int())
  (numbers[0], numbers[1])
}

// The map's grade, any better stamp, and its four figures.
pub fn summary(tab: BrowserTab) -> List<Text> { tab.texts(css(".summary :is(h2, .best, dd)")) }

pub fn stamps_shown(tab: BrowserTab) -> List<Text> { tab.texts(css(".carton .stamp")) }

pub fn notices(tab: BrowserTab) -> List<Text> {
  tab.texts(role(:alert)).filter(it => not it.is_empty())
}

// Goes from the shelf to remake The flood's first splice, and back again.
pub fn repair_the_flood(tab: BrowserTab) {
  open_box(tab, "The flood")
  tab.type("Wind by hand", "146")
  repair(tab)
  tab.click("Shelf")
}

// Fills in the Label stage's form with a line such as "A / 1+2 / 3¾", and adds it.
pub fn add_line(tab: BrowserTab, line: Str) {
  parts = line.split('/').list().map(part => part.trim())
  for choice in ["Side {parts[0]}", "{parts[2]} ips"] { tab.click(choice) }
  for track in ["1", "2", "3", "4"] {
    if tab.is_checked("Track {track}") != parts[1].contains(track) { tab.click("Track {track}") }
  }

  tab.click("Add line")
}

pub fn label_shown(tab: BrowserTab) -> List<Text> { tab.texts(css(".box-label b")) }

pub fn hand_in(tab: BrowserTab, lines: [Str]) {
  tab.click("Label")
  for line in lines { add_line(tab, line) }
  for key in ["Hand in", "Hand it in"] { tab.click(key) }
}

// The verdict's heading, its count of passages, and each line with its mark.
pub fn verdict(tab: BrowserTab) -> List<Text> { tab.texts(css(".verdict :is(h2, p b, li)")) }

pub fn holds(outer: BoundingBox, inner: BoundingBox) -> Bool {
  outer.x <= inner.x
    and outer.y <= inner.y
    and inner.x + inner.width <= outer.x + outer.width
    and inner.y + inner.height <= outer.y + outer.height
}
