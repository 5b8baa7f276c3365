// The steps that page tests share.
import test_tabs { BoundingBox, BrowserTab, css, open_tab, role, wait }

// A test has to run every frame, so it takes far fewer than a screen does. At the usual rate it can
// stop the tape at any tenth of a second. One that plays whole sides is quicker with few frames,
// which are the fewest at which the tape keeps its speed.
const usual_frames = 10
pub const few_frames = 4

// A new tab, which shares its storage with the others in its browser. It's muted, since sound would
// need Chromium.
pub fn at_the_shelf(frame_rate: Int = few_frames, browser: Str = "tab") -> BrowserTab {
  tab = open_tab("/", browser: browser)
  tab.set_frame_rate(frame_rate)
  tab.store(:local, "is-muted", "true")
  tab
}

// A new tab with this box open.
pub fn open_page(box: Str = "The net loft", frame_rate: Int = usual_frames) -> BrowserTab {
  tab = at_the_shelf(frame_rate: frame_rate)
  open_box(tab, box)
  tab
}

pub fn at_the_machine(box: Str = "The net loft", frame_rate: Int = usual_frames) -> BrowserTab {
  tab = open_page(box: box, frame_rate: frame_rate)
  prepare(tab)
  tab
}

// Most solos are played whole, so this has few frames.
pub fn solo_at_the_machine(box: Str = "The net loft") -> BrowserTab {
  tab = open_page(box: box, frame_rate: few_frames)
  tab.click("Go solo")
  prepare(tab)
  tab
}

// The net loft, at its own speed and with few frames.
pub fn ready_to_record() -> BrowserTab {
  tab = at_the_machine(frame_rate: few_frames)
  tab.click("3¾ ips")
  tab
}

pub fn open_box(tab: BrowserTab, title: Str) { tab.click(css(".carton strong", text: title)) }

pub fn thread(tab: BrowserTab) {
  tab.click("Thread")
  for part in ["Tension arm", "Face of the heads", "Capstan gap", "Shut-off arm", "Take-up hub"] {
    tab.click(part)
  }

  tab.click("Start the transfer")
}

// Repairs the splice that's under the magnifier.
pub fn repair(tab: BrowserTab) {
  tab.click("Repair this splice")
  tab.click("Swab it off with alcohol")
  tab.click("Butt them together")
  tab.click("Splicing tape, on the shiny back")
}

pub fn repair_at(tab: BrowserTab, place: Int) {
  tab.type("Wind by hand", "{place}")
  repair(tab)
}

table weak_splices(box: Str) -> List<Int> {
  "The net loft" => [319]
  "The flood"    => [146, 1010]
  "Market day"   => [146, 315]
  "Used twice"   => [102, 424]
  else           => panic("only a titled reel's splices are known")
}

// Remakes the weak splices of the box that's open, and threads its tape.
pub fn prepare(tab: BrowserTab) {
  box = tab.texts(css("h1"))[0].replace(" Solo", "")
  for place in weak_splices(box) { repair_at(tab, place) }
  thread(tab)
}

pub fn record_both_sides(tab: BrowserTab) {
  tab.click("3¾ ips")
  run(tab, "Record", 21s)
  tab.click("Flip reel")
  run(tab, "Record", 21s)
}

// A new tab that has recorded both sides, but saved only side A. It's at the shelf, and its
// storage is still full.
pub fn with_side_b_unsaved() -> BrowserTab {
  tab = ready_to_record()
  run(tab, "Record", 21s)
  tab.click("Flip reel")
  tab.set_storage_full(true)
  run(tab, "Record", 21s)
  tab.click("Shelf")
  tab
}

pub fn come_back(tab: BrowserTab, box: Str = "The net loft") {
  tab.reload()
  open_box(tab, box)
}

// Presses a key, and stops the tape after this long if it hasn't stopped by itself.
pub fn run(tab: BrowserTab, key: Str, time: Duration) {
  tab.click(key)
  wait(time)
  if tab.is_enabled("Stop") { tab.click("Stop") }
}

// How much tape the page says is on the left reel and on the right one.
pub fn wound(tab: BrowserTab) -> (Int, Int) {
  numbers = tab.texts(css(".counter b")).filter_map(text => text.to_int())
  (numbers[0], numbers[1])
}

pub fn settings_shown(tab: BrowserTab) -> List<Text> {
  tab.texts(css(".controls [aria-pressed=true]"))
}

// The log's Counter column.
pub fn counters_logged(tab: BrowserTab) -> List<Text> {
  tab.texts(css("tbody td")).chunks(7).map(cells => cells[5])
}

pub fn is_repaired(tab: BrowserTab, place: Str) -> Bool {
  tab.type("Wind by hand", place)
  tab.has_text(css(".splice.stack"), "Your new splice")
}

// The map's grade, any better stamp, and its four figures.
pub fn summary(tab: BrowserTab) -> List<Text> { tab.texts(css(".summary :is(h2, .best, dd)")) }

pub fn stamps_shown(tab: BrowserTab) -> List<Text> { tab.texts(css(".carton .stamp")) }

// The same, without "Under way".
pub fn grades_shown(tab: BrowserTab) -> List<Text> {
  stamps_shown(tab).filter(it => it != "Under way")
}

// The line above the boxes, and then each box's count.
pub fn counts_shown(tab: BrowserTab) -> List<Text> {
  expect tab.is_visible(css(".shelf"))
  tab.texts(css(".so-far, .carton .count"))
}

// What the shelf says when The net loft alone has a count.
pub fn net_loft_has(preserved: Int) -> List<Text> {
  ["So far: {preserved} of 6 passages preserved, on 1 reel.", "{preserved} of 6 preserved"]
}

pub fn notices(tab: BrowserTab) -> List<Text> {
  tab.texts(role(:alert)).filter(it => not it.is_empty())
}

// Goes from the shelf to remake The flood's first splice, and back again.
pub fn repair_the_flood(tab: BrowserTab) {
  open_box(tab, "The flood")
  repair_at(tab, 146)
  tab.click("Shelf")
}

// Fills in the Label stage's form with a line such as "A / 1+2 / 3¾", and adds it.
pub fn add_line(tab: BrowserTab, line: Str) {
  parts = line.split('/').list().map(part => part.trim())
  for choice in ["Side {parts[0]}", "{parts[2]} ips"] { tab.click(choice) }
  for track in ["1", "2", "3", "4"] {
    if tab.is_checked("Track {track}") != parts[1].contains(track) { tab.click("Track {track}") }
  }

  tab.click("Add line")
}

pub fn label_shown(tab: BrowserTab) -> List<Text> { tab.texts(css(".box-label b")) }

pub fn hand_in(tab: BrowserTab, lines: [Str]) {
  tab.click("Label")
  for line in lines { add_line(tab, line) }
  for key in ["Hand in", "Hand it in"] { tab.click(key) }
}

// The verdict's heading, its count of passages, and each line with its mark.
pub fn verdict(tab: BrowserTab) -> List<Text> { tab.texts(css(".verdict :is(h2, p b, li)")) }

pub fn holds(outer: BoundingBox, inner: BoundingBox) -> Bool {
  outer.x <= inner.x
    and outer.y <= inner.y
    and inner.x + inner.width <= outer.x + outer.width
    and inner.y + inner.height <= outer.y + outer.height
}
