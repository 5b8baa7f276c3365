import test_tabs { BoundingBox, BrowserTab, css, open_blank_tab, role, wait }
import ../testing/volunteer { come_back, holds, open_box, open_page }

with test_tabs

test "a wrong turn in threading is explained, and the tape stays where it was" {
  tab = open_page()
  tab.click("Thread")
  tab.click("Capstan gap")
  expect tab.has_text(role(:status), "Not yet.")
  tab.click("Tension arm")
  tab.click("Behind the heads")
  expect tab.has_text(role(:status), "you'd hear nothing")
  expect tab.count(css(".steps .done")) == 1
  for part in ["Face of the heads", "Capstan gap", "Shut-off arm", "Take-up hub"] {
    tab.click(part)
  }

  expect tab.is_visible("The tape is threaded.")
}

test "the tape can be dragged along its path, and stays put if it's dropped on the way" {
  set_time_limit(2m)
  tab = open_page()
  tab.click("Thread")
  machine = css("svg.machine")
  tab.point_at(machine, 52.0, 330.0)
  tab.pointer_down()
  tab.point_at(machine, 118.0, 385.0)
  tab.point_at(machine, 478.0, 392.0)
  tab.pointer_up()
  tab.point_at(machine, 290.0, 390.0)
  expect tab.count(css(".steps .done")) == 1

  tab.point_at(machine, 224.0, 395.0)
  tab.pointer_down()
  for (x, y) in [(320.0, 395.0), (478.0, 392.0), (605.0, 385.0), (534.0, 170.0)] {
    tab.point_at(machine, x, y)
  }

  tab.pointer_up()
  expect tab.is_visible("The tape is threaded.")
}

// The Thread stage, on a touch screen that's this wide.
fn on_a_phone(width: Int) -> BrowserTab {
  tab = open_blank_tab()
  tab.add_touch_screen()
  tab.resize(width, 800)
  tab.visit("/")
  open_box(tab, "The net loft")
  tab.click("Thread")
  tab
}

test "on a phone, a finger picks the tape up again after each part, and tapping the parts works" {
  set_time_limit(3m)
  tab = on_a_phone(each(360, 390, 412))
  for passed, part in path {
    (end, goal) = (tab.bounding_box(css(".tape-end")), tab.bounding_box(part.label))
    tab.finger_down(css(".tape-end"), end.width / 2.0, end.height / 2.0)
    tab.finger_move(part.label, goal.width / 2.0, goal.height / 2.0)
    tab.finger_up()
    expect tab.count(css(".steps .done")) == passed + 1
  }

  expect tab.is_visible("The tape is threaded.")
  for key in ["Start over", "Thread"] { tab.click(key) }
  for part in path { tab.tap(part.label) }
  expect tab.is_visible("The tape is threaded.")
}

// A browser may give a touch to any button that's this near, and a test's finger is only a point.
const fingertip_reach = 15.0

test "at every step and width, nothing that can be pressed is within a fingertip of the loose end" {
  set_time_limit(5m)
  tab = on_a_phone(360)
  for part in path {
    // The picture is at its smallest at 360, and again at 897, where the notes move beside it.
    for width in [360, 375, 390, 412, 480, 540, 600, 768, 896, 897, 1024, 1280, 1920] {
      tab.resize(width, 800)
      end = tab.bounding_box(css(".tape-end"))
      fingertip = BoundingBox {
        x: end.x + end.width / 2.0 - fingertip_reach,
        y: end.y + end.height / 2.0 - fingertip_reach,
        width: 2.0 * fingertip_reach,
        height: 2.0 * fingertip_reach,
      }

      pressable = tab.bounding_boxes(css("button, button *"))
      expect pressable.filter(it => it.overlaps(fingertip) or it.overlaps(end)) == []
      picture = tab.bounding_box(css(".picture"))
      expect (tab.bounding_boxes(css(".part span")) + [end]).all(it => holds(picture, it))
    }

    tab.click(part.label)
  }
}

const warning = "There are splices on this reel that you haven't looked at."

fn rest_at(tab: BrowserTab, place: Int, time: Duration) {
  tab.type("Wind by hand", "{place}")
  wait(time)
}

// Goes to see whether Thread warns, and comes back to the bench.
fn is_warned(tab: BrowserTab) -> Bool {
  tab.click("Thread")
  is_shown = tab.is_visible(warning)
  tab.click("Inspect")
  is_shown
}

test "there's a warning until every splice has been seen" {
  tab = open_page()
  for (place, is_shown) in [(130, true), (319, false)] {
    tab.click("Inspect")
    rest_at(tab, place, 1s)
    tab.click("Thread")
    expect tab.is_visible(warning) == is_shown
  }
}

test "the warning stays for a splice that was skipped, and goes for one that was shown" {
  tab = open_page()
  rest_at(tab, each(319, 592), 1s)
  tab.click("Thread")
  expect tab.is_visible(warning)

  tab.click("Start over")
  for place in [130, 310] { rest_at(tab, place, 1s) }
  expect tab.is_visible("Splice 2")
  tab.click("Thread")
  expect not tab.is_visible(warning)
}

test "a sweep of the slider isn't a look at the splices, and nor is a glance" {
  set_time_limit(2m)
  tab = open_page()
  for step in 1..=50 { rest_at(tab, 592 * step / 50, 20ms) }
  expect is_warned(tab)

  for (place, time) in [(130, 1s), (319, 200ms), (592, 1s)] { rest_at(tab, place, time) }
  expect is_warned(tab)
  rest_at(tab, 319, 1s)
  expect not is_warned(tab)
  come_back(tab)
  expect not is_warned(tab)

  tab.click("Start over")
  for (place, time) in [(130, 1s), (319, 0s)] { rest_at(tab, place, time) }
  expect is_warned(tab)
  tab.click("Repair this splice")
  expect not is_warned(tab)
}

// `near` stops by one of The net loft's two splices, which few random places would.
// `leave` starts the winder, and goes to another stage while it turns.
type Winding = to(Place) | near(Bool, Offset) | next | leave | repair | hide_tab | check
type Place = Int where 0 <= it <= 592
type Offset = Int where -20 <= it <= 20

// Each winding is followed by a rest of some beats, which never add up to just half a second.
const beat = 150ms
type Beats = Int where 0 <= it <= 4
type Windings = List<(Winding, Beats)> where it.size <= 6

// Times the card that's on the page, and notes those that have been up for long enough.
data Stopwatch { card: Text? = none, up_for: Duration = 0s, seen: Set<Text> = Set() }

fn Stopwatch.watch(edit self, tab: BrowserTab, time: Duration) {
  card = tab.texts(css(".splice h3")).first()
  @up_for = time + (if card == @card { @up_for } else { 0s })
  @card = card
  wait(time)
  if card is some(name) and @up_for >= 500ms { @seen.add(name) }
}

fn Stopwatch.follow(edit self, tab: BrowserTab, winding: Winding) {
  match winding {
    :to(place) => tab.type("Wind by hand", "{place}")
    :near(is_first, offset) =>
      tab.type("Wind by hand", "{offset + (if is_first { 130 } else { 319 })}")
    :next | :leave => if tab.is_enabled("Wind to the next splice") {
      tab.click("Wind to the next splice")
      if winding == :leave { tab.click("Thread") }
      wait(1s)
      @watch(tab, 1s)
      tab.click("Inspect")
    }
    :repair => if @card is some(name) {
      place = tab.value("Wind by hand")
      tab.click("Repair this splice")
      @seen.add(name)
      for it in ["0", place] { tab.type("Wind by hand", it) }
    }
    :hide_tab => {
      tab.hide()
      wait(1s)
      tab.show()
      @up_for = 0s
    }
    :check => {
      expect is_warned(tab) == (@seen.size < 2)
      @up_for = 0s
    }
  }
}

// One splice is seen first, so that the warning tells of the other, whose card is then up.
fn wind_and_check(is_first_seen: Bool, windings: [(Winding, Beats)]) {
  tab = open_page()
  var stopwatch = Stopwatch {}
  opening: List<(Winding, Beats)> = [(:near(is_first_seen, 0), 4), (:near(not is_first_seen, 0), 2)]
  for (winding, beats) in opening + windings {
    stopwatch.follow(tab, winding)
    stopwatch.watch(tab, beat * beats)
  }

  stopwatch.follow(tab, :check)
}

test "however it's wound, there's a warning until each card has been up for half a second" (
  is_first_seen: Bool,
  windings: Windings,
) {
  set_time_limit(5m)
  wind_and_check(is_first_seen, windings)
}

test "the half second runs on through a nudge of the slider, but starts again after any break" {
  set_time_limit(2m)
  between = each(Winding.near(false, 9), :to(400), :near(true, 0), :check, :hide_tab)
  wind_and_check(true, [(between, 0), (:near(false, 0), each(2, 4))])
}

test "half a second is enough, and a little less isn't" {
  (tab, time) = (open_page(), each(490ms, 510ms))
  for place in [130, 319] { rest_at(tab, place, time) }
  expect is_warned(tab) == (time < 500ms)
}

test "a splice isn't seen by winding past it, or by having seen it before starting over" {
  tab = open_page()
  for place in [130, 319] { rest_at(tab, place, 1s) }
  tab.click("Start over")
  tab.type("Wind by hand", "592")
  tab.click("Look at splice 1")
  wait(3s)
  tab.click("Thread")
  expect tab.is_visible(warning)
}
