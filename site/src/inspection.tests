// When a splice counts as looked at, which shows in the Thread stage's warning.
import test_tabs { BrowserTab, css, wait }
import ./testing/volunteer { come_back, open_page }

with test_tabs

const warning = "There are splices on this reel that you haven't looked at."

fn rest_at(tab: BrowserTab, place: Int, time: Duration) {
  tab.type("Wind by hand", "{place}")
  wait(time)
}

// Goes to see whether Thread warns, and comes back to the bench.
fn is_warned(tab: BrowserTab) -> Bool {
  tab.click("Thread")
  is_shown = tab.is_visible(warning)
  tab.click("Inspect")
  is_shown
}

test "there's a warning until every splice has been seen" {
  tab = open_page()
  for (place, is_shown) in [(130, true), (319, false)] {
    tab.click("Inspect")
    rest_at(tab, place, 1s)
    tab.click("Thread")
    expect tab.is_visible(warning) == is_shown
  }
}

test "the warning stays for a splice that was skipped, and goes for one that was shown" {
  tab = open_page()
  rest_at(tab, each(319, 592), 1s)
  tab.click("Thread")
  expect tab.is_visible(warning)

  tab.click("Start over")
  for place in [130, 310] { rest_at(tab, place, 1s) }
  expect tab.is_visible("Splice 2")
  tab.click("Thread")
  expect not tab.is_visible(warning)
}

test "a sweep of the slider isn't a look at the splices, and nor is a glance" {
  set_time_limit(2m)
  tab = open_page()
  for step in 1..=50 { rest_at(tab, 592 * step / 50, 20ms) }
  expect is_warned(tab)

  for (place, time) in [(130, 1s), (319, 200ms), (592, 1s)] { rest_at(tab, place, time) }
  expect is_warned(tab)
  rest_at(tab, 319, 1s)
  expect not is_warned(tab)
  come_back(tab)
  expect not is_warned(tab)

  tab.click("Start over")
  for (place, time) in [(130, 1s), (319, 0s)] { rest_at(tab, place, time) }
  expect is_warned(tab)
  tab.click("Repair this splice")
  expect not is_warned(tab)
}

// `near` stops by one of The net loft's two splices, which few random places would.
// `leave` starts the winder, and goes to another stage while it turns.
type Winding = to(Place) | near(Bool, Offset) | next | leave | repair | hide_tab | check
type Place = Int where 0 <= it <= 592
type Offset = Int where -20 <= it <= 20

// Each winding is followed by a rest of some beats, which never add up to just half a second.
const beat = 150ms
type Beats = Int where 0 <= it <= 4
type Windings = List<(Winding, Beats)> where it.size <= 6

// Times the card that's on the page, and notes those that have been up for long enough.
data Stopwatch { card: Text? = none, up_for: Duration = 0s, seen: Set<Text> = Set() }

fn Stopwatch.watch(edit self, tab: BrowserTab, time: Duration) {
  card = tab.texts(css(".splice h3")).first()
  @up_for = time + (if card == @card { @up_for } else { 0s })
  @card = card
  wait(time)
  if card is some(name) and @up_for >= 500ms { @seen.add(name) }
}

fn Stopwatch.follow(edit self, tab: BrowserTab, winding: Winding) {
  match winding {
    :to(place) => tab.type("Wind by hand", "{place}")
    :near(is_first, offset) =>
      tab.type("Wind by hand", "{offset + (if is_first { 130 } else { 319 })}")
    :next | :leave => if tab.is_enabled("Wind to the next splice") {
      tab.click("Wind to the next splice")
      if winding == :leave { tab.click("Thread") }
      wait(1s)
      @watch(tab, 1s)
      tab.click("Inspect")
    }
    :repair => if @card is some(name) {
      place = tab.value("Wind by hand")
      tab.click("Repair this splice")
      @seen.add(name)
      for it in ["0", place] { tab.type("Wind by hand", it) }
    }
    :hide_tab => {
      tab.hide()
      wait(1s)
      tab.show()
      @up_for = 0s
    }
    :check => {
      expect is_warned(tab) == (@seen.size < 2)
      @up_for = 0s
    }
  }
}

// One splice is seen first, so that the warning tells of the other, whose card is then up.
fn wind_and_check(is_first_seen: Bool, windings: [(Winding, Beats)]) {
  tab = open_page()
  var stopwatch = Stopwatch {}
  opening: List<(Winding, Beats)> = [(:near(is_first_seen, 0), 4), (:near(not is_first_seen, 0), 2)]
  for (winding, beats) in opening + windings {
    stopwatch.follow(tab, winding)
    stopwatch.watch(tab, beat * beats)
  }

  stopwatch.follow(tab, :check)
}

test "however it's wound, there's a warning until each card has been up for half a second" (
  is_first_seen: Bool,
  windings: Windings,
) {
  set_time_limit(5m)
  wind_and_check(is_first_seen, windings)
}

test "the half second runs on through a nudge of the slider, but starts again after any break" {
  set_time_limit(2m)
  between = each(Winding.near(false, 9), :to(400), :near(true, 0), :check, :hide_tab)
  wind_and_check(true, [(between, 0), (:near(false, 0), each(2, 4))])
}

test "half a second is enough, and a little less isn't" {
  (tab, time) = (open_page(), each(490ms, 510ms))
  for place in [130, 319] { rest_at(tab, place, time) }
  expect is_warned(tab) == (time < 500ms)
}

test "a splice isn't seen by winding past it, or by having seen it before starting over" {
  tab = open_page()
  for place in [130, 319] { rest_at(tab, place, 1s) }
  tab.click("Start over")
  tab.type("Wind by hand", "592")
  tab.click("Look at splice 1")
  wait(3s)
  tab.click("Thread")
  expect tab.is_visible(warning)
}
