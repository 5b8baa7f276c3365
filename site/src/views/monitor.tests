import test_tabs { BrowserTab, css, wait }
import ../testing/volunteer { at_the_machine, open_page, run, solo_at_the_machine, thread, wound }

with test_tabs

// The screen's heading and caption, the lamps that are lit, and the gauge's arrows.
fn monitor_shown(tab: BrowserTab) -> List<Text> {
  tab.texts(css(".speaker, .caption, .lamps .lit, .pace li:has(b)"))
}

// Listens from the start of this side for a while, and then reads the captions and the gauges.
fn audition(tab: BrowserTab, time: Duration) -> List<Text> {
  if tab.is_enabled("Rewind") { tab.click("Rewind") }
  wait(3s)
  tab.click("Listen")
  wait(time)
  tab.click("Stop")
  monitor_shown(tab)
}

test "the captions, lamps and pace gauge follow the speed" {
  tab = open_page()
  thread(tab)
  expect audition(tab, 3300ms)
    == ["One voice", "I wnt p t th nt lft t frtn, nd I cm dwn t svnty.", "too fast", "2×▶"]

  tab.click("3¾ ips")
  expect tab.count(css(".lamps .lit")) == 0
  expect audition(tab, 6500ms) == [
    "Edith Marsh",
    "I went up to the net loft at fourteen, and I came down at seventy.",
    "clear",
    "as spoken▶",
  ]
}

test "the other side's voice is backward, and mixes with this side's" {
  tab = open_page()
  thread(tab)
  tab.click("3¾ ips")
  tab.click("Track 3")
  mixed = audition(tab, 4s)
  expect mixed[0] == "2 voices at once" and mixed[2..] == ["backward", "mixed", "as spoken▶◀"]

  tab.click("Track 1")
  tab.click("Track 2")
  backward = audition(tab, 7s)
  expect backward[1].starts_with(".yaw eht fo erus") and backward[2..] == ["backward", "as spoken◀"]
}

test "speech at a quarter of its speed drags, and at four times its speed is clipped" {
  set_time_limit(2m)
  tab = at_the_machine(box: "Used twice")
  for key in ["1⅞ ips", "Track 1"] { tab.click(key) }
  expect audition(tab, each(3800ms, 4300ms)) == ["One voice", "Theeeee", "too slow", "¼×▶"]
  expect wound(tab).1 is 57 | 64

  for key in ["7½ ips", "Track 1", "Track 2"] { tab.click(key) }
  clipped = "Tstng, tstng. Ths s Dvy, nd I m nt llwd t tch th rcrdr."
  expect audition(tab, each(5300ms, 5500ms)) == ["One voice", clipped, "too fast", "4×▶"]
  expect wound(tab).1 is 318 | 330
}

test "with no voice, the screen and the note say whether the tape is playing, stopped or winding" {
  tab = at_the_machine()
  for key in ["3¾ ips", "Record"] { tab.click(key) }
  wait(1s)
  expect wound(tab).1 == 30 and monitor_shown(tab) == ["Only hiss", ""]
  expect tab.texts(css(".coach p")) == [
    "There's nothing on these tracks just here. If another needle moves, there's a voice on that track.",
  ]

  tab.click("Stop")
  expect monitor_shown(tab) == ["Stopped", ""]
  expect tab.texts(css(".coach p"))
    == ["Listen to check your settings. When they're right, Cue or Rewind, and then Record."]

  tab.click("Wind on")
  wait(500ms)
  expect monitor_shown(tab) == ["Winding, with the tape lifted off the heads", ""]
  expect tab.texts(css(".coach p")) == ["Winding is silent, and doesn't count as playing the tape."]
}

// Records on for this long, and returns the counter.
fn record_for(tab: BrowserTab, time: Duration) -> Int {
  run(tab, "Record", time)
  wound(tab).1
}

test "in a solo, a take that was mixed doesn't read like a good one once the other voice stops" {
  set_time_limit(3m)
  tab = solo_at_the_machine(box: "Market day")
  is_mixed = each(true, false)
  for key in ["3¾ ips", "Track 2", "Track 3"] { tab.click(key) }
  if not is_mixed { tab.click("Track 1") }

  expect record_for(tab, 6s) == 180
  expect tab.texts(css(".caption"))[0].starts_with("A nod was a bid, On and Sundays so") == is_mixed
  expect record_for(tab, 1500ms) == 225
  whole = "On Sundays the whole street brought its dinners to cook in our oven."
  expect tab.texts(css(".monitor")) == [if is_mixed { "n our oven." } else { whole }]
  expect record_for(tab, 6s) == 405
  start = if is_mixed { "" } else { "If a dish looked thin, my mother slipped in a chop. " }
  expect tab.texts(css(".monitor")) == ["{start}She never said whose."]
}

test "the words that outlast another voice have their speaker's name, the lamp and the note" {
  set_time_limit(2m)
  tab = at_the_machine(box: "Market day")
  for key in ["3¾ ips", "Track 2", "Track 3"] { tab.click(key) }
  expect record_for(tab, 7500ms) == 225
  expect monitor_shown(tab) == ["Nell Trewin", "n our oven.", "clear", "as spoken▶"]
  note = "Clear, but you missed part of this passage. Press Cue, and record it again."
  expect tab.has_text(css(".coach"), note)
  tab.click("Cue")
  wait(2s)
  expect wound(tab).1 == 70
}

test "a voice that cuts in takes the earlier words with it, and a letter that it half covered" {
  set_time_limit(2m)
  tab = at_the_machine(box: "Used twice")
  expect record_for(tab, 3800ms) == 228
  expect tab.texts(css(".caption")) == ["The foghorn blew every thirty seconds, so we"]
  expect record_for(tab, 1700ms) == 330
  expect tab.texts(css(".caption")) == ["gap"]
}

test "a solo's screen says that it's stopped, if the mix has left it no words" {
  set_time_limit(2m)
  tab = solo_at_the_machine(box: "Used twice")
  expect record_for(tab, 5250ms) == 315 and tab.texts(css(".monitor")) == ["Stopped"]
}

fn moving_needles(tab: BrowserTab) -> List<Int> {
  [1, 2, 3, 4].filter(track => {
    style = tab.attribute(css("[aria-label='Level on track {track}'] .needle"), "style") else ""
    not style.contains("-40")
  })
}

test "a needle moves for a voice on its track, whether or not that's switched on" {
  set_time_limit(2m)
  tab = open_page()
  thread(tab)
  tab.click("1⅞ ips")
  tab.click("Listen")
  wait(12700ms)
  expect moving_needles(tab) == [3, 4]
  tab.click("Stop")
  expect moving_needles(tab).is_empty()
  tab.click("Flip reel")
  tab.click("Listen")
  wait(400ms)
  expect moving_needles(tab) == [1, 2]
}
