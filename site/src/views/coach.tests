import test_tabs { BrowserTab, css, wait }
import ../testing/volunteer { at_the_machine, open_page, repair_at, run, thread, wound }

with test_tabs

fn says(tab: BrowserTab, words: Str) -> Bool { tab.has_text(css(".coach"), words) }

test "doing as the note says transfers the whole of the first reel" {
  set_time_limit(3m)
  tab = at_the_machine()
  expect says(tab, "Press Listen")
  run(tab, "Listen", 2s)
  expect says(tab, "too fast")
  tab.click("3¾ ips")
  run(tab, "Listen", 1s)
  expect says(tab, "you're only listening")
  run(tab, "Cue", 1s)
  tab.click("Record")
  wait(2s)
  expect says(tab, "Clear, and recording")
  wait(20s)
  expect says(tab, "end of this side")
  tab.click("Flip reel")
  run(tab, "Record", 21s)
  expect says(tab, "Every passage is preserved") and tab.is_visible("6 of 6 passages preserved")
}

test "the note catches a late start, a needless replay and the wrong tracks" {
  tab = at_the_machine()
  tab.click("3¾ ips")
  run(tab, "Listen", 3s)
  run(tab, "Record", 1s)
  expect says(tab, "you missed part of this passage")
  run(tab, "Cue", 1s)
  run(tab, "Record", 5s)
  expect says(tab, "carry on from here")
  run(tab, "Cue", 1s)
  run(tab, "Listen", 1s)
  expect says(tab, "You have this passage already")
  tab.click("Track 4")
  run(tab, "Listen", 500ms)
  expect says(tab, "more than one voice")
  tab.click("Track 1")
  tab.click("Track 2")
  run(tab, "Listen", 500ms)
  expect says(tab, "It's backward")
  tab.click("Track 4")
  expect says(tab, "Every track is switched off")
}

test "the note doesn't ask for a flip to get a passage that's already safe" {
  tab = at_the_machine()
  tab.click("3¾ ips")
  run(tab, "Record", 6500ms)
  for key in ["Flip reel", "Track 1", "Track 2", "Track 4"] { tab.click(key) }
  run(tab, "Listen", 2s)
  expect tab.texts(css(".lamps .lit")) == ["backward"]
    and says(tab, "You have this passage already")
}

test "Cue goes to the start of the passage that the note means, and not of the next" {
  tab = at_the_machine()
  tab.click("3¾ ips")
  run(tab, "Listen", 9s)
  run(tab, "Rewind", 2s)

  // Passage 1 begins at 48, and passage 2 at 216.
  run(tab, "Listen", 7100ms)
  expect wound(tab).1 == 213 and says(tab, "Press Cue to go back to its start")
  run(tab, "Cue", 2s)
  expect wound(tab).1 == 40
}

// Walter's first passage lies from 48 to 340, and Davy's is mixed with it from 238 to 313.
fn record_past_davy() -> BrowserTab {
  tab = open_page(box: "Used twice")
  repair_at(tab, 102)
  thread(tab)
  run(tab, "Record", 5400ms)
  expect wound(tab).1 == 324 and tab.texts(css(".speaker")) == ["Walter Penn"]
  tab
}

test "Cue goes to the start of the passage that the note means, and not of one that interrupted it" {
  tab = record_past_davy()
  expect says(tab, "Press Cue, and record it again")
  run(tab, "Cue", 2s)
  expect wound(tab).1 == 40
}

test "pressing Cue twice goes to the same place as pressing it once" {
  tab = record_past_davy()
  tab.click("Cue")
  wait(200ms)
  expect 230 < wound(tab).1 < 324 and tab.attribute("Cue", "aria-pressed") == "true"
  run(tab, "Cue", 2s)
  expect wound(tab).1 == 40
}

test "the note doesn't blame the start of a passage for a gap in its middle" {
  tab = record_past_davy()
  expect not says(tab, "missed the start") and says(tab, "you missed part of this passage")
}
