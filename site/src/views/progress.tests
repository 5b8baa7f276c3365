import test_tabs { BrowserTab, css, wait }
import ../testing/volunteer { at_the_machine, run, solo_at_the_machine, wound }

with test_tabs

fn captured(tab: BrowserTab) -> List<Text> { stretches(tab, ".tape .fate-captured") }

// Where each stretch is drawn, as its two counter readings and its top and bottom tracks.
fn stretches(tab: BrowserTab, selector: Str) -> List<Text> {
  tape = tab.bounding_box(css(".tape"))
  tab.bounding_boxes(css(selector)).map(box => {
    from = ((box.x - tape.x) / tape.width * 592.0).round()
    to = ((box.x + box.width - tape.x) / tape.width * 592.0).round()
    top = ((box.y - tape.y) / tape.height * 4.0).round() + 1.0
    bottom = ((box.y + box.height - tape.y) / tape.height * 4.0).round()
    "{from.to_fixed(0)}-{to.to_fixed(0)} on {top.to_fixed(0)}-{bottom.to_fixed(0)}"
  })
}

// The counter readings at which these upright lines are drawn.
fn lines(tab: BrowserTab, selector: Str) -> List<Int> {
  tape = tab.bounding_box(css(".tape"))
  tab.bounding_boxes(css(selector)).map(box => {
    ((box.x + box.width / 2.0 - tape.x) / tape.width * 592.0).round().to_int_clamped()
  })
}

test "the strip draws what was captured, and turns end for end and top for bottom with the reel" {
  set_time_limit(2m)
  tab = at_the_machine()
  tab.click("3¾ ips")
  run(tab, "Record", 13s)
  expect tab.is_visible("2 of 6 passages preserved")
  expect captured(tab) == ["48-180 on 1-2", "216-374 on 1-2"]
  expect not tab.is_visible(css(".tape .fate-unheard")) and tab.count(css(".tape .fate-heard")) == 0
  tab.click("Flip reel")
  wait(1s)
  expect captured(tab) == ["412-544 on 3-4", "218-376 on 3-4"]
  expect lines(tab, ".tape .splice") == [462, 273] and lines(tab, ".tape .head") == [wound(tab).1]
}

test "pressing the strip winds the tape to that point" {
  set_time_limit(2m)
  tab = at_the_machine()
  tab.click(css(".tape"))
  wait(2s)
  expect wound(tab) == (296, 296)
}

test "Cue goes back to just before each passage that's been heard" {
  tab = at_the_machine()
  expect tab.is_disabled("Cue")
  run(tab, "Listen", 5s)
  run(tab, "Cue", 2s)
  expect wound(tab).1 == 208
  run(tab, "Cue", 2s)
  expect wound(tab).1 == 40 and tab.is_disabled("Cue")
}

test "Cue finds the start of a passage on side B among the tracks that are switched on" {
  tab = at_the_machine()
  tab.click("Track 4")
  run(tab, "Listen", 2s)
  tab.click("Flip reel")
  run(tab, "Cue", 2s)
  expect wound(tab).1 == 412 - 8
  tab.click("Track 4")
  run(tab, "Wind on", 2s)
  run(tab, "Cue", 2s)
  expect wound(tab).1 == 394 - 8
}

test "the strip has a counter scale, whose readings stand where the head does at them" {
  set_time_limit(2m)
  tab = at_the_machine()
  tab.resize(each(360, 1280), 800)
  tab.click("Flip reel")
  wait(1s)
  expect tab.texts(css(".ruler span")) == ["0", "148", "296", "444", "592"]
  expect lines(tab, ".ruler span")[1..4] == [148, 296, 444]
  expect not tab.overflows_horizontally(css("html"))
}

test "a solo's strip shows all that was recorded, good or bad, and turns over with the reel" {
  set_time_limit(3m)
  tab = solo_at_the_machine()
  tab.click(each("7½ ips", "3¾ ips"))
  run(tab, "Record", 21s)
  expect stretches(tab, ".tape .patch") == ["0-592 on 1-1", "0-592 on 2-2"]
  expect tab.count(css(".tape .recorded")) == 2 and lines(tab, ".tape .splice") == [130, 319]
  tab.click("Flip reel")
  wait(1s)
  expect stretches(tab, ".tape .patch") == ["0-592 on 4-4", "0-592 on 3-3"]

  for key in ["Track 2", "7½ ips"] { tab.click(key) }
  run(tab, "Listen", 1s)
  run(tab, "Record", 2s)
  expect stretches(tab, ".tape .patch")[2..] == ["60-180 on 1-1"]
  expect lines(tab, ".tape .splice") == [462, 273] and lines(tab, ".tape .head") == [180]
}
