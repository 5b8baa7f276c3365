import test_tabs { BrowserTab, css, open_tab, role, wait }
import ./testing/saves { save_of, store_save }
import ./testing/volunteer {
  add_line, at_the_machine, come_back, few_frames, hand_in, label_shown, open_box, open_page,
  prepare, record_both_sides, repair, run, solo_at_the_machine, stamps_shown, thread, verdict,
}

with test_tabs

const help = [".lamps", ".pace", ".coach", ".legend", ".fate-captured", ".garbled", ".voice-0"]

fn help_shown(tab: BrowserTab) -> List<Str> { help.filter(part => tab.count(css(part)) > 0) }

test "a solo has captions, but no lamps, gauge, note, count or word on what a pass did" {
  set_time_limit(2m)
  tab = open_page()
  tab.click("Go solo")
  expect not tab.is_visible("Give it up") and tab.texts(css("h1")) == ["The net loft Solo"]
  tab.click("Shelf")
  expect stamps_shown(tab) == ["Solo, under way"]
  open_box(tab, "The net loft")
  prepare(tab)

  tab.click("Record")
  always(() => help_shown(tab) == [] and not tab.has_text(css("body"), "preserved"), () => wait(2s))
  expect tab.texts(css(".monitor"))[0].starts_with("I wnt p t th nt lft")
  wait(9s)
  expect not tab.is_visible("Map")
  tab.click("Label")
  expect tab.texts(css("tbody td")) == ["1", "Recorded", "A", "7½ ips", "1 + 2", "0 to 592"]
  expect not tab.has_text(css("body"), "What it did")
}

test "an ordinary transfer has all the help that a solo lacks" {
  set_time_limit(2m)
  tab = solo_at_the_machine()
  for key in ["Start over", "Give it up"] { tab.click(key) }
  thread(tab)
  for speed in ["3¾ ips", "7½ ips"] {
    tab.click(speed)
    run(tab, "Record", 2s)
  }

  expect help_shown(tab) == help and tab.has_text(css("body"), "preserved")
  tab.click("Map")
  expect tab.has_text(css("body"), "What it did") and not tab.is_visible("Label")
}

test "a solo's captions don't name, count or tell apart the voices" {
  tab = solo_at_the_machine()
  tab.click("3¾ ips")
  run(tab, "Listen", 2500ms)
  expect tab.texts(css(".monitor")) == ["I went up to t"]
  tab.click("Track 3")
  run(tab, "Listen", 1s)

  // That's "the net loft at", and ", just to be sur" backward.
  expect tab.texts(css(".monitor")) == ["the rus net eb ot loft tsuj at ,"]
  expect tab.count(css(".caption [class*=voice], .garbled")) == 0
}

test "a solo keeps the reminder to thread and the snap notice" {
  set_time_limit(2m)
  tab = open_page()
  for key in ["Go solo", "Transfer"] { tab.click(key) }
  expect tab.has_text(css(".coach"), "The tape isn't threaded yet")
  thread(tab)
  run(tab, "Record", 6s)
  expect tab.has_text(role(:alert), "Snap!") and help_shown(tab) == []
  tab.click("Take it to the bench")
  repair(tab)
  tab.click("Transfer")
  expect tab.has_text(css(".coach"), "The tape isn't threaded yet")
}

test "a finished solo earns no stamp, and neither opening it nor giving it up tells that it's done" {
  set_time_limit(3m)
  tab = solo_at_the_machine()
  record_both_sides(tab)
  tab.reload()
  expect stamps_shown(tab) == ["Solo, under way"]
  saved = save_of(tab, :net_loft)
  open_box(tab, "The net loft")
  expect tab.is_visible("Flip reel") and help_shown(tab) == []
  expect save_of(tab, :net_loft) == saved

  for key in ["Start over", "Give it up", "Shelf"] { tab.click(key) }
  expect stamps_shown(tab) == []
}

// Records both sides of a fresh solo at this speed, labels it so, and returns every screen.
fn screens_after(tab: BrowserTab, speed: Str) -> List<Text> {
  tab.click("Go solo")
  if tab.is_visible("Give it up") { tab.click("Give it up") }
  prepare(tab)
  tab.click("{speed} ips")
  for side in ["A", "B"] {
    run(tab, "Record", 21s)
    for key in ["Flip reel", "Label"] { tab.click(key) }
    add_line(tab, "{side} / 1+2 / {speed}")
    tab.click("Transfer")
  }

  tab.click("1⅞ ips")
  var screens = List<Text>()
  for screen in ["Inspect", "Thread", "Transfer", "Label", "Shelf"] {
    tab.click(screen)
    screens.push(tab.screen().replace("7½", "3¾"))
  }

  open_box(tab, "The net loft")
  screens + [tab.screen().replace("7½", "3¾")]
}

test "no screen tells a perfect solo from a worthless one, but for the speed that it names" {
  set_time_limit(4m)
  tab = open_page(frame_rate: few_frames)
  expect screens_after(tab, "7½") == screens_after(tab, "3¾")
  hand_in(tab, [])
  expect verdict(tab)[0] == "Passed solo"
}

test "a Map that's open in another tab gives way to Label when this tab goes solo" {
  set_time_limit(3m)
  (first, second) = (at_the_machine(), open_page())
  run(first, "Record", 1s)
  second.click("Map")
  expect second.is_visible("Map of the tape")
  for key in ["Go solo", "Give it up"] { first.click(key) }
  expect not second.is_visible("Map of the tape") and second.is_visible("Label")
}

// This text was saved by the page as it was before there were solos.
const older_save = `{"seed":330359800,"splices":[{"at":315,"joint":"yellowed","has_torn":false},`
  + `{"at":547,"joint":"brittle","has_torn":false},{"at":852,"joint":"brittle","has_torn":false}],`
  + `"parts_threaded":5,"setup":{"side":"a","speed":"fast","switches":{"are_on":[true,true,false,`
  + `false]}},"counter":60,"passes":[{"setup":{"side":"a","speed":"fast","switches":{"are_on":[true,`
  + `true,false,false]}},"span":{"from":0,"to":60},"is_recording":true}],"inspected":{"to":0,`
  + `"splices":[]},"stage":"transfer","revision":12}`

test "an older save comes back as an ordinary transfer, and going solo asks and draws a new reel" {
  set_time_limit(2m)
  tab = open_tab("/")
  store_save(tab, :unmarked, older_save)
  come_back(tab, box: "Unmarked box")
  expect tab.has_text(css(".counter"), "0993 + right reel 0060 = 1053")
  expect tab.is_visible(css(".lamps")) and tab.is_visible("0 of 5 passages preserved")
  before = tab.screen()
  for key in ["Go solo", "Keep it"] { tab.click(key) }
  expect tab.screen() == before and save_of(tab, :unmarked) == older_save

  for key in ["Go solo", "Give it up"] { tab.click(key) }
  expect tab.is_visible("Label") and tab.attribute("Wind by hand", "max") != "1053"
  tab.click("Another reel")
  expect tab.is_visible("Map") and not tab.is_visible("Label")
}

test "a second tab shows a solo's line and no Map, and then the same verdict" {
  set_time_limit(3m)
  first = open_page(box: "Unmarked box")
  for key in ["Go solo", "Label"] { first.click(key) }
  add_line(first, "A / 1 / 7½")
  expect first.is_disabled("Hand in")
  second = open_page(box: "Unmarked box")
  expect label_shown(second) == ["A / 1 / 7½"] and not second.is_visible("Map")

  thread(first)
  run(first, "Listen", 500ms)
  expect second.is_disabled("Hand in")
  run(first, "Record", 500ms)
  for key in ["Label", "Hand in", "Not yet"] { first.click(key) }
  expect verdict(first) == [] and not first.is_visible("Map")
  hand_in(first, [])
  expect verdict(first)[0] == "Not passed" and verdict(second) == verdict(first)
  expect second.is_visible("Map") and second.is_visible("Map of the tape")
}

fn ready_to_hand_in() -> BrowserTab {
  tab = solo_at_the_machine()
  run(tab, "Record", 1s)
  tab.click("Label")
  add_line(tab, "A / 1 / 7½")
  tab
}

test "the question about handing in goes once another tab has changed the label, or handed it in" {
  set_time_limit(3m)
  (first, second) = (ready_to_hand_in(), open_page())
  first.click("Hand in")
  add_line(second, "B / 1 / 7½")
  expect not first.is_visible("Hand it in") and label_shown(first).size == 2

  for tab in [first, second] { tab.click("Hand in") }
  second.click("Hand it in")
  expect not first.is_visible("Hand it in") and verdict(first) == verdict(second)
}

test "a tab that never heard of a hand-in can't change its label or its verdict" {
  set_time_limit(3m)
  (tab, elsewhere) = (ready_to_hand_in(), open_tab("/", browser: "other"))
  store_save(elsewhere, :net_loft, save_of(tab, :net_loft))
  open_box(elsewhere, "The net loft")
  hand_in(elsewhere, ["B / 2 / 1⅞"])
  handed_in = save_of(elsewhere, :net_loft)
  store_save(tab, :net_loft, handed_in, is_heard: false)

  match each(0..3) {
    0 => add_line(tab, "A / 1+2 / 3¾")
    1 => tab.click("Remove A / 1 / 7½")
    else => hand_in(tab, [])
  }

  expect verdict(tab) == verdict(elsewhere) and verdict(tab).has("B / 2 / 1⅞ Wrong")
  expect save_of(tab, :net_loft) == handed_in
}
