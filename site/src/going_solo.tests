import test_tabs { BrowserTab, css, open_tab, role, wait }
import ./views/volunteer {
  at_the_machine, come_back, open_box, open_page, record_both_sides, repair, run,
  solo_at_the_machine, stamps_shown, thread,
}

with test_tabs

const help = [".lamps", ".pace", ".coach", ".legend", ".fate-captured", ".garbled", ".voice-0"]

fn help_shown(tab: BrowserTab) -> List<Str> { help.filter(part => tab.count(css(part)) > 0) }

test "a solo has captions, but no lamps, gauge, note, count or word on what a pass did" {
  set_time_limit(2m)
  tab = open_page()
  tab.click("Go solo")
  expect not tab.is_visible("Give it up") and tab.texts(css("h1")) == ["The net loft Solo"]
  tab.click("Shelf")
  expect stamps_shown(tab) == ["Solo, under way"]
  open_box(tab, "The net loft")
  tab.type("Wind by hand", "319")
  repair(tab)
  thread(tab)

  tab.click("Record")
  always(() => help_shown(tab) == [] and not tab.has_text(css("body"), "preserved"), () => wait(2s))
  expect tab.texts(css(".monitor"))[0].starts_with("I wnt p t th nt lft")
  wait(9s)
  expect not tab.is_visible("Map")
  tab.click("Label")
  expect tab.texts(css("tbody td")) == ["1", "Recorded", "A", "7½ ips", "1 + 2", "0 to 592"]
  expect not tab.has_text(css("body"), "What it did")
}

test "an ordinary transfer has all the help that a solo lacks" {
  set_time_limit(2m)
  tab = solo_at_the_machine()
  for key in ["Start over", "Give it up"] { tab.click(key) }
  thread(tab)
  for speed in ["3¾ ips", "7½ ips"] {
    tab.click(speed)
    run(tab, "Record", 2s)
  }

  expect help_shown(tab) == help and tab.has_text(css("body"), "preserved")
  tab.click("Map")
  expect tab.has_text(css("body"), "What it did") and not tab.is_visible("Label")
}

test "a solo's captions don't name, count or tell apart the voices" {
  tab = solo_at_the_machine()
  tab.click("3¾ ips")
  run(tab, "Listen", 2500ms)
  expect tab.texts(css(".monitor")) == ["I went up to t"]
  tab.click("Track 3")
  run(tab, "Listen", 1s)

  // That's "the net loft at", and ", just to be sur" backward.
  expect tab.texts(css(".monitor")) == ["the rus net eb ot loft tsuj at ,"]
  expect tab.count(css(".caption [class*=voice], .garbled")) == 0
}

test "a solo keeps the reminder to thread and the snap notice" {
  set_time_limit(2m)
  tab = open_page()
  for key in ["Go solo", "Transfer"] { tab.click(key) }
  expect tab.has_text(css(".coach"), "The tape isn't threaded yet")
  thread(tab)
  run(tab, "Record", 6s)
  expect tab.has_text(role(:alert), "Snap!") and help_shown(tab) == []
  tab.click("Take it to the bench")
  repair(tab)
  tab.click("Transfer")
  expect tab.has_text(css(".coach"), "The tape isn't threaded yet")
}

test "a finished solo earns no stamp, and neither opening it nor giving it up tells that it's done" {
  set_time_limit(3m)
  tab = solo_at_the_machine()
  record_both_sides(tab)
  tab.reload()
  expect stamps_shown(tab) == ["Solo, under way"]
  saved = tab.stored(:local, "transfer/net_loft")
  open_box(tab, "The net loft")
  expect tab.is_visible("Flip reel") and help_shown(tab) == []
  expect tab.stored(:local, "transfer/net_loft") == saved

  for key in ["Start over", "Give it up", "Shelf"] { tab.click(key) }
  expect stamps_shown(tab) == []
}

test "a Map that's open in another tab gives way to Label when this tab goes solo" {
  set_time_limit(3m)
  (first, second) = (at_the_machine(), open_page())
  run(first, "Record", 1s)
  second.click("Map")
  expect second.is_visible("Map of the tape")
  for key in ["Go solo", "Give it up"] { first.click(key) }
  expect not second.is_visible("Map of the tape") and second.is_visible("Label")
}

// This text was saved by the page as it was before there were solos.
const older_save = `{"seed":330359800,"splices":[{"at":315,"joint":"yellowed","has_torn":false},`
  + `{"at":547,"joint":"brittle","has_torn":false},{"at":852,"joint":"brittle","has_torn":false}],`
  + `"parts_threaded":5,"setup":{"side":"a","speed":"fast","switches":{"are_on":[true,true,false,`
  + `false]}},"counter":60,"passes":[{"setup":{"side":"a","speed":"fast","switches":{"are_on":[true,`
  + `true,false,false]}},"span":{"from":0,"to":60},"is_recording":true}],"inspected":{"to":0,`
  + `"splices":[]},"stage":"transfer","revision":12}`

test "an older save comes back as an ordinary transfer, and going solo asks and draws a new reel" {
  set_time_limit(2m)
  tab = open_tab("/")
  tab.store(:local, "transfer/unmarked", older_save)
  come_back(tab, box: "Unmarked box")
  expect tab.has_text(css(".counter"), "0993 + right reel 0060 = 1053")
  expect tab.is_visible(css(".lamps")) and tab.is_visible("0 of 5 passages preserved")
  before = tab.screen()
  for key in ["Go solo", "Keep it"] { tab.click(key) }
  expect tab.screen() == before and tab.stored(:local, "transfer/unmarked") == older_save

  for key in ["Go solo", "Give it up"] { tab.click(key) }
  expect tab.is_visible("Label") and tab.attribute("Wind by hand", "max") != "1053"
  tab.click("Another reel")
  expect tab.is_visible("Map") and not tab.is_visible("Label")
}
