// That a solo gives nothing away until it's handed in.
import test_tabs { BrowserTab, css, role, wait }
import ./testing/saves { save_of }
import ./testing/volunteer {
  add_line, few_frames, hand_in, open_box, open_page, prepare, record_both_sides, repair, run,
  solo_at_the_machine, stamps_shown, thread, verdict,
}

with test_tabs

const help = [".lamps", ".pace", ".coach", ".legend", ".fate-captured", ".garbled", ".voice-0"]

fn help_shown(tab: BrowserTab) -> List<Str> { help.filter(part => tab.count(css(part)) > 0) }

test "a solo has captions, but no lamps, gauge, note, count or word on what a pass did" {
  set_time_limit(2m)
  tab = open_page()
  tab.click("Go solo")
  expect not tab.is_visible("Give it up") and tab.texts(css("h1")) == ["The net loft Solo"]
  tab.click("Shelf")
  expect stamps_shown(tab) == ["Solo, under way"]
  open_box(tab, "The net loft")
  prepare(tab)

  tab.click("Record")
  always(() => help_shown(tab) == [] and not tab.has_text(css("body"), "preserved"), () => wait(2s))
  expect tab.texts(css(".monitor"))[0].starts_with("I wnt p t th nt lft")
  wait(9s)
  expect not tab.is_visible("Map")
  tab.click("Label")
  expect tab.texts(css("tbody td")) == ["1", "Recorded", "A", "7½ ips", "1 + 2", "0 to 592"]
  expect not tab.has_text(css("body"), "What it did")
}

test "an ordinary transfer has all the help that a solo lacks" {
  set_time_limit(2m)
  tab = solo_at_the_machine()
  for key in ["Start over", "Give it up"] { tab.click(key) }
  thread(tab)
  for speed in ["3¾ ips", "7½ ips"] {
    tab.click(speed)
    run(tab, "Record", 2s)
  }

  expect help_shown(tab) == help and tab.has_text(css("body"), "preserved")
  tab.click("Map")
  expect tab.has_text(css("body"), "What it did") and not tab.is_visible("Label")
}

test "a solo's captions don't name, count or tell apart the voices" {
  tab = solo_at_the_machine()
  tab.click("3¾ ips")
  run(tab, "Listen", 2500ms)
  expect tab.texts(css(".monitor")) == ["I went up to t"]
  tab.click("Track 3")
  run(tab, "Listen", 1s)

  // That's "the net loft at", and ", just to be sur" backward.
  expect tab.texts(css(".monitor")) == ["the rus net eb ot loft tsuj at ,"]
  expect tab.count(css(".caption [class*=voice], .garbled")) == 0
}

test "a solo keeps the reminder to thread and the snap notice" {
  set_time_limit(2m)
  tab = open_page()
  for key in ["Go solo", "Transfer"] { tab.click(key) }
  expect tab.has_text(css(".coach"), "The tape isn't threaded yet")
  thread(tab)
  run(tab, "Record", 6s)
  expect tab.has_text(role(:alert), "Snap!") and help_shown(tab) == []
  tab.click("Take it to the bench")
  repair(tab)
  tab.click("Transfer")
  expect tab.has_text(css(".coach"), "The tape isn't threaded yet")
}

test "a finished solo earns no stamp, and neither opening it nor giving it up tells that it's done" {
  set_time_limit(3m)
  tab = solo_at_the_machine()
  record_both_sides(tab)
  tab.reload()
  expect stamps_shown(tab) == ["Solo, under way"]
  saved = save_of(tab, :net_loft)
  open_box(tab, "The net loft")
  expect tab.is_visible("Flip reel") and help_shown(tab) == []
  expect save_of(tab, :net_loft) == saved

  for key in ["Start over", "Give it up", "Shelf"] { tab.click(key) }
  expect stamps_shown(tab) == []
}

// Records both sides of a fresh solo at this speed, labels it so, and returns every screen.
fn screens_after(tab: BrowserTab, speed: Str) -> List<Text> {
  tab.click("Go solo")
  if tab.is_visible("Give it up") { tab.click("Give it up") }
  prepare(tab)
  tab.click("{speed} ips")
  for side in ["A", "B"] {
    run(tab, "Record", 21s)
    for key in ["Flip reel", "Label"] { tab.click(key) }
    add_line(tab, "{side} / 1+2 / {speed}")
    tab.click("Transfer")
  }

  tab.click("1⅞ ips")
  var screens = List<Text>()
  for screen in ["Inspect", "Thread", "Transfer", "Label", "Shelf"] {
    tab.click(screen)
    screens.push(tab.screen().replace("7½", "3¾"))
  }

  open_box(tab, "The net loft")
  screens + [tab.screen().replace("7½", "3¾")]
}

test "no screen tells a perfect solo from a worthless one, but for the speed that it names" {
  set_time_limit(4m)
  tab = open_page(frame_rate: few_frames)
  expect screens_after(tab, "7½") == screens_after(tab, "3¾")
  hand_in(tab, [])
  expect verdict(tab)[0] == "Passed solo"
}
