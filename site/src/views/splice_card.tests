import test_tabs { BrowserTab, css, role, wait }
import ../testing/volunteer { open_box, open_page, repair, stamps_shown, thread, wound }

with test_tabs

test "a weak splice is repaired in three steps, and a wrong method is explained" {
  tab = open_page()
  tab.type("Wind by hand", "319")
  tab.click("Repair this splice")
  tab.click("Cut the whole splice out")
  expect tab.has_text(role(:status), "There's speech on that tape")
  tab.click("Swab it off with alcohol")
  expect not tab.has_text(role(:status), "There's speech on that tape")
  tab.click("Butt them together")
  tab.click("Splicing tape, on the shiny back")
  expect tab.has_text(css(".splice"), "Your new splice") and tab.count(css(".patch-renewed")) == 1

  thread(tab)
  tab.click("Wind on")
  wait(3s)
  expect wound(tab) == (0, 592)
}

// The step that the repair is at, and any objection to the last method.
fn repair_shown(tab: BrowserTab) -> List<Text> { tab.texts(css(".splice :is(p b, .alert)")) }

test "a repair stays at a step that's done wrong, through a look at the shelf but not another box" {
  tab = open_page()
  tab.type("Wind by hand", "319")
  for key in ["Repair this splice", "Swab it off with alcohol", "Overlap them a little"] {
    tab.click(key)
  }

  expect repair_shown(tab)
    == ["Step 2 of 3.", "The step would bump the head, and hide the sound that's under it."]
  for key in ["Butt them together", "Splicing tape, on the coated face"] { tab.click(key) }
  at_last_step: List<Text> = [
    "Step 3 of 3.",
    "That face holds the sound, and a patch would keep it off the head.",
  ]
  expect repair_shown(tab) == at_last_step

  tab.click("Shelf")
  expect stamps_shown(tab) == []
  open_box(tab, "The net loft")
  expect repair_shown(tab) == at_last_step

  for box in ["The flood", "The net loft"] {
    tab.click("Shelf")
    open_box(tab, box)
  }

  expect tab.value("Wind by hand") == "0" and repair_shown(tab) == []
  expect tab.is_enabled("Wind to the next splice")
}

test "a sound splice is left alone" {
  tab = open_page()
  tab.type("Wind by hand", "130")
  tab.click("Repair this splice")
  expect tab.has_text(role(:status), "This one is holding")
  tab.type("Wind by hand", "319")
  expect not tab.has_text(role(:status), "This one is holding")
}

test "a half-finished repair is no repair, and the splice snaps in the machine" {
  tab = open_page()
  tab.type("Wind by hand", "319")
  tab.click("Repair this splice")
  tab.click("Swab it off with alcohol")
  tab.type("Wind by hand", "130")
  expect not tab.is_visible("Butt them together")
  thread(tab)
  tab.click("Wind on")
  wait(3s)
  expect wound(tab) == (273, 319) and tab.is_disabled("Listen")
  tab.click("Thread")
  expect not tab.is_visible("Tension arm")

  tab.click("Take it to the bench")
  expect tab.has_text(css(".splice"), "The tape is in two pieces")
  repair(tab)
  thread(tab)
  expect wound(tab) == (273, 319) and tab.is_enabled("Listen")
}
