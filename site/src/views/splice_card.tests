import test_tabs { css, role, wait }
import ../testing/volunteer { open_page, repair, thread, wound }

with test_tabs

test "a weak splice is repaired in three steps, and a wrong method is explained" {
  tab = open_page()
  tab.type("Wind by hand", "319")
  tab.click("Repair this splice")
  tab.click("Cut the whole splice out")
  expect tab.has_text(role(:status), "There's speech on that tape")
  tab.click("Swab it off with alcohol")
  expect not tab.has_text(role(:status), "There's speech on that tape")
  tab.click("Butt them together")
  tab.click("Splicing tape, on the shiny back")
  expect tab.has_text(css(".splice"), "Your new splice") and tab.count(css(".patch-renewed")) == 1

  thread(tab)
  tab.click("Wind on")
  wait(3s)
  expect wound(tab) == (0, 592)
}

test "a sound splice is left alone" {
  tab = open_page()
  tab.type("Wind by hand", "130")
  tab.click("Repair this splice")
  expect tab.has_text(role(:status), "This one is holding")
  tab.type("Wind by hand", "319")
  expect not tab.has_text(role(:status), "This one is holding")
}

test "a half-finished repair is no repair, and the splice snaps in the machine" {
  tab = open_page()
  tab.type("Wind by hand", "319")
  tab.click("Repair this splice")
  tab.click("Swab it off with alcohol")
  tab.type("Wind by hand", "130")
  expect not tab.is_visible("Butt them together")
  thread(tab)
  tab.click("Wind on")
  wait(3s)
  expect wound(tab) == (273, 319) and tab.is_disabled("Listen")
  tab.click("Thread")
  expect not tab.is_visible("Tension arm")

  tab.click("Take it to the bench")
  expect tab.has_text(css(".splice"), "The tape is in two pieces")
  repair(tab)
  thread(tab)
  expect wound(tab) == (273, 319) and tab.is_enabled("Listen")
}
