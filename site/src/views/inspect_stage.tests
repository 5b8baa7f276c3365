import test_tabs { css, wait }
import ../testing/volunteer { open_page }

with test_tabs

test "winding by hand finds each splice in turn, and breaks none" {
  tab = open_page()
  expect tab.has_text(css(".paper"), "This leader is green") and tab.count(css(".pins button")) == 0
  tab.click("Wind to the next splice")
  wait(3s)
  expect tab.value("Wind by hand") == "130" and tab.has_text(css(".paper"), "white and lies flat")
  tab.click("Wind to the next splice")
  wait(3s)
  expect tab.value("Wind by hand") == "319" and tab.has_text(css(".paper"), "brown and crazed")
  tab.click("Wind to the next splice")
  wait(3s)
  expect tab.has_text(css(".paper"), "That's the whole tape, with 2 splices.")
  tab.click("Look at splice 2")
  wait(3s)
  expect tab.is_visible("Splice 2") and tab.count(css(".patch-brittle")) == 1
}

test "taking hold of the slider interrupts the winding" {
  tab = open_page()
  tab.click("Wind to the next splice")
  wait(200ms)
  tab.type("Wind by hand", "400")
  wait(3s)
  expect tab.value("Wind by hand") == "400" and tab.texts(css(".pins button")) == ["1", "2"]
}

test "the magnetic viewer shows the tracks that are in use" {
  tab = open_page()
  tab.click("Magnetic viewer")
  expect tab.is_visible("Nothing is recorded at the middle of the viewer.")
  tab.type("Wind by hand", "100")
  expect tab.is_visible("The powder shows 2 separate recordings here: tracks 1–2, tracks 3–4.")
  tab.type("Wind by hand", "190")
  expect tab.is_visible("The powder shows one recording here, on tracks 3–4.")
}

test "the slider's handle can be dragged away from a splice" {
  set_time_limit(2m)
  tab = open_page()
  tab.type("Wind by hand", "130")
  slider = tab.bounding_box("Wind by hand")
  tab.point_at("Wind by hand", slider.width * 130.0 / 592.0, slider.height / 2.0)
  tab.pointer_down()
  tab.point_at("Wind by hand", slider.width - 1.0, slider.height / 2.0)
  tab.pointer_up()
  expect tab.value("Wind by hand") == "592"
}

test "the magnetic viewer never lies over the splice that's being judged, and still shows tracks" {
  set_time_limit(2m)
  tab = open_page()
  tab.set_reduced_motion(true)
  tab.click("Magnetic viewer")
  (viewer, splice) = (css(".viewer > circle"), css(".patch-brittle"))
  for place in ["305", "319", "333"] {
    tab.type("Wind by hand", place)
    expect tab.is_visible("Splice 2") and tab.has_text(css(".viewer-note"), "tracks 1–2")
    expect not tab.bounding_box(viewer).overlaps(tab.bounding_box(splice))
    expect tab.bounding_box(viewer).y >= tab.bounding_box(css(".bench")).y
  }

  tab.type("Wind by hand", "334")
  expect not tab.is_visible("Splice 2")
  expect tab.bounding_box(viewer).overlaps(tab.bounding_box(splice))
}
