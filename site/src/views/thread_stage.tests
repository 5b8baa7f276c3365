import test_tabs { BoundingBox, BrowserTab, css, open_blank_tab, role }
import ../testing/volunteer { holds, open_box, open_page, repair_at }

with test_tabs

test "a wrong turn in threading is explained, and the tape stays where it was" {
  tab = open_page()
  tab.click("Thread")
  tab.click("Capstan gap")
  expect tab.has_text(role(:status), "Not yet.")
  tab.click("Tension arm")
  tab.click("Behind the heads")
  expect tab.has_text(role(:status), "you'd hear nothing")
  expect tab.count(css(".steps .done")) == 1
  for part in ["Face of the heads", "Capstan gap", "Shut-off arm", "Take-up hub"] {
    tab.click(part)
  }

  expect tab.is_visible("The tape is threaded.")
}

// What the page says of the last press, and how many steps are done.
fn threading_shown(tab: BrowserTab) -> (List<Text>, Int) {
  (tab.texts(css("[role=status] .alert")), tab.count(css(".steps .done")))
}

test "a part that's been passed and the way under the roller are explained, until the right part" {
  tab = open_page()
  repair_at(tab, 319)
  for key in ["Thread", "Tension arm", "Tension arm"] { tab.click(key) }
  expect threading_shown(tab) == (["The tape has been there already."], 1)
  for part in ["Face of the heads", "Under the roller"] { tab.click(part) }
  expect threading_shown(tab)
    == (["The capstan couldn't grip it there, and the tape would run away at any speed."], 2)
  tab.click("Capstan gap")
  expect threading_shown(tab) == ([], 3)
}

test "the tape can be dragged along its path, and stays put if it's dropped on the way" {
  set_time_limit(2m)
  tab = open_page()
  tab.click("Thread")
  machine = css("svg.machine")
  tab.point_at(machine, 52.0, 330.0)
  tab.pointer_down()
  tab.point_at(machine, 118.0, 385.0)
  tab.point_at(machine, 478.0, 392.0)
  tab.pointer_up()
  tab.point_at(machine, 290.0, 390.0)
  expect tab.count(css(".steps .done")) == 1

  tab.point_at(machine, 224.0, 395.0)
  tab.pointer_down()
  for (x, y) in [(320.0, 395.0), (478.0, 392.0), (605.0, 385.0), (534.0, 170.0)] {
    tab.point_at(machine, x, y)
  }

  tab.pointer_up()
  expect tab.is_visible("The tape is threaded.")
}

// The Thread stage, on a touch screen that's this wide.
fn on_a_phone(width: Int) -> BrowserTab {
  tab = open_blank_tab()
  tab.add_touch_screen()
  tab.resize(width, 800)
  tab.visit("/")
  open_box(tab, "The net loft")
  tab.click("Thread")
  tab
}

test "on a phone, a finger picks the tape up again after each part, and tapping the parts works" {
  set_time_limit(3m)
  tab = on_a_phone(each(360, 390, 412))
  for passed, part in path {
    (end, goal) = (tab.bounding_box(css(".tape-end")), tab.bounding_box(part.label))
    tab.finger_down(css(".tape-end"), end.width / 2.0, end.height / 2.0)
    tab.finger_move(part.label, goal.width / 2.0, goal.height / 2.0)
    tab.finger_up()
    expect tab.count(css(".steps .done")) == passed + 1
  }

  expect tab.is_visible("The tape is threaded.")
  for key in ["Start over", "Thread"] { tab.click(key) }
  for part in path { tab.tap(part.label) }
  expect tab.is_visible("The tape is threaded.")
}

// A browser may give a touch to any button that's this near, and a test's finger is only a point.
const fingertip_reach = 15.0

test "at every step and width, nothing that can be pressed is within a fingertip of the loose end" {
  set_time_limit(5m)
  tab = on_a_phone(360)
  for part in path {
    // The picture is at its smallest at 360, and again at 897, where the notes move beside it.
    for width in [360, 375, 390, 412, 480, 540, 600, 768, 896, 897, 1024, 1280, 1920] {
      tab.resize(width, 800)
      end = tab.bounding_box(css(".tape-end"))
      fingertip = BoundingBox {
        x: end.x + end.width / 2.0 - fingertip_reach,
        y: end.y + end.height / 2.0 - fingertip_reach,
        width: 2.0 * fingertip_reach,
        height: 2.0 * fingertip_reach,
      }

      pressable = tab.bounding_boxes(css("button, button *"))
      expect pressable.filter(it => it.overlaps(fingertip) or it.overlaps(end)) == []
      picture = tab.bounding_box(css(".picture"))
      expect (tab.bounding_boxes(css(".part span")) + [end]).all(it => holds(picture, it))
    }

    tab.click(part.label)
  }
}
