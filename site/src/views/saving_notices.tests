import test_tabs { css }
import ../testing/saves { save_of, store_save, store_stamps }
import ../testing/volunteer {
  at_the_machine, few_frames, notices, open_box, repair_the_flood, run, stamps_shown, wound,
}

with test_tabs

test "a box whose save is unreadable or impossible starts afresh, alone, and says so" {
  set_time_limit(2m)
  tab = at_the_machine()
  store_stamps(tab, `[{"carton":"flood","grade":"complete"}]`)
  run(tab, "Record", 1s)
  tab.click("Shelf")
  repair_the_flood(tab)
  saved = save_of(tab, :flood) else panic("the repair was saved")
  damaged: Text = each(saved.first_bytes(40), saved.replace(`"counter":0`, `"counter":1219`))
  store_save(tab, :flood, damaged)
  if each(true, false) { tab.reload() }

  notice = "What was saved for “The flood” is damaged, so that box starts afresh."
  expect notices(tab) == [notice] and stamps_shown(tab) == ["Under way", "Complete"]
  open_box(tab, "The net loft")
  expect notices(tab) == [] and wound(tab) == (532, 60)
  tab.click("Shelf")
  open_box(tab, "The flood")
  expect notices(tab) == [notice] and tab.count(css(".pins button")) == 0
  tab.click("Shelf")
  expect notices(tab) == []
}

test "if the browser won't save, the page works on and says so, and saves it all once it can" {
  set_time_limit(2m)
  tab = at_the_machine(frame_rate: few_frames)
  tab.set_storage_full(true)
  tab.click("3¾ ips")
  expect notices(tab).size == 1 and notices(tab)[0].starts_with("This browser won't save")
  for _ in 0..2 {
    run(tab, "Record", 21s)
    tab.click("Flip reel")
  }

  run(tab, "Listen", 6s)
  tab.click("Shelf")
  repair_the_flood(tab)
  expect stamps_shown(tab) == ["Archive quality", "Under way"] and notices(tab).size == 1

  tab.set_storage_full(false)
  open_box(tab, "Market day")
  expect notices(tab) == []
  tab.reload()
  expect stamps_shown(tab) == ["Archive quality", "Under way"]
}
