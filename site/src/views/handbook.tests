import test_tabs { css }
import ../rules/captions { caption }
import ../testing/samples { listened, sample_tape }
import ../testing/volunteer { open_page }

test "the handbook explains going solo, and its garble is what the captions really show"
    with test_tabs {
  tab = open_page()
  tab.click("Handbook")
  expect tab.is_visible("Going solo") and tab.has_text(css(".handbook"), "Handing in is final")
  faulty = [
    listened(:b, :medium, [3, 4], 20, 60),
    listened(:a, :fast, [1, 2], 20, 60),
    listened(:a, :slow, [1, 2], 20, 60),
    listened(:a, :medium, [1, 3], 20, 60),
  ]

  shown = faulty.filter_map(pass => caption(sample_tape(), pass))
  expect tab.texts(css(".garble dd")) == shown.map(it => it.words.map(word => word.text).join(" "))
}

test "the handbook says which box is a blind test" with test_tabs {
  tab = open_page()
  tab.click("Handbook")
  expect tab.has_text(css(".handbook"), "Only the unmarked box is a blind test")
}
