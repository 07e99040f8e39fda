import test_tabs { css, open_blank_tab, open_tab, role, wait }
import ./steps { drag, drawn, night, open_with }

with test_tabs

test "a stroke is one step to undo and redo, and one that changes nothing is none" {
  tab = open_with([])
  expect tab.is_disabled("Undo")
  drag(tab, night(28), 100, 145)
  drag(tab, night(28), 115, 130)
  tab.click("Undo")
  expect tab.count(css(".night.unrecorded")) == 14 and tab.is_disabled("Undo")
  tab.press("ctrl+shift+z")
  expect drawn(tab, night(28), ".awake") == ["1:00-2:00"]
  tab.press("ctrl+z")
  expect tab.count(css(".waking")) == 0
}

test "two tabs paint the same household, and neither can undo the other's work" {
  one = open_with([])
  other = open_tab("/")
  drag(one, night(28), 100, 100)
  drag(other, night(27), 200, 200)
  wait(1s)
  expect (one.count(css(".waking")), other.count(css(".waking"))) == (2, 2)
  expect one.is_disabled("Undo")
}

test "the fortnight moves on while the page is open, by the clock on the wall" {
  tab = open_blank_tab()
  tab.set_time_zone("Asia/Tokyo")  // It's 6 pm there.
  tab.visit("/")
  expect tab.count(css(".night")) == 14
  wait(61m)
  expect tab.texts(css(".night .name")).last() == "Tonight"
  wait(14h)
  names = tab.texts(css(".night .name"))
  expect (names.size, names[0], names[13]) == (14, "Tue 16", "Mon 1")
}

test "the page says so if a stroke couldn't be saved" {
  tab = open_with([])
  tab.set_storage_full(true)
  drag(tab, night(28), 100, 100)
  expect tab.has_text(role(:alert), "save")
}
