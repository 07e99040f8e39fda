// A row takes no paint just after the page has moved, and takes it as ever at any other time.
import test_tabs { BrowserTab, css, open_blank_tab, wait }
import ./steps {
  drag, drawn, household_after, night, open_household, open_with, saved_household, x_of,
}

with test_tabs

test "a finger paints a row only if it lands once the page has been still for half a second" {
  set_time_limit(120s)
  line = each(night(24), "#duty", "#place-second", "#feeds")
  (pause, is_meant) = each((0ms, false), (400ms, false), (500ms, true))

  // The window is tall enough to show every row.
  tab = open_household(household_after([]), has_touch_screen: true, window: (390, 1600))
  tab.finger_down(css("{night(20)} .track"), 100.0, 10.0)
  tab.finger_move(css("{night(20)} .track"), 100.0, -60.0)
  tab.finger_up()
  wait(pause)

  // It makes no difference how long the finger then stays, or where it goes.
  tab.finger_down(css("{line} .track"), x_of(tab, line, 2000), 10.0)
  wait(1s)
  tab.finger_move(css("{line} .track"), x_of(tab, line, 2345), 10.0)
  tab.finger_up()
  expect (saved_household(tab) != household_after([])) == is_meant
  tab.close()
}

test "a mouse paints straight after its wheel has scrolled the page" {
  tab = open_with([])
  tab.scroll_by(css("#nights-title"), 0.0, 100.0)
  drag(tab, night(24), 100, 145)
  expect drawn(tab, night(24), ".awake") == ["1:00-2:00"]
}

test "a row paints again half a second after a dialog has closed" {
  set_time_limit(120s)
  (pause, is_meant) = each((490ms, false), (500ms, true))
  tab = open_with([])
  tab.resize(900, 800)
  tab.click("Family")
  save = tab.bounding_box("Save")
  tracks = tab.bounding_boxes(css(".night .track"))
  behind = tracks.find_where(it => it.overlaps(save)) else panic("no night is behind Save")
  tab.click("Save")
  wait(pause)
  tab.point_at(css("{night(15 + behind)} .track"), save.x - tracks[behind].x, 10.0)
  tab.pointer_down()
  tab.pointer_up()
  expect (saved_household(tab) != household_after([])) == is_meant
}

test "a row paints straight after a button that stays put, and after another stroke" {
  tab = open_with([])
  tab.click("Feeding")
  drag(tab, night(24), 100, 145)
  drag(tab, night(24), 300, 345)
  tab.click("Undo")
  drag(tab, night(24), 500, 545)
  expect drawn(tab, night(24), ".feeding") == ["1:00-2:00", "5:00-6:00"]
}
