import test_tabs { BrowserTab, css, open_blank_tab, wait }
import ./rules/samples { hours }
import ./steps {
  drag, drawn, february, household_after, night, open_household, open_with, point, saved_household,
  two_nights, x_of,
}

with test_tabs

test "a drag paints quarter hours in either direction, and they outlast a reload" {
  tab = open_with([])
  drag(tab, night(28), 100, 130)
  tab.click("Feeding")
  drag(tab, night(28), 115, 45)
  tab.reload()
  expect drawn(tab, night(28), ".feeding") == ["0:45-1:30"]
  expect drawn(tab, night(28), ".awake") == ["1:30-1:45"]
  expect tab.count(css(".night.unrecorded")) == 13
}

test "a night shows who takes each waking, and when each adult sleeps" {
  tab = open_with(two_nights() + [:paint(hours(415, 900), :duty(:second))])
  expect drawn(tab, night(27), ".care.first") == ["0:00-0:30", "4:00-4:15"]
  expect drawn(tab, night(27), ".care.second") == ["4:15-4:30"]
  expect drawn(tab, night(27), ".sleep.first") == ["22:00-0:00", "0:50-4:00", "4:35-7:00"]
  expect drawn(tab, night(27), ".sleep.longest") == ["0:50-4:00", "22:00-4:15"]
  expect tab.texts(css("{night(27)} .figure")) == ["Ana 3h 10m", "Bo 6h 15m"]
}

test "each of the plan's rows takes its own brush, and the nights follow" {
  tab = open_with(two_nights())
  tab.click(css(".brushes button", text: "Bo"))
  drag(tab, "#duty", 2200, 845)
  drag(tab, "#feeds", 300, 445)
  tab.click("Away")
  drag(tab, "#place-second", 130, 245)
  expect drawn(tab, "#duty", ".second") == ["22:00-9:00"]
  expect drawn(tab, "#duty", ".clash") == ["1:30-3:00"]
  expect drawn(tab, "#place-first", ".in-bed") == ["22:00-7:00"]
  expect drawn(tab, night(27), ".care.first") == ["4:00-4:30"]
  expect drawn(tab, night(28), ".care.second") == ["1:00-1:30"]
  expect drawn(tab, night(28), ".uncovered") == ["1:30-2:00"]
}

test "rubbing out a night's only waking leaves it unrecorded" {
  tab = open_with(two_nights())
  tab.click("Asleep")
  drag(tab, night(28), 2300, 300)
  expect tab.texts(css("{night(28)} .remark")) == ["Not recorded"]
}

test "a stroke shows its hours, and Escape abandons it" {
  tab = open_with([])
  point(tab, night(28), 100)
  expect tab.texts(css(".readout")) == ["1 am"]
  tab.pointer_down()
  point(tab, night(28), 130)
  expect tab.texts(css(".readout")) == ["1 am to 1:45 am"]
  tab.press("escape")
  tab.pointer_up()
  expect tab.count(css(".waking")) == 0
}

test "a drag that strays stays on its own night, and stops at the end of it" {
  tab = open_with([])
  point(tab, night(20), 800)
  tab.pointer_down()
  tab.point_at(css("{night(20)} .track"), x_of(tab, night(20), 845) + 60.0, 80.0)
  tab.pointer_up()
  expect drawn(tab, night(20), ".awake") == ["8:00-9:00"]
  expect tab.count(css(".waking")) == 1
}

test "a finger paints, unless it's interrupted" {
  tab = open_blank_tab()
  tab.add_touch_screen()
  tab.visit("/")
  track = css("{night(18)} .track")
  for is_interrupted in [true, false] {
    expect tab.count(css("{night(18)} .waking, .wet")) == 0
    tab.finger_down(track, x_of(tab, night(18), 100), 10.0)
    tab.finger_move(track, x_of(tab, night(18), 245), 10.0)
    if is_interrupted { tab.cancel_touch() } else { tab.finger_up() }
  }

  expect drawn(tab, night(18), ".awake") == ["1:00-3:00"]
}

// A finger is down on the 18th, and has been dragged from 1 am to 3 am.
fn in_mid_stroke() -> BrowserTab {
  tab = open_household(household_after([]), has_touch_screen: true)
  tab.finger_down(css("{night(18)} .track"), x_of(tab, night(18), 100), 10.0)
  tab.finger_move(css("{night(18)} .track"), x_of(tab, night(18), 245), 10.0)
  tab
}

test "a thumb that brushes another night doesn't record it" {
  tab = in_mid_stroke()
  tab.finger_down(css("{night(22)} .track"), 40.0, 10.0, finger: 2)
  tab.finger_up(finger: 2)
  tab.finger_up()
  expect saved_household(tab).nights.keys() == [february(18)]
}

test "a stroke paints just its own span, wherever a second finger lands and whichever lifts first" {
  set_time_limit(120s)
  touched = each("{night(18)} .track", "{night(22)} .track", "#duty .track", "#nights-title")
  lifted = each([1, 2], [2, 1])
  tab = in_mid_stroke()
  tab.finger_down(css(touched), 40.0, 10.0, finger: 2)
  for finger in lifted { tab.finger_up(finger: finger) }
  expect saved_household(tab)
    == household_after([:paint(hours(100, 300), :baby(february(18), :awake))])

  tab.close()
}

test "a stroke whose row goes at 9 am doesn't stop the next finger from painting" {
  // It's 8 am there.
  tab = open_household(household_after([]), has_touch_screen: true, time_zone: "Atlantic/Azores")
  tab.finger_down(css("{night(14)} .track"), 40.0, 10.0)
  wait(61m)
  tab.finger_move(css("{night(15)} .track"), -30.0, 10.0)
  tab.finger_up()
  tab.tap(css("{night(20)} .track"))
  expect saved_household(tab).nights.keys() == [february(20)]
}
