import test_tabs { css, role }
import ../steps { drawn, open_with, two_nights }

with test_tabs

test "nights off have a plan of their own, which begins as a copy" {
  tab = open_with(two_nights())
  tab.click(role(:tab, "Nights off"))
  expect drawn(tab, "#duty", ".first") == ["19:00-9:00"]
  tab.click("Use this: Bo until 2 am, then Ana")

  tab.click(role(:tab, "Work nights"))
  expect drawn(tab, "#duty", ".first") == ["19:00-9:00"]
  expect tab.texts(css("#bars-longest b")) == ["3h 55m", "9h"]

  tab.reload()
  tab.click(role(:tab, "Nights off"))
  expect drawn(tab, "#duty", ".first") == ["2:00-9:00"]
  expect tab.texts(css("#bars-longest b")) == ["7h 30m", "5h 35m"]
}
