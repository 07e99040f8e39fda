import test_tabs { css, role }
import ../rules/samples { hours }
import ../steps { drawn, figures, night, open_with, two_nights }

with test_tabs

test "nights off have a plan of their own, which begins as a copy" {
  tab = open_with(two_nights())
  tab.click(role(:tab, "Nights off"))
  expect drawn(tab, "#duty", ".first") == ["19:00-9:00"]
  tab.click("Use this: Bo until 2 am, then Ana")

  tab.click(role(:tab, "Work nights"))
  expect drawn(tab, "#duty", ".first") == ["19:00-9:00"]
  expect figures(tab).longest == ["3h 55m", "9h"]

  tab.reload()
  tab.click(role(:tab, "Nights off"))
  expect drawn(tab, "#duty", ".first") == ["2:00-9:00"]
  expect figures(tab).longest == ["7h 30m", "5h 35m"]
}

test "a feed stays uncovered while the only one who can give it is away, and the plan says why" {
  tab = open_with(
    two_nights() + [
      :paint(hours(1900, 900), :only_feeder(:second)),
      :paint(hours(300, 900), :place(:second, :away)),
    ]
  )
  expect tab.is_visible("Bo is away from 3 am to 9 am, so no handover can cover a feed then.")
  expect drawn(tab, "#feeds", ".clash") == ["3:00-9:00"]
  expect drawn(tab, night(27), ".uncovered") == ["4:00-4:30"]
  expect tab.texts(css("#verdict .shortfall b")) == ["30m of waking is uncovered"]
}
