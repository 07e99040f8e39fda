import test_tabs { css }
import ../rules/household { Change }
import ../rules/samples { hours }
import ../steps { open_with, two_nights }

with test_tabs

test "each recorded night has a row, and they can be sorted by the worst" {
  shifts: List<Change> = [
    :paint(hours(130, 900), :duty(:second)), :paint(hours(400, 415), :duty(none)),
  ]
  tab = open_with(two_nights() + shifts)
  expect tab.texts(css("#night-table tbody td")) == [
    "Sat, Feb 27", "6h 10m", "6h 15m", "8h 10m", "8h 35m", "15m",
    "Sun, Feb 28", "5h 10m", "4h 50m", "8h 10m", "8h 20m", "None",
  ]

  tab.click("Bo unbroken")
  expect tab.texts(css("#night-table tbody td:first-child")) == ["Sun, Feb 28", "Sat, Feb 27"]
}
