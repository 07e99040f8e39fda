import test_tabs { css, wait }
import ../rules/samples { hours }
import ../steps {
  Figures, february, figures, handover_at_one, household_after, open_household, open_with,
  two_nights, week_figures,
}

with test_tabs

test "the verdict averages the recorded nights, and says how many it left out" {
  // Ana sleeps for 2h, 3h 10m and 2h 10m on one night, and for 3h and 4h 40m on the other.
  tab = open_with(two_nights())
  expect figures(tab) == Figures { longest: ["3h 55m", "9h"], total: ["7h 30m", "9h"] }
  expect tab.is_visible("Ana gets 5h 05m less unbroken sleep than Bo")
  expect tab.is_visible(
    "An average night, from 2 recorded nights. The 12 unrecorded ones are left out."
  )
  expect not tab.is_visible(css("#verdict .shortfall"))

  widths = tab.bounding_boxes(css("#bars-total i")).map(box => box.width)
  expect (widths[0] / widths[1] * 540.0).round() == 450.0
  tab.resize(390, 800)
  expect tab.texts(css(".glance span")) == ["Ana 3h 55m", "Bo 9h"]
  tab.click(css("button", text: "Total sleep"))
  expect tab.texts(css(".glance span")) == ["Ana 7h 30m", "Bo 9h"]
}

test "a night counts as peaceful only when it's marked so" {
  tab = open_with(two_nights() + [:mark_slept_through(february(26))])
  expect figures(tab) == Figures { longest: ["5h 37m", "9h"], total: ["8h", "9h"] }
}

test "with no nights there are no figures" {
  tab = open_with([])
  expect tab.is_visible("No nights to compare yet") and figures(tab).is_empty()
}

test "uncovered wakings are added up, with a warning" {
  tab = open_with(two_nights() + [:paint(hours(1900, 900), :duty(none))])
  expect tab.texts(css("#verdict .shortfall b")) == ["2h of waking is uncovered"]
  expect tab.is_visible("Nobody is on duty yet")
  tab.resize(390, 800)
  expect tab.texts(css(".glance em")) == ["2h uncovered"]
}

test "a difference of a few minutes isn't held against anyone" {
  // Each takes one of two wakings at 1 am, so Ana averages 7h 13m and Bo 7h 18m.
  tab = open_with([
    :paint(hours(1900, 900), :duty(:first)),
    :paint(hours(1900, 900), :only_feeder(:second)),
    :paint(hours(100, 115), :baby(february(27), :awake)),
    :paint(hours(100, 115), :baby(february(28), :feeding)),
  ])
  expect figures(tab).longest == ["7h 13m", "7h 18m"]
  expect tab.is_visible("You get about as much unbroken sleep as each other")
}

test "tonight is left out until it's over" {
  tonight = february(28).plus_days(1) else panic("March follows February")
  tab = open_with(two_nights() + [:paint(hours(2200, 2300), :baby(tonight, :awake))])
  wait(23h)
  expect tab.is_visible("Counts from 9 am") and figures(tab).longest[0] == "3h 55m"
  wait(61m)
  expect figures(tab).longest[0] == "5h 10m"
}

test "a gap of 10 minutes is told, and one of 9 is about even" {
  (settling, total, headline) = each(
    (10, "8h 20m", "Ana gets 10m less sleep than Bo"),
    (11, "8h 19m", "You get about as much sleep as each other"),
  )
  var household =
    household_after(handover_at_one() + [:paint(hours(500, 530), :baby(february(27), :asleep))])
  household.family.settling.second = settling
  tab = open_household(household)
  tab.click(css("button", text: "Total sleep"))
  expect figures(tab).total == ["8h 10m", total]
  expect tab.texts(css("#verdict h2")) == [headline]
}

test "the verdict names no unrecorded night when there's none, and then the only one" {
  var household = household_after(handover_at_one())
  saturday = copy household.nights.get(february(27)) else panic("Saturday is recorded")
  for day in 15..=28 { household.nights[february(day)] = saturday }
  tab = open_household(household)
  expect tab.texts(css("#verdict .basis")) == ["An average night, from 14 recorded nights."]
  expect figures(tab).longest == ["7h 10m", "4h"]

  tab.click("Edit: Night of Mon, Feb 15")
  tab.click("Erase this night")
  expect tab.texts(css("#verdict .basis"))
    == ["An average night, from 13 recorded nights. The unrecorded one is left out."]
  expect figures(tab).longest == ["7h 10m", "4h"]
}

test "with both adults away all night, nobody sleeps, all is uncovered and nothing is offered" {
  tab = open_with(
    handover_at_one() + [
      :paint(hours(1900, 900), :place(:first, :away)),
      :paint(hours(1900, 900), :place(:second, :away)),
    ]
  )
  expect figures(tab) == Figures { longest: ["0m", "0m"], total: ["0m", "0m"] }
    and week_figures(tab) == figures(tab)
  expect tab.texts(css("#verdict .shortfall b")) == ["1h 30m of waking is uncovered"]
  expect tab.texts(css("#week .shortfall b")) == ["10h 30m of waking is uncovered"]
  expect tab.count(css(".suggestion, .week-card")) == 0
  expect tab.texts(css("#curves h3")) == ["Nobody is at home"]
}
