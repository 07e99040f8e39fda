import test_tabs { BrowserTab, css, role }
import ../rules/samples { at, hours, lifelike_week }
import ../steps {
  Figures, drag, drawn, figures, household_of_week, night, offered_figures, open_household,
  open_with, split_week, two_nights, week_figures,
}

with test_tabs

const use_handover_at_two = "Use this: Bo until 2 am, then Ana"

fn suggested(tab: BrowserTab) -> List<Text> { tab.texts(css(".suggestion h3")) }

test "a suggestion shows what each adult gains or loses, and taking it gives those figures" {
  tab = open_with(two_nights())
  expect suggested(tab)
    == ["Bo until 2 am, then Ana", "Ana until 1 am, then Bo", "Ana takes 12:30 am to 4 am"]

  // Ana's longest stretches would be 6h and 9h, and Bo's would be 6h 20m and 4h 50m.
  expect offered_figures(tab, ".suggestion:first-of-type")
    == Figures { longest: ["7h 30m", "5h 35m"], total: ["8h 35m", "8h 05m"] }
  expect tab.texts(css(".suggestion:first-of-type small"))
    == ["+3h 35m", "+1h 05m", "−3h 25m", "−55m"]

  expect tab.texts(css(".suggestion:first-of-type .block")) == ["Bo", "Ana"]

  tab.click(use_handover_at_two)
  expect tab.texts(css(".nights .strip .block")) == ["Bo", "Ana"]
  expect figures(tab) == Figures { longest: ["7h 30m", "5h 35m"], total: ["8h 35m", "8h 05m"] }
  expect drawn(tab, "#duty", ".second") == ["19:00-2:00"]
  tab.click("Undo that")
  expect drawn(tab, "#duty", ".first") == ["19:00-9:00"]
}

test "the offer to undo a suggestion goes with the next change" {
  tab = open_with(two_nights())
  tab.click(use_handover_at_two)
  expect tab.is_visible("Undo that")
  drag(tab, night(15), 100, 100)
  expect not tab.is_visible("Undo that")
}

test "once the best is taken, nothing more is suggested" {
  tab = open_with(two_nights())
  tab.click("Use this: Ana takes 12:30 am to 4 am")
  expect suggested(tab).is_empty() and tab.has_text(css("#advice"), "No handover that was tried")
}

test "the verdict and the suggestions follow the chosen measure" {
  tab = open_with(two_nights())
  tab.click(css("button", text: "Total sleep"))
  expect tab.is_visible("Ana gets 1h 30m less sleep than Bo")

  // Splitting the long waking there costs Ana 85 minutes over both nights, and Bo 95.
  expect suggested(tab)[0] == "Ana until 1:15 am, then Bo"
}

test "no suggestion puts Bo on duty while he's away" {
  tab = open_with(two_nights() + [:paint(hours(1900, 100), :place(:second, :away))])
  expect not suggested(tab).is_empty()
  for title in suggested(tab) {
    tab.click("Use this: {title}")
    expect drawn(tab, "#duty", ".first")[0].starts_with("19:00-")
    expect tab.count(css(".clash, .uncovered")) == 0
    tab.click("Undo")
  }
}

test "a plan with nobody on duty is offered a way to cover the wakings" {
  tab = open_with(two_nights() + [:paint(hours(1900, 900), :duty(none))])
  expect tab.has_text(css("#advice"), "Your plan leaves wakings to nobody")
  tab.click(css(".suggestion button"))
  expect tab.count(css(".uncovered, .shortfall")) == 0
}

test "a suggestion that's less fair over the week says so, and can still be taken" {
  tab = open_with(split_week() + [:switch_to(:nights_off)])
  offer = each(".suggestion:first-of-type", "#curves footer")
  expect offered_figures(tab, offer).longest == ["7h", "4h 20m"]
  expect tab.texts(css("{offer} .week-after"))
    == ["Our week, unbroken: Ana 3h 33m Bo 7h 40m Less fair over the week"]

  tab.click(css("{offer} button"))
  expect week_figures(tab).longest == ["3h 33m", "7h 40m"]
}

test "the warning comes when the week's lower figure would fall by 10 minutes, and not by 9" {
  // On Friday, the only night off, Ana would lose a half-hour feed and the time that she settles.
  (settling, before, after) = each(
    (35, "6h 13m", "Ana 6h 04m Bo 8h 49m"),
    (40, "6h", "Ana 5h 50m Bo 8h 49m Less fair over the week"),
  )
  var household =
    steps.household_after(split_week() + [:set_routine(5, :work_nights), :switch_to(:nights_off)])
  household.family.settling.first = settling
  tab = open_household(household)
  for label in ["Total sleep", "Ana first"] { tab.click(css("button", text: label)) }
  tab.type("Handover time", "{at(100)}")
  expect week_figures(tab).total[0] == before
  expect tab.texts(css("#curves .week-after")) == ["Our week, in all: {after}"]
}

test "each suggestion, and the chart's handover, gives the week that it showed" {
  set_time_limit(120s)
  seed = each(600..612)
  var household = household_of_week(lifelike_week(seed, 5))
  if seed % 3 == 0 { household.other_plan = none }
  tab = open_household(household)
  if seed % 3 == 1 { tab.click(role(:tab, "Nights off")) }
  is_by_total = seed % 2 == 1
  if is_by_total { tab.click(css("button", text: "Total sleep")) }

  cards = List.filled_by(tab.count(css(".suggestion")), i => ".suggestion:nth-of-type({i + 1})")
  for offer in cards + ["#curves footer"] {
    shown = tab.texts(css("{offer} .week-after :is(.first, .second)"))
    tab.click(css("{offer} button"))
    given = if is_by_total { week_figures(tab).total } else { week_figures(tab).longest }
    expect shown == ["Ana {given[0]}", "Bo {given[1]}"]
    tab.click("Undo")
  }
}
