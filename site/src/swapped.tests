// An evening on which the two adults trade shifts, as the page shows it.
import json
import test_tabs { BrowserTab, css, open_blank_tab, open_tab, role }
import ./rules/household { Change }
import ./rules/samples { hours }
import ./steps {
  Figures, copy_to_phone, evening_figures, evening_hours, figures, handover_at_one, household_after,
  offered_figures, open_as_save_and_as_copy, open_with, saved_household, week_figures,
}

with test_tabs

const as_planned = Figures { longest: ["7h 10m", "4h"], total: ["8h 10m", "7h 40m"] }
const traded = Figures { longest: ["4h", "7h 20m"], total: ["7h 20m", "8h 20m"] }

// It's `handover_at_one` in both plans. Work nights are in view.
fn split_night() -> List<Change> {
  handover_at_one() + [:switch_to(:nights_off), :switch_to(:work_nights)]
}

// The changes are made after the swap, so that it has to follow them.
fn tuesday_swapped(changes: [Change]) -> BrowserTab {
  open_with(split_night() + [:set_turn(1, :swapped)] + changes)
}

fn turns(tab: BrowserTab) -> List<Text> {
  ["Monday", "Tuesday", "Wednesday", "Thursday", "Friday", "Saturday", "Sunday"].map(
    day => tab.value("Turn: {day}")
  )
}

test "a swap changes its own evening and the week, and nothing else, until it's undone" {
  tab = open_with(split_night())
  about_the_plan =
    css("#verdict :is(h2, .bars), .nights, .plan, .gains:is(#advice *, #curves *), #night-table")
  (shown, before) = (tab.texts(about_the_plan), saved_household(tab))
  expect tab.texts(css(`[aria-label="Turn: Tuesday"] option`))
    == ["As planned", "Ana’s night", "Bo’s night", "Swapped"]

  tab.type("Turn: Tuesday", "Swapped")
  for day in 1..=7 {
    expect (evening_hours(tab, day), evening_figures(tab, day))
      == if day == 2 {
        ("Bo until 1 am, then Ana", traded)
      } else {
        ("Ana until 1 am, then Bo", as_planned)
      }
  }

  expect week_figures(tab) == Figures { longest: ["6h 43m", "4h 29m"], total: ["8h 03m", "7h 46m"] }
  expect figures(tab) == as_planned and tab.texts(about_the_plan) == shown
  expect saved_household(tab) == household_after(split_night() + [:set_turn(1, :swapped)])

  tab.click("Undo")
  expect week_figures(tab) == as_planned and tab.value("Turn: Tuesday") == ""
  expect saved_household(tab) == before
}

test "three swaps leave no card, and are the same after a reload and in a copy" {
  laptop = tuesday_swapped([])
  for day in ["Thursday", "Saturday"] { laptop.type("Turn: {day}", "Swapped") }
  shown = week_figures(laptop)
  expect shown == Figures { longest: ["5h 49m", "5h 26m"], total: ["7h 49m", "7h 57m"] }
  laptop.reload()
  for tab in [laptop, copy_to_phone(laptop)] {
    expect week_figures(tab) == shown and tab.has_text(css("#fairer-week"), "No duty hours")
    expect turns(tab) == ["", "swapped", "", "swapped", "", "swapped", ""]
  }
}

test "a card counts a swapped evening as trading its new hours" {
  tab = tuesday_swapped([])
  card = ".week-card:nth-of-type(2)"  // The card for nights off is a little fairer.
  shown = offered_figures(tab, card)
  expect tab.has_text(css("{card} h4"), "Work nights")
  expect shown == Figures { longest: ["5h 26m", "5h 46m"], total: ["7h 41m", "8h 03m"] }

  tab.click(css("{card} button"))
  expect week_figures(tab) == shown and tab.value("Turn: Tuesday") == "swapped"
  expect evening_figures(tab, 2)
    == Figures { longest: ["7h", "4h 20m"], total: ["8h 10m", "7h 40m"] }
}

test "so does the week that a suggestion shows" {
  tab = tuesday_swapped([])
  offer = ".suggestion:first-of-type"
  expect offered_figures(tab, offer).longest == ["7h", "4h 20m"]
  expect tab.texts(css("{offer} .week-after")) == ["Our week, unbroken: Ana 6h 39m Bo 4h 37m"]

  tab.click(css("{offer} button"))
  expect week_figures(tab).longest == ["6h 39m", "4h 37m"]
}

test "a feed that only Ana can give is still hers" {
  tab = tuesday_swapped([:paint(hours(2300, 0), :only_feeder(:first))])
  expect evening_hours(tab, 2) == "Bo until 1 am, then Ana"
  expect evening_figures(tab, 2) == Figures { longest: ["2h 10m", "9h"], total: ["6h 30m", "9h"] }
}

test "nobody's hours stay nobody's, and as much is uncovered as without the swap" {
  tab = tuesday_swapped([:paint(hours(400, 900), :duty(none))])
  expect evening_hours(tab, 2) == "Bo until 1 am, Ana until 4 am, then nobody"
  expect evening_figures(tab, 2)
    == Figures { longest: ["4h 10m", "7h 20m"], total: ["8h 10m", "8h 20m"] }

  for turn in ["Swapped", "As planned"] {
    tab.type("Turn: Tuesday", turn)
    expect tab.texts(css("#week .shortfall b")) == ["2h 30m of waking is uncovered"]
  }
}

test "a swap stays when the evening's kind changes, and trades the other plan's hours" {
  tab = tuesday_swapped([:switch_to(:nights_off), :paint(hours(1900, 900), :duty(:second))])
  expect evening_hours(tab, 2) == "Bo until 1 am, then Ana" and evening_figures(tab, 2) == traded
  tab.type("Kind: Tuesday", "Night off")
  expect tab.value("Turn: Tuesday") == "swapped"
  expect evening_hours(tab, 2) == "Ana all night"
  expect evening_figures(tab, 2) == Figures { longest: ["2h 10m", "9h"], total: ["6h 30m", "9h"] }
  expect week_figures(tab) == Figures { longest: ["6h 59m", "4h 14m"], total: ["8h 10m", "7h 40m"] }
}

test "Ana keeps the hours in which Bo is away, so her 11 pm feed is still covered" {
  tab = tuesday_swapped([:paint(hours(1900, 0), :place(:second, :away))])
  expect evening_hours(tab, 2) == "Ana until midnight, Bo until 1 am, then Ana"
  expect evening_figures(tab, 2) == Figures { longest: ["2h 10m", "7h"], total: ["6h 30m", "7h"] }

  expect tab.count(css("#week .shortfall")) == 0
}

test "turns that were saved or copied before there were swaps open as they were" {
  // These are the evenings as that page wrote them.
  earlier = steps.saved_before_evenings(split_night()).replace(
    `"is_example"`,
    `"evenings":[{"routine":"work_nights","turn":"first"},{"routine":"work_nights"},`
      + `{"routine":"work_nights","turn":"second"},{"routine":"work_nights"},`
      + `{"routine":"nights_off"},{"routine":"nights_off"},{"routine":"work_nights"}],"is_example"`,
  )
  for tab in open_as_save_and_as_copy(earlier) {
    expect turns(tab) == ["first", "", "second", "", "", "", ""]
    expect [1, 2, 3].map(day => evening_hours(tab, day))
      == ["Ana all night", "Ana until 1 am, then Bo", "Bo all night"]
  }
}
