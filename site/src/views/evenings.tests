import json
import test_tabs { BrowserTab, css, open_blank_tab, open_tab, wait }
import ../rules/plan { Pair }
import ../rules/samples { hours }
import ../steps {
  household_after, open_as_save_and_as_copy, open_file, open_household, open_with, save_unheard,
  saved_before_evenings, saved_household, split_week, three_feeds,
}

with test_tabs

const day_names: List<Text> = [
  "Monday", "Tuesday", "Wednesday", "Thursday", "Friday", "Saturday", "Sunday",
]

const ana: Text = "Ana all night"
const bo: Text = "Bo all night"

fn duty_hours(tab: BrowserTab) -> List<Text> { tab.texts(css(".evenings .shifts")) }

test "the evenings can be set before there's a night to compare, and change neither plan" {
  tab = open_with(split_week() + [:forget_night(steps.february(27))])
  before = saved_household(tab)
  expect tab.texts(css(".evenings .day b")) == day_names
  expect duty_hours(tab) == [ana, ana, ana, ana, bo, bo, ana]

  tab.type("Kind: Sunday", "Night off")
  tab.type("Turn: Saturday", "Ana’s night")
  tab.type("Turn: Tuesday", "Bo’s night")
  expect duty_hours(tab) == [ana, bo, ana, ana, bo, ana, bo]
  expect tab.texts(css(".evenings .block")) == ["Ana", "Bo", "Ana", "Ana", "Bo", "Ana", "Bo"]

  tab.type("Kind: Sunday", "Work night")
  for day in ["Saturday", "Tuesday"] { tab.type("Turn: {day}", "As planned") }
  expect saved_household(tab) == before
}

test "an evening's hours tell of a plan's holes, and of who stands in on a turn" {
  tab = open_with([
    :switch_to(:nights_off),
    :paint(hours(2000, 400), :duty(:first)),
    :paint(hours(430, 900), :place(:second, :away)),
    :set_turn(5, :second),
  ])
  expect duty_hours(tab)[3..6] == [
    "Nobody all night",
    "Nobody until 8 pm, Ana until 4 am, then nobody",
    "Bo until 4:30 am, then Ana",
  ]
}

test "an evening is set, undone and redone by the keyboard, which keeps its place" {
  set_time_limit(120s)
  tab = open_with(split_week())
  field = each("Kind: Monday", "Turn: Friday")
  (planned, chosen) = (duty_hours(tab), tab.value(field))
  tab.press_in(field, "down")
  changed = duty_hours(tab)
  expect changed != planned

  tab.press("ctrl+z")
  expect (duty_hours(tab), tab.value(field)) == (planned, chosen)
  tab.press("ctrl+shift+z")
  expect duty_hours(tab) == changed and tab.is_focused(field)
}

test "the marked evening is the one that's under way, or else the next" {
  set_time_limit(480s)
  tab = open_with([])

  // From 9 am on Monday: 7 pm, 2 am and 10 am on Tuesday, and then 8 am and 9 am next Monday.
  for (later, marked) in [
    (0h, "Monday Next"),
    (10h, "Monday Tonight"),
    (7h, "Monday Tonight"),
    (8h, "Tuesday Next"),
    (142h, "Sunday Tonight"),
    (1h, "Monday Next"),
  ] {
    wait(later)
    expect tab.texts(css(".evenings .marked .day")) == ["{marked}"]
    expect tab.count(css(".evenings .badge")) == 1
  }
}

test "what was saved or copied before there were evenings opens with the first settings" {
  earlier = saved_before_evenings(split_week())
  for tab in open_as_save_and_as_copy(earlier) {
    expect duty_hours(tab) == [ana, ana, ana, ana, bo, bo, ana]
    expect day_names.all(day => tab.value("Turn: {day}") == "")
  }
}

test "a copy with six evenings is refused" {
  whole = json.encode(household_after(three_feeds() + [:set_turn(0, :second)]))
  tab = open_tab("/")
  open_file(tab, whole.replace(`{"routine":"work_nights","turn":"second"},`, ""))
  expect tab.is_visible("That file isn’t a copy from this page, so nothing has changed.")
}

test "a tab that missed another's turn keeps it as it changes that evening's kind" {
  tab = open_with([])
  save_unheard(tab, household_after([:set_turn(0, :second)]))
  tab.type("Kind: Monday", "Night off")
  expect saved_household(tab)
    == household_after([:set_turn(0, :second), :set_routine(0, :nights_off)])
}

test "nothing in an evening overlaps or is cut off, in any window and with the longest names" {
  set_time_limit(120s)
  var household = household_after(split_week() + [:set_turn(2, :second)])
  household.family.names = Pair { first: "W".repeat(20), second: "M".repeat(20) }
  tab = open_household(household)
  for width in [320, 390, 740, 900, 1120, 1280] {
    tab.resize(width, 800)
    expect not tab.overflows_horizontally(css(".evenings"))
    boxes = tab.bounding_boxes(css(".evenings :is(.day b, select, .strip, .shifts, .slept)"))
    for i, box in boxes { expect not boxes[..i].any(it => it.overlaps(box)) }
  }
}
