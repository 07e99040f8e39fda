import test_tabs { BrowserTab, css, open_tab, role }
import ../rules/calendar { Fortnight }
import ../rules/household { Change }
import ../rules/model { average_over, minutes_alone_a_week }
import ../rules/samples { lifelike_week }
import ../rules/week { Routine }
import ../steps {
  february, household_of_week, open_file, open_household, open_with, saved_before_evenings,
  saved_household, split_week, three_feeds, week_figures,
}
import ../words

with test_tabs

fn plans_offered(tab: BrowserTab) -> List<Text> {
  tab.texts(css(".week-card h4")).map(title => "{title.cut(':').0}")
}

fn card(position: Int, part: Str) -> Text { css(".week-card:nth-of-type({position}) {part}") }

fn in_view(tab: BrowserTab) -> Text { tab.texts(css("[role=tab][aria-selected=true]"))[0] }

test "a card brings its plan into view and gives the week that it showed, in one step of undo" {
  tab = open_with(split_week() + [:switch_to(:nights_off)])
  before = saved_household(tab)
  expect plans_offered(tab) == ["Work nights"]
  expect tab.texts(card(1, "b")) == ["5h 33m", "7h 49m", "5h 40m", "7h 57m"]
  expect tab.texts(card(1, "small")) == ["+1h 26m", "+36m", "−1h 26m", "−29m"]

  tab.click(card(1, "button"))
  expect in_view(tab) == "Work nights"
  expect week_figures(tab) == ["5h 33m", "7h 49m", "5h 40m", "7h 57m"]
  tab.click(each("Undo", "Undo that"))
  expect saved_household(tab) == before and in_view(tab) == "Nights off"
}

test "the cards follow the turns and the chosen measure, and taking one keeps the turns" {
  tab = open_with(split_week())
  tab.type("Turn: Wednesday", "Bo’s night")
  expect plans_offered(tab).is_empty() and tab.has_text(css("#fairer-week"), "No duty hours")

  tab.click(css("button", text: "Total sleep"))
  shown = tab.texts(card(1, "b"))
  expect plans_offered(tab) == ["Work nights"] and [shown[1], shown[3]] == ["8h 03m", "7h 46m"]
  tab.click(card(1, "button"))
  expect week_figures(tab) == shown and tab.value("Turn: Wednesday") == "second"
}

test "nights off that had no plan keep their hours when the work nights' card is taken" {
  tab = open_tab("/")
  open_file(tab, saved_before_evenings(three_feeds()))
  expect week_figures(tab) == ["2h 10m", "6h 30m", "9h", "9h"]
  expect plans_offered(tab) == ["Work nights", "Nights off"]
  expect tab.texts(css(".week-card dd:first-of-type b")) == ["5h 37m", "5h 40m", "4h 07m", "7h 06m"]

  shown = tab.texts(card(1, "b"))
  tab.click(card(1, "button"))
  expect week_figures(tab) == shown
  tab.click(role(:tab, "Nights off"))
  expect tab.texts(css("#duty .block")) == ["Ana"]
}

test "there are no cards without a finished night" {
  tab = open_with(
    split_week() + [each(Change.forget_night(february(27)), Change.mark_unfinished(february(27)))]
  )
  expect tab.count(css("#fairer-week, .week-card")) == 0
}

test "each card gives the model's week, by changing only its own plan's duty hours" {
  set_time_limit(120s)
  seed = each(700..712)
  var household = household_of_week(lifelike_week(seed, 5))
  if seed % 3 == 0 { household.other_plan = none }
  if seed % 2 == 0 { household.routine = :nights_off }
  fortnight = Fortnight { last_night: february(28), tonight: none }
  before = household.week(fortnight)

  tab = open_household(household)
  for i, name in plans_offered(tab) {
    routine = if name == "Work nights" { Routine.work_nights } else { :nights_off }
    (shown, shifts) = (tab.texts(card(i + 1, "b")), tab.texts(card(i + 1, ".block")))
    tab.click(card(i + 1, "button"))
    expect in_view(tab) == name and tab.texts(css("#duty .block")) == shifts
    expect week_figures(tab) == shown and tab.count(css("#duty .clash")) == 0

    var after = saved_household(tab).week(fortnight)
    expect shown == average_over(after, after.evenings).map(words.length)
    expect minutes_alone_a_week(after) <= minutes_alone_a_week(before)
    after.plan(routine).duty = before.plan(routine).duty
    expect after == before
    tab.click("Undo")
  }
}
