import test_tabs { BrowserTab, css, open_tab, role }
import ../rules/calendar { Fortnight }
import ../rules/household { Change }
import ../rules/model { minutes_alone_a_week }
import ../rules/samples { lifelike_week }
import ../rules/week { Routine }
import ../steps {
  Figures, february, household_of_week, model_figures, offered_figures, open_file, open_household,
  open_with, saved_before_evenings, saved_household, split_week, three_feeds, week_figures,
}

with test_tabs

fn plans_offered(tab: BrowserTab) -> List<Text> {
  tab.texts(css(".week-card h4")).map(title => "{title.cut(':').0}")
}

fn card(position: Int) -> Text { ".week-card:nth-of-type({position})" }

fn in_view(tab: BrowserTab) -> Text { tab.texts(css("[role=tab][aria-selected=true]"))[0] }

test "a card brings its plan into view and gives the week that it showed, in one step of undo" {
  tab = open_with(split_week() + [:switch_to(:nights_off)])
  before = saved_household(tab)
  expect plans_offered(tab) == ["Work nights"]
  expect offered_figures(tab, card(1))
    == Figures { longest: ["5h 33m", "5h 40m"], total: ["7h 49m", "7h 57m"] }
  expect tab.texts(css("{card(1)} small")) == ["+1h 26m", "+36m", "−1h 26m", "−29m"]

  tab.click(css("{card(1)} button"))
  expect in_view(tab) == "Work nights"
  expect week_figures(tab) == Figures { longest: ["5h 33m", "5h 40m"], total: ["7h 49m", "7h 57m"] }
  tab.click(each("Undo", "Undo that"))
  expect saved_household(tab) == before and in_view(tab) == "Nights off"
}

test "the cards follow the turns and the chosen measure, and taking one keeps the turns" {
  tab = open_with(split_week())
  tab.type("Turn: Wednesday", "Bo’s night")
  expect plans_offered(tab).is_empty() and tab.has_text(css("#fairer-week"), "No duty hours")

  tab.click(css("button", text: "Total sleep"))
  shown = offered_figures(tab, card(1))
  expect plans_offered(tab) == ["Work nights"] and shown.total == ["8h 03m", "7h 46m"]
  tab.click(css("{card(1)} button"))
  expect week_figures(tab) == shown and tab.value("Turn: Wednesday") == "second"
}

test "nights off that had no plan keep their hours when the work nights' card is taken" {
  tab = open_tab("/")
  open_file(tab, saved_before_evenings(three_feeds()))
  expect week_figures(tab) == Figures { longest: ["2h 10m", "9h"], total: ["6h 30m", "9h"] }
  expect plans_offered(tab) == ["Work nights", "Nights off"]
  expect offered_figures(tab, card(1)).longest == ["5h 37m", "5h 40m"]
  expect offered_figures(tab, card(2)).longest == ["4h 07m", "7h 06m"]

  shown = offered_figures(tab, card(1))
  tab.click(css("{card(1)} button"))
  expect week_figures(tab) == shown
  tab.click(role(:tab, "Nights off"))
  expect tab.texts(css("#duty .block")) == ["Ana"]
}

test "there are no cards without a finished night" {
  tab = open_with(
    split_week() + [each(Change.forget_night(february(27)), Change.mark_unfinished(february(27)))]
  )
  expect tab.count(css("#fairer-week, .week-card")) == 0
}

test "each card gives the model's week, by changing only its own plan's duty hours" {
  set_time_limit(120s)
  seed = each(700..712)
  var household = household_of_week(lifelike_week(seed, 5))
  if seed % 3 == 0 { household.other_plan = none }
  if seed % 2 == 0 { household.routine = :nights_off }
  fortnight = Fortnight { last_night: february(28), tonight: none }
  before = household.week(fortnight)

  tab = open_household(household)
  for i, name in plans_offered(tab) {
    routine = if name == "Work nights" { Routine.work_nights } else { :nights_off }
    (shown, shifts) = (offered_figures(tab, card(i + 1)), tab.texts(css("{card(i + 1)} .block")))
    tab.click(css("{card(i + 1)} button"))
    expect in_view(tab) == name and tab.texts(css("#duty .block")) == shifts
    expect week_figures(tab) == shown and tab.count(css("#duty .clash")) == 0

    var after = saved_household(tab).week(fortnight)
    expect shown == model_figures(after, after.evenings)
    expect minutes_alone_a_week(after) <= minutes_alone_a_week(before)
    after.plan(routine).duty = before.plan(routine).duty
    expect after == before
    tab.click("Undo")
  }
}
