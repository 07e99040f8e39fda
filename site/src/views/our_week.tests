import test_tabs { BrowserTab, css, open_tab, role }
import ../rules/model { minutes_alone_a_week }
import ../rules/samples { hours, lifelike_week }
import ../steps {
  Figures, copy_to_phone, evening_figures, evening_hours, february, figures, household_of_week,
  model_figures, open_household, open_with, split_week, week_figures,
}
import ../words

with test_tabs

const as_planned = Figures { longest: ["4h 07m", "7h 06m"], total: ["7h 13m", "8h 26m"] }

fn warnings(tab: BrowserTab) -> List<Text> { tab.texts(css("#week .shortfall b")) }

// The one under the verdict, and then the section's own.
fn headlines(tab: BrowserTab) -> List<Text> {
  tab.texts(css("#verdict .weekly b, #week .headline"))
}

test "the week averages its evenings, with either plan in view" {
  tab = open_with(split_week())
  for routine in ["Work nights", "Nights off"] {
    tab.click(role(:tab, routine))
    expect week_figures(tab) == as_planned and warnings(tab).is_empty()
    expect evening_hours(tab, 1) == "Ana all night"
    expect evening_figures(tab, 1) == Figures { longest: ["2h 10m", "9h"], total: ["6h 30m", "9h"] }
    expect evening_hours(tab, 5) == "Bo all night"
    expect evening_figures(tab, 5) == Figures { longest: ["9h", "2h 20m"], total: ["9h", "7h"] }
    expect headlines(tab) == List.filled(2, "Ana gets 2h 59m less unbroken sleep than Bo")
  }

  tab.click(css("button", text: "Total sleep"))
  expect headlines(tab) == List.filled(2, "Ana gets 1h 13m less sleep than Bo")
  expect tab.is_visible("An average night, from all seven evenings over 1 compared night.")
}

test "a turn changes the week, and nothing that's about the plan in view" {
  tab = open_with(split_week())
  about_the_plan =
    css("#verdict :is(h2, .bars), .nights, .plan, .gains:is(#advice *, #curves *), #night-table")
  before = tab.texts(about_the_plan)
  tab.type("Turn: Wednesday", "Bo’s night")
  expect week_figures(tab) == Figures { longest: ["5h 06m", "6h 09m"], total: ["7h 34m", "8h 09m"] }
  expect tab.texts(about_the_plan) == before
}

test "on Bo's night, Ana still gives her own feeds, and stands in once he has left" {
  tab = open_with(
    split_week() + [
      :set_turn(2, :second),
      :paint(hours(430, 900), :place(:second, :away)),
      :paint(hours(200, 300), :only_feeder(:first)),
    ]
  )
  expect evening_hours(tab, 3) == "Bo until 4:30 am, then Ana"
  expect evening_figures(tab, 3)
    == Figures { longest: ["4h", "4h 50m"], total: ["7h 20m", "5h 50m"] }
  expect week_figures(tab) == Figures { longest: ["4h 23m", "5h 04m"], total: ["7h 20m", "6h 33m"] }
    and warnings(tab).is_empty()
}

test "a week's uncovered time is warned of, and a turn fills its own evening's hole" {
  tab = open_with(split_week() + [:switch_to(:nights_off), :paint(hours(400, 900), :duty(none))])
  expect tab.texts(css("#week .shortfall")) == [
    "1h of waking is uncovered in an average week. It costs nobody any sleep in these figures, so they may look too good.",
  ]
  expect week_figures(tab) == Figures { longest: ["4h 07m", "7h 40m"], total: ["7h 13m", "8h 37m"] }
  tab.type("Turn: Friday", "Bo’s night")
  expect warnings(tab) == ["30m of waking is uncovered"]
}

test "the week only says that nobody is on duty if that's so on every evening" {
  tab = open_with([:paint(hours(100, 130), :baby(february(27), :feeding))])
  expect headlines(tab) == List.filled(2, "Nobody is on duty yet")
  tab.type("Turn: Sunday", "Bo’s night")
  expect headlines(tab) == List.filled(2, "Bo gets 31m less unbroken sleep than Ana")
  expect tab.texts(css("#verdict h2")) == ["Nobody is on duty yet"]
}

test "a night joins the week once it's finished, and with none there are only the duty hours" {
  tab = open_with(
    split_week() + [
      :paint(hours(2300, 2330), :baby(february(28), :feeding)),
      :paint(hours(300, 330), :baby(february(28), :feeding)),
      :mark_unfinished(february(28)),
    ]
  )
  expect week_figures(tab) == as_planned
  tab.click("That’s the whole night: Sun, Feb 28")
  expect week_figures(tab) == Figures { longest: ["4h 29m", "7h 14m"], total: ["7h 31m", "8h 31m"] }

  for night in ["Sat, Feb 27", "Sun, Feb 28"] {
    tab.click("Edit: Night of {night}")
    tab.click("Erase this night")
  }

  expect [1, 5].map(day => evening_hours(tab, day)) == ["Ana all night", "Bo all night"]
  expect [1, 5].all(day => evening_figures(tab, day).is_empty())
  expect week_figures(tab).is_empty() and headlines(tab).is_empty()
}

test "the evenings and their figures are the same after a reload, and in a copy" {
  laptop = open_with(split_week())
  laptop.type("Kind: Sunday", "Night off")
  laptop.type("Turn: Saturday", "Ana’s night")
  expect week_figures(laptop) == as_planned
  laptop.reload()
  for tab in [laptop, copy_to_phone(laptop)] {
    expect week_figures(tab) == as_planned
    expect tab.value("Kind: Sunday") == "nights_off" and tab.value("Turn: Saturday") == "first"
  }
}

test "the example has a week, all of whose evenings follow its one plan" {
  tab = open_tab("/")
  expect week_figures(tab) == figures(tab) and not figures(tab).is_empty()

  // 45 minutes over 12 nights is 26.25 over seven.
  expect warnings(tab) == ["26m of waking is uncovered"]
}

test "the week and each of its evenings show the model's figures" {
  set_time_limit(120s)
  seed = each(500..512)
  sample = lifelike_week(seed, 14)
  tab = open_household(household_of_week(sample))
  if seed % 2 == 1 { tab.click(role(:tab, "Nights off")) }

  expect week_figures(tab) == model_figures(sample, sample.evenings)
  for day, it in sample.evenings {
    expect evening_figures(tab, day + 1) == model_figures(sample, [it])
  }

  alone = [minutes_alone_a_week(sample)].filter(minutes => minutes > 0)
  expect warnings(tab) == alone.map(minutes => "{words.length(minutes)} of waking is uncovered")
}
