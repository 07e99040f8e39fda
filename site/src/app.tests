import test_tabs { BrowserTab, css, open_tab }
import ./rules/household { Family }
import ./rules/plan { Pair }
import ./steps { Figures, click_each, drag, enter, figures, night, open_with, two_nights }

with test_tabs

test "a first visit shows the example family's two weeks" {
  tab = open_tab("/")
  expect tab.is_visible("Juno’s nights")
  expect (tab.count(css(".night")), tab.count(css(".night.unrecorded"))) == (14, 2)
}

test "the example's plan is drawn beneath its nights" {
  tab = open_tab("/")
  expect tab.texts(css("#duty .block")) == ["Sam", "Maya"]
  expect tab.texts(css("#place-second .block")) == ["Away", "Up", "In bed", "Up", "Away"]
  expect tab.texts(css("#feeds .block")) == ["Either", "Only Maya"]
  expect tab.count(css("#duty .clash")) == 1
  expect tab.is_visible("Sam is away from 7 pm to 8 pm, but is on duty.")
}

test "the page fits a phone, even with the longest names" {
  names = Pair<Text> { first: "W".repeat(20), second: "M".repeat(20) }
  family = Family { baby: "B".repeat(20), names, settling: Pair { first: 120, second: 0 } }
  tab = open_with(two_nights() + [:set_family(family)])
  tab.resize(360, 740)
  expect not tab.overflows_horizontally(css("html"))

  drag(tab, night(15), 100, 100)
  tab.click("Undo the last change")
  expect tab.count(css("{night(15)} .waking")) == 0
}

test "random use never breaks the page" {
  set_time_limit(120s)
  open_tab("/").run_random_steps(80)
}

test "the figures that follow the painter don't cover the control that Tab has reached" {
  set_time_limit(120s)
  (width, height) = each((900, 600), (1024, 768), (740, 360), (360, 740))
  tab = open_with(two_nights())
  tab.resize(width, height)
  expect covered_stops(tab) == []
  tab.close()
}

// Tabs through the nights and the plan, and names each control that's under the floating figures.
fn covered_stops(tab: BrowserTab) -> List<Text> {
  var covered = List<Text>()
  tab.focus("Family")
  for _ in 0..60 {
    tab.press("tab")
    if tab.count(css(".glance :focus")) == 1 { return covered }
    if tab.bounding_box(css(":focus")).overlaps(tab.bounding_box(css(".glance"))) {
      covered.push(tab.name_of(css(":focus")))
    }
  }

  panic("Tab never reached the figures")
}

test "README.md's worked example gives the figures that it says" {
  set_time_limit(120s)
  tab = open_tab("/")
  tab.click("Start with our own nights")
  tab.type("Baby’s name", "Kit")
  tab.type("Parent 1’s name", "Ana")
  tab.type("Parent 2’s name", "Bo")
  tab.type(css("fieldset.first select"), "20 minutes")
  tab.type(css("fieldset.second select"), "10 minutes")
  tab.click("Start painting")

  tab.click("Edit: Night of Sun, Feb 28")
  enter(tab, "Feeding", "11 pm", "11:30 pm")
  enter(tab, "Feeding", "2 am", "2:30 am")
  enter(tab, "Feeding", "5 am", "5:30 am")
  click_each(tab, ["Done", "Edit: Who is on duty"])
  enter(tab, "Ana", "7 pm", "9 am")
  tab.click("Done")
  expect tab.texts(css("#verdict h2")) == ["Ana gets 6h 50m less unbroken sleep than Bo"]
  expect figures(tab) == Figures { longest: ["2h 10m", "9h"], total: ["6h 30m", "9h"] }

  expect tab.texts(css(".suggestion h3"))[0] == "Bo until 2:30 am, then Ana"
  tab.click("Use this: Bo until 2:30 am, then Ana")
  expect tab.texts(css("#verdict h2")) == ["Bo gets 2h 40m less unbroken sleep than Ana"]
  expect figures(tab) == Figures { longest: ["7h", "4h 20m"], total: ["8h 10m", "7h 40m"] }
  expect tab.has_text(css("#advice"), "No handover that was tried is fairer")
}
