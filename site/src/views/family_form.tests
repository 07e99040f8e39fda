import test_tabs { css, open_tab, wait }
import ../steps { Figures, drag, figures, night, open_with, saved_household, two_nights }

with test_tabs

test "a family starts with none of the example's nights" {
  tab = open_tab("/")
  tab.click("Start with our own nights")
  tab.type("Baby’s name", " Kit ")
  tab.type("Parent 1’s name", "Ana")
  tab.click("Start painting")
  tab.reload()
  expect tab.is_visible("Kit’s nights") and not tab.is_visible(css(".banner"))
  expect tab.texts(css(".plan .name")) == ["On duty", "Ana", "Parent 2", "Feeds"]
  expect tab.count(css(".night.unrecorded")) == 14
}

test "a family that has made the example their own is asked before it starts afresh" {
  tab = open_tab("/")
  tab.click("Family")
  tab.type("Baby’s name", "Kit")
  tab.click("Save")
  tab.click("Start with our own nights")
  tab.type("Baby’s name", "Lou")
  tab.click("Start painting")
  expect saved_household(tab).family.baby == "Kit"

  // Saying no loses neither the nights nor what's been typed in the form.
  tab.press("escape")
  expect saved_household(tab).nights.size == 12 and tab.value("Baby’s name") == "Lou"
  tab.click("Start painting")
  tab.click("Replace")
  expect tab.is_visible("Lou’s nights") and tab.count(css(".night.unrecorded")) == 14
}

test "a longer time to fall asleep again costs only that adult's sleep" {
  tab = open_with(two_nights())
  tab.click("Asleep again in 20m")
  tab.type(css("fieldset.first select"), "60 minutes")
  tab.click("Save")
  expect figures(tab) == Figures { longest: ["3h 15m", "9h"], total: ["6h 30m", "9h"] }
}

test "two adults can't share a name, and a form that's canceled is forgotten" {
  tab = open_with([])
  tab.click("Family")
  tab.type("Parent 2’s name", "ANA ")
  expect tab.is_visible("Give the two of you different names.") and tab.is_disabled("Save")
  tab.click("Cancel")
  tab.click("Family")
  expect tab.value("Parent 2’s name") == "Bo"
}

test "starting in a second tab doesn't erase what the first has painted" {
  (one, other) = (open_tab("/"), open_tab("/"))
  other.click("Start with our own nights")
  one.click("Start with our own nights")
  one.click("Start painting")
  drag(one, night(28), 100, 100)
  wait(1s)
  other.click("Start painting")
  expect other.is_visible("Start from a blank page?")
  expect other.count(css(".waking")) == 1
}
