import json
import test_tabs { css, open_blank_tab, open_tab, role, wait }
import ./rules/samples { hours }
import ./steps {
  click_each, drag, drawn, february, household_after, night, open_with, save_unheard,
  saved_household, two_nights,
}

with test_tabs

test "a stroke is one step to undo and redo, and one that changes nothing is none" {
  tab = open_with([])
  expect tab.is_disabled("Undo")
  drag(tab, night(28), 100, 145)
  drag(tab, night(28), 115, 130)
  tab.click("Undo")
  expect tab.count(css(".night.unrecorded")) == 14 and tab.is_disabled("Undo")
  tab.press("ctrl+shift+z")
  expect drawn(tab, night(28), ".awake") == ["1:00-2:00"]
  tab.press("ctrl+z")
  expect tab.count(css(".waking")) == 0
}

test "two tabs paint the same household, and neither can undo the other's work" {
  one = open_with([])
  other = open_tab("/")
  drag(one, night(28), 100, 100)
  drag(other, night(27), 200, 200)
  wait(1s)
  expect (one.count(css(".waking")), other.count(css(".waking"))) == (2, 2)
  expect one.is_disabled("Undo")
}

test "undo and redo bring back the whole household, after each kind of change" {
  tab = open_with(two_nights())
  edits: List<List<Text>> = [
    ["Use this: Bo until 2 am, then Ana"],
    ["Nights off"],
    ["Edit: Who can give a feed", "Paint", "Done"],
    ["Edit: Night of Fri, Feb 26", "Slept through"],
    ["Edit: Night of Sun, Feb 28", "Unfinished", "Done"],
    ["Edit: Night of Sun, Feb 28", "That’s the whole night", "Done"],
    ["Edit: Night of Sat, Feb 27", "Erase this night"],
    ["Erase everything", "Erase"],
  ]

  var before = List<Household>()
  for presses in edits {
    before.push(saved_household(tab))
    click_each(tab, presses)
  }

  last = saved_household(tab)
  for earlier in reverse before {
    tab.click("Undo")
    expect saved_household(tab) == earlier
  }

  for later in before[1..] + [last] {
    tab.click("Redo")
    expect saved_household(tab) == later
  }
}

test "a suggestion isn't forced on someone whom another tab has just marked as away" {
  tab = open_with(two_nights())
  tab.click("Nights off")
  out = household_after(
    two_nights() + [:switch_to(:nights_off), :paint(hours(1900, 100), :place(:second, :away))]
  )
  save_unheard(tab, out)
  tab.click("Use this: Bo until 2 am, then Ana")
  expect drawn(tab, "#place-second", ".away") == ["19:00-1:00"]
  expect drawn(tab, "#duty", ".second") == ["1:00-2:00"]

  // Undo takes back the suggestion, and can't go on to erase what the other tab did.
  tab.click("Undo")
  expect saved_household(tab) == out and tab.is_disabled("Undo")
}

test "the page says so if a stroke couldn't be saved" {
  tab = open_with([])
  tab.set_storage_full(true)
  drag(tab, night(28), 100, 100)
  expect tab.has_text(role(:alert), "save")

  // Reading the storage again, as these do, doesn't drop what's only on the screen.
  drag(tab, night(27), 100, 100)
  for (label, wakings) in [("Undo", 1), ("Redo", 2)] {
    tab.click(label)
    expect tab.count(css(".waking")) == wakings
  }
}

test "a tab that missed another's painting doesn't undo it" {
  tab = open_with([])
  click_each(tab, ["Edit: Night of Mon, Feb 15", "Paint", "Done"])
  theirs = household_after(two_nights())
  save_unheard(tab, theirs)
  tab.click("Undo")
  expect saved_household(tab) == theirs and tab.count(css(".waking")) == 3
}

// Each way in which a person can save. A file's name stands for opening that copy.
const ways_to_save: List<List<Text>> = [
  ["Undo"],
  ["Redo"],
  ["Nights off", "Undo"],
  ["Edit: Night of Tue, Feb 16", "Slept through", "Undo that"],
  ["Edit: Who is on duty", "Paint"],
  ["Use this handover"],
  ["Family", "Save"],
  ["Start with our own nights", "Start painting"],
  ["copy.json"],
  ["Erase everything"],
]

test "another tab's nights are only replaced after a question, and Undo then brings them back" {
  set_time_limit(120s)
  labels = ways_to_save[each(0..ways_to_save.size)]
  tab = open_tab("/")
  tab.add_file("copy.json", "application/json", json.encode(household_after([])))

  // The example is left as it was, with a step to undo and a step to redo.
  for label in ["Baby", "Juno", "Baby"] {
    tab.click("Family")
    tab.type("Baby’s name", label)
    tab.click("Save")
  }

  tab.click("Undo")

  // The other tab saves before any one of the presses, and this one never hears of it.
  theirs = household_after(two_nights())
  moment = each(0..labels.size)
  for i, label in labels {
    if i == moment { save_unheard(tab, theirs) }

    if label == "copy.json" { tab.type(css("input[type=file]"), label) } else { tab.click(label) }
  }

  expect theirs.nights.all((date, night) => saved_household(tab).nights.get(date) == night)

  // It goes on saving while the question is up.
  if ["Replace", "Erase"].first_where(it => tab.count(role(:button, it)) == 1) is some(yes) {
    latest = household_after(two_nights() + [:mark_slept_through(february(20))])
    save_unheard(tab, latest)
    tab.click(yes)
    expect saved_household(tab) != latest
    tab.click("Undo")
    expect saved_household(tab) == latest
  }
}
