import json
import test_tabs { css, open_blank_tab, open_tab }
import ../rules/household { Change, Household }
import ../rules/samples { hours }
import ../steps {
  Figures, click_each, copy_to_phone, february, figures, handover_at_one, household_after, load,
  night, open_file, open_with, saved_household, two_nights,
}

with test_tabs

test "a copy that's saved on one device opens on another" {
  laptop = open_with(two_nights())
  phone = copy_to_phone(laptop)
  expect laptop.downloads()[0].name == "night-shift-2027-02-28.json"
  expect figures(phone) == Figures { longest: ["3h 55m", "9h"], total: ["7h 30m", "9h"] }
}

test "a night that's too old to be shown isn't compared, but outlasts an edit and is in a copy" {
  with_old_night: List<Change> =
    handover_at_one() + [:paint(hours(2300, 2330), :baby(february(14), :feeding))]
  tab = open_with(with_old_night)
  expect (tab.count(css(night(14))), tab.count(css(night(15)))) == (0, 1)
  expect figures(tab).longest == ["7h 10m", "4h"]

  tab.click("Edit: Night of Fri, Feb 26")
  tab.click("Slept through")
  expect figures(tab).longest == ["8h 05m", "6h 30m"]
  tab.click("Save a copy")
  expect json.try_decode<Household>(tab.downloads()[0].body.utf8_lossy())
    == household_after(with_old_night + [:mark_slept_through(february(26))])
}

test "a family's own nights are only replaced if they agree" {
  tab = open_with(two_nights())
  empty = json.encode(household_after([]))
  open_file(tab, empty)
  tab.click("Cancel")
  expect tab.count(css(".waking")) == 3
  open_file(tab, empty)
  tab.click("Replace")
  expect tab.count(css(".waking")) == 0
}

test "what a family has made of the example is only replaced by a copy if they agree" {
  tab = open_tab("/")
  click_each(tab, ["Edit: Night of Thu, Feb 18", "Paint", "Done"])
  painted = saved_household(tab)
  open_file(tab, json.encode(household_after([])))
  expect saved_household(tab) == painted
  tab.click("Replace")
  expect saved_household(tab) == household_after([])
}

test "a file that isn't a whole copy changes nothing" {
  whole = json.encode(household_after(two_nights()))
  for damaged in [
    "hello",
    whole.replace(`"feeding",`, ""),
    whole.replace(`"first":20`, `"first":-5`),
  ] {
    tab = open_with(two_nights())
    open_file(tab, damaged)
    expect tab.is_visible("That file isn’t a copy from this page, so nothing has changed.")
    expect tab.count(css(".waking")) == 3
  }
}

test "erasing asks first, and leaves nothing of the family behind" {
  tab = open_with(two_nights())
  tab.click("Erase everything")
  tab.click("Erase")
  expect tab.is_visible("Juno’s nights")
  expect tab.stored_keys(:local).all(key => not (tab.stored(:local, key) else "").contains("Kit"))
}

test "the page says so if what was saved can't be read" {
  tab = open_blank_tab()
  load(tab, "[")
  expect tab.has_text(css(".alert"), "couldn’t be read") and tab.is_visible("Juno’s nights")
}

test "erasing removes the text that was kept when the family's nights couldn't be read" {
  tab = open_blank_tab()
  load(tab, json.encode(household_after(two_nights())) + "?")
  click_each(tab, ["Start with our own nights", "Start painting", "Erase everything", "Erase"])

  expect tab.stored(:local, "household.unread") is none
}

// What a browser may hold of a family.
type Held = own | unreadable | from_a_later_version | on_the_example | left_over

test "erasing leaves nothing of the family, whatever was saved, and even in a full browser" {
  set_time_limit(120s)
  (held, is_full) = (Held.all[each(0..Held.all.size)], each(false, true))
  whole = json.encode(household_after(two_nights()))
  tab = open_blank_tab()
  (key, text) = match held {
    :own => ("household", whole)
    :unreadable => ("household", whole + "?")
    :from_a_later_version => ("household", whole.replace(`"routine"`, `"naps":[],"routine"`))
    :on_the_example => ("household", whole.replace(`"is_example":false`, `"is_example":true`))
    :left_over => ("household.unread", whole)
  }

  tab.store(:local, key, text)
  tab.store(:local, "another page", "Kit")
  tab.visit("/")
  tab.set_storage_full(is_full)
  tab.click("Erase everything")
  tab.click("Erase")
  expect tab.is_visible("Juno’s nights")
  expect tab.stored_keys(:local).filter(it => (tab.stored(:local, it) else "").contains("Kit"))
    == ["another page"]
}
