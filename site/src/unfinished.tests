// A night that's only partly painted is shown, but isn't counted.
import json
import test_tabs { BrowserTab, css, open_blank_tab, open_tab, wait }
import ./rules/household { Change }
import ./rules/samples { hours, lifelike }
import ./steps {
  Figures, click_each, copy_to_phone, drag, drawn, enter, february, figures, household_after,
  household_of, load, night, open_as_save_and_as_copy, open_file, open_household, open_with,
  save_unheard, saved_household, three_feeds,
}

with test_tabs

const saturday_alone = Figures { longest: ["2h 10m", "9h"], total: ["6h 30m", "9h"] }

fn basis(tab: BrowserTab) -> Text { tab.texts(css("#verdict .basis"))[0] }

fn sunday_feed() -> Change { :paint(hours(2300, 2330), :baby(february(28), :feeding)) }

const finish_sunday = "That’s the whole night: Sun, Feb 28"

// It's 11:40 pm on Sunday, and the 11 pm feed has just been painted on "Tonight".
fn after_sundays_first_feed() -> BrowserTab {
  // It's 11 pm there.
  tab = open_household(household_after(three_feeds()), time_zone: "Pacific/Honolulu")
  wait(40m)
  tab.click("Feeding")
  drag(tab, night(28), 2300, 2315)
  expect tab.texts(css("{night(28)} :is(.name, .remark)")) == ["Tonight", "Unfinished"]
  tab
}

test "a night that's begun as it happens doesn't count in the morning" {
  set_time_limit(120s)
  tab = after_sundays_first_feed()
  expect basis(tab)
    == "An average night, from 1 recorded night. The 13 unrecorded ones are left out."
  wait(9h + 20m)
  if each(false, true) { tab.reload() }
  expect tab.texts(css("{night(28)} :is(.name, .remark)")) == ["Sun 28", "Unfinished"]
  expect tab.count(css("{night(28)} :is(.sleep, .figure)")) == 0
  expect figures(tab) == saturday_alone
  expect basis(tab)
    == "An average night, from 1 finished night. 1 night is unfinished, and won’t count until you say so. The 12 unrecorded ones are left out."
}

test "more painting doesn't finish it, but one press does, and that can be undone" {
  set_time_limit(120s)
  tab = after_sundays_first_feed()
  wait(9h + 20m)
  drag(tab, night(28), 300, 315)
  expect figures(tab) == saturday_alone
  tab.click(finish_sunday)
  expect figures(tab) == Figures { longest: ["2h 40m", "9h"], total: ["6h 55m", "9h"] }
  tab.click("Undo")
  expect figures(tab) == saturday_alone
  expect drawn(tab, night(28), ".feeding") == ["23:00-23:30", "3:00-3:30"]
}

test "a night that's finished early counts from 9 am" {
  set_time_limit(120s)
  tab = after_sundays_first_feed()
  wait(7h + 50m)
  drag(tab, night(28), 300, 315)
  tab.click(finish_sunday)
  wait(89m)
  expect figures(tab) == saturday_alone and tab.is_visible("Counts from 9 am")
  wait(1m)
  expect figures(tab) == Figures { longest: ["2h 40m", "9h"], total: ["6h 55m", "9h"] }
}

test "a past night that's painted from blank counts at once, by day or while tonight is under way" {
  set_time_limit(120s)
  tab = open_with(three_feeds())
  wait(each(1h, 12h))
  tab.click("Edit: Night of Sun, Feb 28")
  enter(tab, "Feeding", "11 pm", "11:30 pm")
  tab.click("Done")
  expect figures(tab) == Figures { longest: ["4h 40m", "9h"], total: ["7h 20m", "9h"] }
}

test "the row's button fits any window and hides no waking, and a double click paints nothing" {
  set_time_limit(120s)
  whole: List<Change> = three_feeds() + [:paint(hours(1900, 900), :baby(february(27), :awake))]
  tab = open_with(whole + [:mark_unfinished(february(27))])
  tab.resize(each(360, 740, 1280), 800)
  (button, remark) = (css("{night(27)} .aside button"), css("{night(27)} .remark"))
  expect not tab.overflows_horizontally(css("html")) and not tab.overflows_horizontally(button)
  for piece in tab.bounding_boxes(css(".waking, .care")) {
    expect not piece.overlaps(tab.bounding_box(button))
      and not piece.overlaps(tab.bounding_box(remark))
  }

  tab.double_click(button)
  expect saved_household(tab) == household_after(whole)
}

test "a night that's marked unfinished is shown but not compared, here or in a copy, until it's erased" {
  set_time_limit(120s)
  laptop = open_with(three_feeds())
  wait(1h)
  click_each(laptop, ["Edit: Night of Sat, Feb 27", "Unfinished", "Done"])
  for tab in [laptop, copy_to_phone(laptop)] {
    expect tab.is_visible("No nights to compare yet")
    expect basis(tab)
      == "1 night is unfinished, and won’t count until you say so. The 13 unrecorded ones are left out."
    expect tab.count(css(".bars, #advice, #curves, #night-table, .sleep, .figure")) == 0
    expect tab.texts(css("{night(27)} .remark")) == ["Unfinished"]
    expect drawn(tab, night(27), ".care.first") == ["23:00-23:30", "2:00-2:30", "5:00-5:30"]
  }

  click_each(laptop, [
    "Edit: Night of Sat, Feb 27",
    "Erase this night",
    "Edit: Night of Sat, Feb 27",
  ])

  enter(laptop, "Feeding", "11 pm", "11:30 pm")
  enter(laptop, "Feeding", "2 am", "2:30 am")
  enter(laptop, "Feeding", "5 am", "5:30 am")
  laptop.click("Done")
  expect figures(laptop) == saturday_alone
}

test "the editor shows the mark of a night that has a waking, and a double click sets it once" {
  set_time_limit(120s)
  tab = open_with(three_feeds())
  tab.click("Edit: Night of Sun, Feb 28")
  expect tab.is_disabled("Unfinished") and tab.count(css(".mark [aria-pressed=true]")) == 0
  enter(tab, "Feeding", "11 pm", "11:30 pm")
  expect tab.texts(css(".mark [aria-pressed=true]")) == ["That’s the whole night"]
  for label in ["Unfinished", "That’s the whole night"] {
    tab.double_click(css(".mark button", text: label))
    expect tab.texts(css(".mark [aria-pressed=true]")) == [label]
  }
}

test "a double click on Paint doesn't finish tonight" {
  set_time_limit(120s)
  tab = open_with([])
  tab.resize(each(360, 1280), 800)
  wait(12h)
  tab.click("Edit: Night of Mon, Mar 1")
  tab.double_click("Paint")
  expect tab.texts(css(".mark [aria-pressed=true]")) == ["Unfinished"]
}

test "saying that the baby slept through finishes a night" {
  tab = open_with(three_feeds() + [:mark_unfinished(february(27))])
  tab.click("Edit: Night of Sat, Feb 27")
  tab.click("Slept through")
  expect figures(tab) == Figures { longest: ["9h", "9h"], total: ["9h", "9h"] }
}

test "a tab that missed another's mark keeps it as it paints, and keeps their feed as it marks" {
  tab = open_with(three_feeds())
  tab.click("Edit: Night of Sat, Feb 27")
  marked: List<Change> = three_feeds() + [:mark_unfinished(february(27))]
  save_unheard(tab, household_after(marked))
  tab.click("Paint")
  expect saved_household(tab).is_unfinished(february(27))

  fed: Change = :paint(hours(700, 730), :baby(february(27), :feeding))
  save_unheard(tab, household_after(marked + [fed]))
  tab.click("That’s the whole night")
  expect saved_household(tab) == household_after(three_feeds() + [fed])
}

test "a hand-edited night that's unfinished with no waking isn't counted as peaceful" {
  peaceful = json.encode(household_after([:mark_slept_through(february(27))]))
  tab = open_tab("/")
  open_file(tab, peaceful.replace(`"is_unfinished":false`, `"is_unfinished":true`))
  expect figures(tab).is_empty() and tab.texts(css("{night(27)} .remark")) == ["Unfinished"]
  click_each(tab, ["Edit: Night of Sat, Feb 27", "Slept through"])
  expect figures(tab) == Figures { longest: ["9h", "9h"], total: ["9h", "9h"] }
}

test "nights that were saved or copied before there were marks open as finished" {
  household = household_after(three_feeds() + [sunday_feed()])
  unmarked = json.encode(household).replace(`,"is_unfinished":false`, "")
  expect not unmarked.contains("finished")

  for tab in open_as_save_and_as_copy(unmarked) {
    expect figures(tab) == Figures { longest: ["4h 40m", "9h"], total: ["7h 20m", "9h"] }
  }
}

// All that the page says of the comparison, apart from how many nights it leaves out.
fn findings(tab: BrowserTab) -> List<Text> {
  parts = "#verdict :is(h2, .bars, .shortfall), #advice, #curves, #night-table, .figure"
  lines = ["first", "second"].map(it => tab.attribute(css("polyline.{it}"), "points") else "")
  tab.texts(css(parts)) + lines + ["{tab.count(css(".sleep"))} sleep lines"]
}

test "unfinished nights leave every figure, table, chart and suggestion as unrecorded ones would" {
  set_time_limit(120s)
  seed = each(400..412)
  var marked = household_of(lifelike(seed, 14)), erased = copy marked, unfinished = 0
  for day in 15..=28 {
    if (day + seed) % 2 == 0 or not marked.has_waking(february(day)) { continue }
    marked.apply(:mark_unfinished(february(day)), none)
    erased.apply(:forget_night(february(day)), none)
    unfinished += 1
  }

  tab = open_household(marked)
  shown = findings(tab)
  expect basis(tab)
    .contains("from {erased.nights.size} finished nights. {unfinished} nights are unf")
  expect tab.count(css(".remark", text: "Unfinished")) == unfinished
  load(tab, json.encode(erased))
  expect findings(tab) == shown
}
