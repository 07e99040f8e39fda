import test_tabs { BrowserTab, css }
import ../rules/samples { hours }
import ../steps { drag, drawn, night, open_with, two_nights }

with test_tabs

const swap_at_two = "Use this: Bo until 2 am, then Ana"

fn suggested(tab: BrowserTab) -> List<Text> { tab.texts(css(".suggestion h3")) }

test "a suggestion shows what each adult gains or loses, and taking it gives those figures" {
  tab = open_with(two_nights())
  expect suggested(tab)
    == ["Bo until 2 am, then Ana", "Ana until 1 am, then Bo", "Ana takes 12:30 am to 4 am"]

  // Ana's longest stretches would be 6h and 9h, and Bo's would be 6h 20m and 4h 50m.
  expect tab.texts(css(".suggestion:first-of-type b")) == ["7h 30m", "8h 35m", "5h 35m", "8h 05m"]
  expect tab.texts(css(".suggestion:first-of-type small"))
    == ["+3h 35m", "+1h 05m", "−3h 25m", "−55m"]

  expect tab.texts(css(".suggestion:first-of-type .block")) == ["Bo", "Ana"]

  tab.click(swap_at_two)
  expect tab.texts(css(".nights .strip .block")) == ["Bo", "Ana"]
  expect tab.texts(css(".bars b")) == ["7h 30m", "5h 35m", "8h 35m", "8h 05m"]
  expect drawn(tab, "#duty", ".second") == ["19:00-2:00"]
  tab.click("Undo that")
  expect drawn(tab, "#duty", ".first") == ["19:00-9:00"]
}

test "the offer to undo a suggestion goes with the next change" {
  tab = open_with(two_nights())
  tab.click(swap_at_two)
  expect tab.is_visible("Undo that")
  drag(tab, night(15), 100, 100)
  expect not tab.is_visible("Undo that")
}

test "once the best is taken, nothing more is suggested" {
  tab = open_with(two_nights())
  tab.click("Use this: Ana takes 12:30 am to 4 am")
  expect suggested(tab).is_empty() and tab.has_text(css("#advice"), "No handover that was tried")
}

test "the verdict and the suggestions follow the chosen measure" {
  tab = open_with(two_nights())
  tab.click(css("button", text: "Total sleep"))
  expect tab.is_visible("Ana gets 1h 30m less sleep than Bo")

  // Splitting the long waking there costs Ana 85 minutes over both nights, and Bo 95.
  expect suggested(tab)[0] == "Ana until 1:15 am, then Bo"
}

test "no suggestion puts Bo on duty while he's away" {
  tab = open_with(two_nights() + [:paint(hours(1900, 100), :place(:second, :away))])
  expect not suggested(tab).is_empty()
  for title in suggested(tab) {
    tab.click("Use this: {title}")
    expect drawn(tab, "#duty", ".first")[0].starts_with("19:00-")
    expect tab.count(css(".clash, .uncovered")) == 0
    tab.click("Undo")
  }
}

test "a plan with nobody on duty is offered a way to cover the wakings" {
  tab = open_with(two_nights() + [:paint(hours(1900, 900), :duty(none))])
  expect tab.has_text(css("#advice"), "Your plan leaves wakings to nobody")
  tab.click(css(".suggestion button"))
  expect tab.count(css(".uncovered, .shortfall")) == 0
}
