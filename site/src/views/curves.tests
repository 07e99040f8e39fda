import test_tabs { BrowserTab, css }
import ../rules/samples { at, hours }
import ../steps { Figures, drawn, offered_figures, open_with, two_nights }

with test_tabs

fn picked(tab: BrowserTab) -> Text { tab.texts(css("#curves h3"))[0] }

test "the chart opens on the fairest handover, and any other can be tried and used" {
  tab = open_with(two_nights())
  expect picked(tab) == "Bo until 2 am, then Ana"
  expect offered_figures(tab, "#curves")
    == Figures { longest: ["7h 30m", "5h 35m"], total: ["8h 35m", "8h 05m"] }

  tab.click("Ana first")
  tab.type("Handover time", "{at(300)}")
  expect picked(tab) == "Ana until 3 am, then Bo"
  expect offered_figures(tab, "#curves")
    == Figures { longest: ["5h 25m", "7h 30m"], total: ["7h 55m", "8h 40m"] }
  tab.click("Use this handover")
  expect drawn(tab, "#duty", ".first") == ["19:00-3:00"]
  expect tab.is_disabled("Use this handover")
}

test "the lines are drawn from each adult's own figures, over the right time" {
  tab = open_with(two_nights())
  expect tab.texts(css(".scale span")) == ["2h", "4h", "6h", "8h", "10h"]

  // A handover at 2 am is halfway across. 7h 30m and 5h 35m are 150 and 265 minutes below the top.
  for (adult, below) in [("first", 150.0), ("second", 265.0)] {
    points = tab.attribute(css("polyline.{adult}"), "points") else ""
    expect points.contains(" 50,{below * 100.0 / 480.0} ")
  }
}

test "the dots sit at the picked handover's figures, by the chosen measure" {
  tab = open_with(two_nights())
  tab.click(css("button", text: "Total sleep"))
  tab.click("Ana first")
  tab.type("Handover time", "{at(300)}")
  expect tab.texts(css(".scale span")) == ["6h", "8h", "10h"]

  // 7h 55m and 8h 40m are 125 and 80 minutes below the top.
  chart = tab.bounding_box(css(".chart"))
  for (adult, below) in [("first", 125.0), ("second", 80.0)] {
    dot = tab.bounding_box(css(".dot.{adult}"))
    expect ((dot.y + dot.height / 2.0 - chart.y) / chart.height * 240.0).round() == below
    expect ((dot.x + dot.width / 2.0 - chart.x) / chart.width * 56.0).round() == F64(at(300))
  }
}

test "a press on the chart picks the time that's under it" {
  tab = open_with(two_nights())
  tab.focus("Handover time")
  width = tab.bounding_box(css(".chart")).width
  tab.point_at(css(".chart"), width * F64(at(2300)) / 56.0, 30.0)
  tab.pointer_down()
  tab.pointer_up()
  expect picked(tab) == "Bo until 11 pm, then Ana"
}

test "a handover that's tried by hand doesn't put anyone on duty while they're away either" {
  tab = open_with(two_nights() + [:paint(hours(300, 900), :place(:second, :away))])
  tab.click("Ana first")
  tab.type("Handover time", "{at(2300)}")
  expect picked(tab) == "Bo takes 11 pm to 3 am"
  tab.click("Use this handover")
  expect drawn(tab, "#duty", ".second") == ["23:00-3:00"]
}

test "the focus stays on the button that uses a handover" {
  tab = open_with(two_nights())
  tab.press_in("Handover time", "tab")
  tab.press("enter")
  expect drawn(tab, "#duty", ".second") == ["19:00-2:00"]
  expect tab.is_focused("Use this handover")
}
