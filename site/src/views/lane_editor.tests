import test_tabs { BrowserTab, css, role, wait }
import ../rules/samples { hours }
import ../steps { enter, night, open_with, saved_household, three_feeds, two_nights }

with test_tabs

fn entries(tab: BrowserTab) -> List<Text> { tab.texts(css(".entries span, .entries b")) }

test "a night is entered by its times, and says who takes each part" {
  tab = open_with([:paint(hours(1900, 130), :duty(:second))])
  tab.click("Edit: Night of Sun, Feb 28")
  enter(tab, "Feeding", "11:30 pm", "midnight")
  enter(tab, "Awake", "1 am", "2 am")
  expect entries(tab) == [
    "11:30 pm to midnight, feeding", "Bo",
    "1 am to 1:30 am, awake", "Bo",
    "1:30 am to 2 am, awake", "Uncovered",
  ]

  tab.click("Rub out 1 am to 1:30 am")
  expect entries(tab).size == 4
  tab.click("Done")
  expect tab.texts(css("{night(28)} .figure")) == ["Ana 9h", "Bo 6h 50m"]
}

test "moving the start takes the end along, as far as 9 am" {
  tab = open_with([])
  tab.click("Edit: Where Bo is")
  enter(tab, "Away", "7 pm", "9 pm")
  tab.type("From", "8 am")
  tab.click("Paint")
  expect entries(tab) == [
    "7 pm to 9 pm", "Away", "9 pm to 10 pm", "Up", "10 pm to 7 am", "In bed",
    "7 am to 8 am", "Up", "8 am to 9 am", "Away",
  ]
}

test "a night can be marked as slept through, or erased, and that can be undone" {
  tab = open_with(two_nights())
  tab.click("Edit: Night of Sun, Feb 28")
  tab.click(css("dialog button", text: "Slept through"))
  expect tab.texts(css("{night(28)} :is(.remark, .figure)")) == ["Slept through", "Ana 9h", "Bo 9h"]

  tab.click("Edit: Night of Sat, Feb 27")
  tab.click("Erase this night")
  expect tab.has_text(css("#verdict"), "from 1 recorded night.")
  tab.click("Undo that")
  expect tab.has_text(css("#verdict"), "from 2 recorded nights.")
}

test "tonight can't be marked as slept through, and Escape closes the editor" {
  tab = open_with([])
  wait(12h)
  tab.click("Edit: Night of Mon, Mar 1")
  expect tab.texts(css("dialog footer button")) == ["Erase this night", "Done"]
  tab.press("escape")
  expect tab.count(css("dialog")) == 0
}

test "undo and redo work in the editor, and leave it open" {
  tab = open_with(three_feeds())
  tab.click("Edit: Night of Sat, Feb 27")
  enter(tab, "Awake", "midnight", "12:30 am")
  tab.press("ctrl+z")
  expect tab.texts(css("dialog .entries span"))
    == ["11 pm to 11:30 pm, feeding", "2 am to 2:30 am, feeding", "5 am to 5:30 am, feeding"]

  tab.press("ctrl+shift+z")
  expect tab.texts(css("dialog .entries span"))[1] == "midnight to 12:30 am, awake"
}

test "each row's editor undoes and redoes, whichever of its controls has the focus" {
  set_time_limit(120s)
  title = each(
    "Night of Sat, Feb 27",
    "Night of Sun, Feb 28",
    "Who is on duty",
    "Where Bo is",
    "Who can give a feed",
  )
  tab = open_with(
    three_feeds() + [:paint(hours(0, 30), :duty(none)), :paint(hours(0, 30), :place(:second, :up))]
  )
  before = saved_household(tab)
  tab.click("Edit: {title}")
  tab.click("Paint")
  after = saved_household(tab)
  expect after != before

  for stop in 0..20 {
    tab.focus(css("#lane-title"))
    for _ in 0..stop { tab.press("tab") }
    for (keys, wanted) in [("ctrl+z", before), ("ctrl+shift+z", after)] {
      tab.press(keys)
      is_as_wanted = saved_household(tab) == wanted
      expect is_as_wanted and tab.is_visible(role(:dialog, title))
    }

    if tab.is_focused("Done") { return }
  }

  panic("Tab never reached the last control")
}
