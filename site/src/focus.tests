// Someone who has only a keyboard never loses their place by pressing a button.
import json
import test_tabs { BrowserTab, css, open_blank_tab, open_tab, wait }
import ./rules/household { Household }
import ./steps { february, household_after, load, open_file, open_household, two_nights }

with test_tabs

const height = 700

// Each has the presses that lead to it, and the part of the page whose buttons are then tried.
const scenes: List<(List<Text>, Text)> = [
  ([], ".masthead, .banner, .keeping"),
  ([], ".nights header, .night:not(.unrecorded)"),
  ([], ".plan"),
  ([], ".findings, #curves, #night-table"),
  ([], "#week"),
  (["Use this handover"], ".masthead, .glance, #curves"),
  (["Use this handover", "Undo"], ".masthead"),
  (
    ["Edit: Night of Sat, Feb 27", "Unfinished", "Done", "That’s the whole night: Sun, Feb 28"],
    ".glance",
  ),
  (["Edit: Night of Sun, Feb 28"], "dialog"),
  (["Edit: Who is on duty"], "dialog"),
  (["Family"], "dialog"),
  (["Start with our own nights"], "dialog"),
  (["Start with our own nights", "Start painting"], "dialog.confirm"),
  (["Erase everything"], "dialog"),
]

// It's an example that has been painted on, so that it has the banner.
fn painted_example() -> Household {
  household = household_after(two_nights() + [:mark_unfinished(february(28))])
  Household { ..household, is_example: true }
}

fn press_each(tab: BrowserTab, labels: [Text]) {
  for label in labels { tab.press_in(label, "enter") }
}

// A target for each button in a part of the page, found by tabbing back from the page's end.
fn buttons_in(tab: BrowserTab, part: Str) -> List<Text> {
  buttons = ":is({part}) button:enabled:not([tabindex=\"-1\"])"
  wanted = tab.count(css(buttons))
  if tab.count(css("dialog")) == 0 { tab.focus("Erase everything") }

  var found = List<Text>()
  for _ in 0..80 {
    if tab.count(css("{buttons}:focus")) == 1 {
      found.push(match tab.attribute(css(":focus"), "aria-label") {
        some(label) => css("{buttons}[aria-label=\"{label}\"]")
        none => css("{buttons}:not([aria-label])", text: tab.name_of(css(":focus")))
      })
    }

    if found.size == wanted { return found }
    tab.press("shift+tab")
  }

  panic("Tab didn't reach every button")
}

// The page's outermost element is where the focus falls when there's nothing nearer.
fn is_focus_in_sight(tab: BrowserTab) -> Bool {
  if tab.count(css(".page :focus")) == 0 { return false }
  focus = tab.bounding_box(css(":focus"))
  covers = css(".toast, .glance:not(:focus-within)")
  is_covered = tab.count(css("dialog")) == 0
    and tab.is_visible(covers)
    and tab.bounding_boxes(covers).any(box => box.overlaps(focus))

  // A whole panel may not fit, so its first line is enough.
  0.0 <= focus.y and focus.y + min(focus.height, 48.0) <= F64(height) and not is_covered
}

test "after any button is pressed, the focus is somewhere that can be seen" {
  set_time_limit(240s)
  (presses, part) = scenes[each(0..scenes.size)]
  tab = open_household(painted_example(), window: (900, height))
  press_each(tab, presses)

  var lost = List<Text>()
  for button in buttons_in(tab, part) {
    load(tab, json.encode(painted_example()))
    press_each(tab, presses)
    tab.press_in(button, "enter")
    if not is_focus_in_sight(tab) { lost.push(button) }
  }

  expect lost == []
  tab.close()
}

test "it's in sight after a handover is used or taken back, in each shape of window" {
  set_time_limit(120s)
  tab = open_tab("/")
  tab.resize(each(360, 900, 1120, 1280), height)
  for offer in ["#curves footer", ".suggestion:first-of-type", ".week-card:last-of-type"] {
    tab.press_in(css("{offer} button"), "enter")
    expect is_focus_in_sight(tab)
    for key in ["f8", "enter"] { tab.press(key) }
    expect tab.is_disabled("Undo") and is_focus_in_sight(tab)
  }
}

test "it's in sight after the example is replaced" {
  set_time_limit(120s)
  tab = open_tab("/")
  tab.resize(900, height)
  press_each(tab, ["Start with our own nights", "Start painting"])
  expect is_focus_in_sight(tab)

  tab.focus("Open a copy")
  open_file(tab, json.encode(painted_example()))
  press_each(tab, ["Replace"])
  expect is_focus_in_sight(tab)
}

test "it's in sight after closing an editor whose row has moved or gone at 9 am" {
  set_time_limit(120s)

  // It's 8 am there.
  tab = open_household(painted_example(), window: (900, height), time_zone: "Atlantic/Azores")
  press_each(tab, [each("Edit: Night of Sun, Feb 28", "Edit: Night of Sun, Feb 14")])
  wait(61m)
  press_each(tab, ["Done"])
  expect is_focus_in_sight(tab)
}

test "a button that has nothing to do does nothing, and offers no undo" {
  set_time_limit(120s)
  cases: List<(List<Text>, Text)> = [
    (["Use this handover", "Nights off"], "Use this handover"),
    (["Edit: Night of Mon, Feb 15"], "Erase this night"),
    (["Edit: Night of Mon, Feb 15"], "Unfinished"),
    (
      ["Edit: Night of Mon, Feb 15", "Slept through", "Nights off", "Edit: Night of Mon, Feb 15"],
      "Slept through",
    ),
  ]
  (presses, idle) = cases[each(0..cases.size)]
  tab = open_household(painted_example())
  press_each(tab, presses)
  before = tab.screen()
  press_each(tab, [idle])
  expect tab.is_disabled(idle) and tab.screen() == before
}
