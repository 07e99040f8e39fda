// What the page tests share. Their clock starts at 9 am on Monday, March 1, 2027.
import json
import test_tabs { BrowserTab, css, open_blank_tab, open_tab }
import time { Date }
import ./rules/evidence { Evidence }
import ./rules/household { Change, Family, Household }
import ./rules/model { average_over }
import ./rules/plan { Pair }
import ./rules/samples { at, hours }
import ./rules/week { Evening, Week }
import ./words

pub fn february(day: time.Day) -> Date { Date { year: 2027, month: 2, day } }

// Ana and Bo are in bed from 10 pm to 7 am. She takes 20 minutes to settle, and he takes 10.
pub fn household_after(changes: [Change]) -> Household {
  names = Pair<Text> { first: "Ana", second: "Bo" }
  var made = Household(Family { baby: "Kit", names, settling: Pair { first: 20, second: 10 } })
  for change in changes { made.apply(change, none) }
  made
}

// The evidence's nights are those from February 15 on.
pub fn household_of(evidence: Evidence) -> Household {
  var made = household_after([])
  made.plan = evidence.plan
  made.family.settling = evidence.settling
  for i, night in evidence.nights {
    if night is some(recorded) { made.nights[february(15 + i)] = recorded }
  }

  made
}

pub fn household_of_week(week: Week) -> Household {
  made =
    household_of(Evidence { nights: week.nights, plan: week.work_plan, settling: week.settling })
  Household { ..made, other_plan: week.off_plan, evenings: week.evenings }
}

pub fn saved_before_evenings(changes: [Change]) -> Text {
  saved = json.encode(household_after(changes))
  (start, some(_)) = saved.cut_text(`"evenings":`) else panic("the evenings aren't saved")
  start + `"is_example":false}`
}

pub fn open_with(changes: [Change]) -> BrowserTab { open_household(household_after(changes)) }

pub fn open_household(
  household: Household,
  has_touch_screen: Bool = false,
  window: (Int, Int)? = none,
  time_zone: Str? = none,
) -> BrowserTab {
  tab = open_blank_tab()
  if has_touch_screen { tab.add_touch_screen() }
  if window is some((width, height)) { tab.resize(width, height) }
  if time_zone is some(zone) { tab.set_time_zone(zone) }
  load(tab, json.encode(household))
  tab
}

// Loads the page afresh, with this text as what the browser has saved.
pub fn load(tab: BrowserTab, saved: Str) {
  tab.store(:local, "household", saved)
  tab.visit("/")
}

// Another tab saves this, and the page never hears of it.
pub fn save_unheard(tab: BrowserTab, household: Household) {
  tab.store(:local, "household", json.encode(household), is_heard: false)
}

// Saves a copy, and returns a second device that has opened it.
pub fn copy_to_phone(laptop: BrowserTab) -> BrowserTab {
  laptop.click("Save a copy")
  open_on_phone(laptop.downloads()[0].body)
}

// One device has this text as what it saved, and a second opens it as a copy.
pub fn open_as_save_and_as_copy(text: Str) -> List<BrowserTab> {
  laptop = open_blank_tab()
  load(laptop, text)
  [laptop, open_on_phone(text)]
}

fn open_on_phone(contents: [u8]) -> BrowserTab {
  phone = open_tab("/", browser: "phone")
  open_file(phone, contents)
  phone
}

pub fn saved_household(tab: BrowserTab) -> Household {
  json.try_decode<Household>(tab.stored(:local, "household") else "") else panic("nothing is saved")
}

// Ana is on duty throughout. Kit feeds twice on the 27th, and is awake for an hour on the 28th.
pub fn two_nights() -> List<Change> {
  [
    :paint(hours(1900, 900), :duty(:first)),
    :paint(hours(0, 30), :baby(february(27), :feeding)),
    :paint(hours(400, 430), :baby(february(27), :feeding)),
    :paint(hours(100, 200), :baby(february(28), :awake)),
  ]
}

// Each list has Ana's figure, and then Bo's.
pub data Figures { longest: List<Text>, total: List<Text> }

pub fn Figures.is_empty(self) -> Bool { @longest.is_empty() and @total.is_empty() }

fn read_figures(tab: BrowserTab, longest: Str, total: Str) -> Figures {
  Figures { longest: tab.texts(css("{longest} b")), total: tab.texts(css("{total} b")) }
}

// The verdict's.
pub fn figures(tab: BrowserTab) -> Figures { read_figures(tab, "#bars-longest", "#bars-total") }

pub fn week_figures(tab: BrowserTab) -> Figures {
  read_figures(tab, "#week .bars:first-child", "#week .bars:last-child")
}

// Those of a suggestion, a card or the chart's handover.
pub fn offered_figures(tab: BrowserTab, offer: Str) -> Figures {
  read_figures(tab, "{offer} dd:first-of-type", "{offer} dd:last-of-type")
}

// Monday is 1.
fn evening(day: Int) -> Text { ".evenings tbody tr:nth-of-type({day})" }

pub fn evening_figures(tab: BrowserTab, day: Int) -> Figures {
  read_figures(tab, "{evening(day)} .slept:not(:last-child)", "{evening(day)} .slept:last-child")
}

pub fn evening_hours(tab: BrowserTab, day: Int) -> Text {
  tab.texts(css("{evening(day)} .shifts")).join("")
}

// What the model says that these evenings of a week should show.
pub fn model_figures(week: Week, evenings: [Evening]) -> Figures {
  [ana_longest, ana_total, bo_longest, bo_total] =
    average_over(week, evenings).map(words.length) else panic("the model gives four figures")
  Figures { longest: [ana_longest, bo_longest], total: [ana_total, bo_total] }
}

// Ana is on duty throughout. Kit feeds at 11 pm, 2 am and 5 am on Saturday the 27th.
pub fn three_feeds() -> List<Change> {
  [
    :paint(hours(1900, 900), :duty(:first)),
    :paint(hours(2300, 2330), :baby(february(27), :feeding)),
    :paint(hours(200, 230), :baby(february(27), :feeding)),
    :paint(hours(500, 530), :baby(february(27), :feeding)),
  ]
}

// It's `three_feeds`, but Bo takes over at 1 am. Their longest stretches are 7h 10m and 4h.
pub fn handover_at_one() -> List<Change> {
  three_feeds() + [:paint(hours(100, 900), :duty(:second))]
}

// It's `three_feeds`, but Bo is on duty throughout on nights off. Work nights are in view.
pub fn split_week() -> List<Change> {
  three_feeds()
    + [:switch_to(:nights_off), :paint(hours(1900, 900), :duty(:second)), :switch_to(:work_nights)]
}

pub fn night(day: time.Day) -> Text { "[data-date=\"{february(day)}\"]" }

// How many pixels along a line's track the middle of a quarter hour is.
pub fn x_of(tab: BrowserTab, line: Str, time: Int) -> F64 {
  tab.bounding_box(css("{line} .track")).width * (F64(at(time)) + 0.5) / 56.0
}

pub fn point(tab: BrowserTab, line: Str, time: Int) {
  tab.point_at(css("{line} .track"), x_of(tab, line, time), 10.0)
}

// Drags from the quarter hour that starts at `first` to the one that starts at `last`.
pub fn drag(tab: BrowserTab, line: Str, first: Int, last: Int) {
  point(tab, line, first)
  tab.pointer_down()
  point(tab, line, last)
  tab.pointer_up()
}

pub fn click_each(tab: BrowserTab, labels: [Text]) {
  for label in labels { tab.click(label) }
}

// Paints by the form in the editor that's open.
pub fn enter(tab: BrowserTab, ink: Str, from: Str, until: Str) {
  tab.click(css("dialog .brushes button", text: ink))
  tab.type("From", from)
  tab.type("Until", until)
  tab.click("Paint")
}

pub fn open_file(tab: BrowserTab, contents: [u8]) {
  tab.add_file("copy.json", "application/json", contents)
  tab.type(css("input[type=file]"), "copy.json")
}

// Measures what's drawn on a line, and gives each piece's times, as in "0:30-4:00".
pub fn drawn(tab: BrowserTab, line: Str, piece: Str) -> List<Text> {
  track = tab.bounding_box(css("{line} .track"))
  tab.bounding_boxes(css("{line} {piece}")).map(box => {
    from = (box.x - track.x) / track.width
    "{time_at(from)}-{time_at(from + box.width / track.width)}"
  })
}

fn time_at(fraction: F64) -> Text {
  minute = (fraction * 840.0).round().to_int_clamped(0, 840) + 19 * 60
  "{minute / 60 % 24}:{(minute % 60).zero_pad(2)}"
}
