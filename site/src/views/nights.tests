import test_tabs { BoundingBox, BrowserTab, css, wait }
import ../rules/model { goes_to_baby, is_left_alone }
import ../rules/night { Baby }
import ../rules/samples { hours, lifelike }
import ../steps { drawn, february, household_of, open_household, open_with }

with test_tabs

// Measures the pieces on every night's line. Each line has a digit for each quarter hour, which
// says how many of them lie over it.
fn measured(tab: BrowserTab, piece: Str) -> List<Text> {
  pieces = css(".night {piece}")
  boxes: List<BoundingBox> = if tab.count(pieces) == 0 { [] } else { tab.bounding_boxes(pieces) }
  tab.bounding_boxes(css(".night .track")).map(track => {
    on_track = boxes.filter(box => box.overlaps(track) and box.height >= 3.0)
    List
      .filled_by(56, quarter => {
        middle = track.x + track.width * (F64(quarter) + 0.5) / 56.0
        "{on_track.count(box => box.x < middle < box.x + box.width)}"
      })
      .join("")
  })
}

// The same for what should be drawn. An unrecorded night has nothing on it.
fn wanted(nights: [Night?], is_drawn: fn(Night, Int) -> Bool) -> List<Text> {
  nights.map(it => {
    List
      .filled_by(56, quarter => {
        if it is some(recorded) and is_drawn(recorded, quarter) { "1" } else { "0" }
      })
      .join("")
  })
}

// Each household takes Chromium two seconds, so there's a set number of them.
test "every waking quarter hour is drawn once, with its adult or as uncovered, finished or not" {
  set_time_limit(120s)
  evidence = lifelike(each(0..24), 14)
  (nights, plan) = (evidence.nights, evidence.plan)
  var household = household_of(evidence)
  for day in 15..=28 by 3 { household.apply(:mark_unfinished(february(day)), none) }
  tab = open_household(household)
  for baby in [Baby.awake, :feeding] {
    expect measured(tab, ".{baby.name}") == wanted(nights, (it, at) => it.baby[at] == baby)
  }

  for adult in Adult.all {
    expect measured(tab, ".care.{adult.name}")
      == wanted(nights, (it, at) => goes_to_baby(it, plan, adult, at))
  }

  expect measured(tab, ".uncovered") == wanted(nights, (it, at) => is_left_alone(it, plan, at))
  tab.close()
}

test "tonight's wakings are drawn with their adult or as uncovered too" {
  tonight = february(28).plus_days(1) else panic("March follows February")
  tab = open_with([
    :paint(hours(1900, 2000), :duty(:second)),
    :paint(hours(1930, 2030), :baby(tonight, :awake)),
  ])
  wait(12h)
  expect drawn(tab, "[data-date=\"{tonight}\"]", ".care.second") == ["19:30-20:00"]
  expect drawn(tab, "[data-date=\"{tonight}\"]", ".uncovered") == ["20:00-20:30"]
}
