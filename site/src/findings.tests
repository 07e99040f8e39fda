// The figures that parents read are compared with the model's, on many households.
import test_tabs { css }
import ./rules/evidence { Evidence }
import ./rules/model { goes_to_baby, live_through, quarters_alone }
import ./rules/night { Night }
import ./rules/plan { Adult }
import ./rules/samples { lifelike }
import ./steps {
  Figures, february, figures, household_of, offered_figures, open_household, saved_household,
}
import ./words

with test_tabs

const weekdays: List<Text> = ["Mon", "Tue", "Wed", "Thu", "Fri", "Sat", "Sun"]

// Ana's and Bo's longest stretches, and then their totals.
fn lived(sample: Evidence, night: Night) -> List<Int> {
  ana = live_through(night, sample.plan, :first, sample.settling.first)
  bo = live_through(night, sample.plan, :second, sample.settling.second)
  [ana.0, bo.0, ana.1, bo.1]
}

fn averages(sample: Evidence) -> Figures {
  nights = sample.nights.filter_map(night => lived(sample, try night))
  averaged = List.filled_by(4, i => {
    average = F64(nights.sum(it => it[i])) / F64(nights.size)
    words.length(average.round().to_int() else panic("no night is recorded"))
  })

  Figures { longest: averaged[..2], total: averaged[2..] }
}

test "the verdict, the table and each night's line give the model's figures" {
  set_time_limit(120s)
  sample = lifelike(each(100..124), 14)
  tab = open_household(household_of(sample))
  expect figures(tab) == averages(sample)

  var cells = List<Text>(), lines = List<Text>(), alone = 0
  for i, entry in sample.nights {
    night = entry else continue
    lengths = lived(sample, night).map(words.length)
    minutes = quarters_alone(night, sample.plan) * 15
    cells.push("{weekdays[i % 7]}, Feb {15 + i}")
    cells.extend(lengths)
    cells.push(if minutes == 0 { "None" } else { words.length(minutes) })
    lines.extend(["Ana {lengths[0]}", "Bo {lengths[1]}"])
    alone += minutes
  }

  expect tab.texts(css("#night-table tbody td")) == cells
  expect tab.texts(css(".night .figure")) == lines
  expect tab.count(css(".night.unrecorded")) == sample.nights.count(night => night is none)
  warnings: List<Text> = if alone == 0 {
    []
  } else {
    ["{words.length(alone)} of waking is uncovered"]
  }

  expect tab.texts(css("#verdict .shortfall b")) == warnings
}

test "a night's editor names the adult for each waking, or says that it's uncovered" {
  set_time_limit(120s)
  sample = lifelike(each(200..224), 1)
  var household = household_of(sample)
  if each(false, true) { household.apply(:mark_unfinished(february(15)), none) }
  tab = open_household(household)
  tab.click("Edit: Night of Mon, Feb 15")

  var entries = List<Text>(), from = 0
  for to in 1..=56 {
    night = sample.nights[0] else break
    if to < 56 and story_at(sample, night, to) == story_at(sample, night, from) { continue }
    if night.baby[from] is not :asleep {
      entries.push("{words.clock(from)} to {words.clock(to)}, {story_at(sample, night, from)}")
    }

    from = to
  }

  (times, carers) = (tab.texts(css(".entries span")), tab.texts(css(".entries b")))
  expect List.filled_by(times.size, i => "{times[i]} {carers[i]}") == entries
}

fn story_at(sample: Evidence, night: Night, quarter: Int) -> Text {
  carer = match Adult.all.first_where(it => goes_to_baby(night, sample.plan, it, quarter)) {
    some(:first) => "Ana"
    some(:second) => "Bo"
    none => "Uncovered"
  }

  "{night.baby[quarter].name} {carer}"
}

test "each suggestion gives the hours and the figures that it shows, and asks nobody who's away" {
  set_time_limit(120s)
  sample = lifelike(each(300..316), 5)
  tab = open_household(household_of(sample))
  for i in 0..tab.count(css(".suggestion")) {
    card = ".suggestion:nth-of-type({i + 1})"
    (shown, shifts) = (offered_figures(tab, card), tab.texts(css("{card} .block")))
    tab.click(css("{card} button"))

    plan = saved_household(tab).plan
    expect shown == averages(Evidence { ..sample, plan })
    expect tab.texts(css("#duty .block")) == shifts
    for quarter, on_duty in plan.duty {
      if on_duty is some(adult) { expect sample.plan.places.of(adult)[quarter] is not :away }
    }

    tab.click("Undo")
  }
}
