import ./samples { PlanSketch, at, hours }

const family = Family {
  baby: "Kit",
  names: Pair { first: "Ana", second: "Bo" },
  settling: Pair { first: 20, second: 10 },
}

fn march(day: time.Day) -> Date { Date { year: 2027, month: 3, day } }

test "only the recorded nights of the past two weeks are evidence, and not tonight" {
  var household = Household(family)
  for day in [5, 6, 19, 20] {
    household.apply(:paint(hours(100, 130), :baby(march(day), :feeding)), none)
  }

  nights = household.evidence(Fortnight.at(march(20), 23)).nights
  expect nights.map(night => night is not none) == [true] + List.filled(12, false) + [true]
}

test "a night can be marked as slept through, and forgotten again" {
  var household = Household(family)
  household.apply(:mark_slept_through(march(5)), none)
  expect household.nights.get(march(5)) == Night.slept_through()
  household.apply(:forget_night(march(5)), none)
  expect household == Household(family)
}

test "a stroke changes only its own adult's row" {
  var household = Household(family)
  household.apply(:paint(hours(2300, 100), :place(:second, :away)), none)
  expect household.plan.places.second[at(2245)..at(2315)] == [Place.in_bed, :away]
  expect household.plan.places.first == Household(family).plan.places.first
}

test "a household reads back as it was saved" (sketch: PlanSketch, changes: List<Change>) {
  var household = Household { ..Household(family), plan: sketch.plan() }
  for change in changes { household.apply(change, none) }
  expect json.try_decode<Household>(json.encode(household)) == household
}

test "nights off follow the work plan until they've been viewed" {
  fortnight = Fortnight.at(march(20), 12)
  var household = Household(family)
  household.apply(:paint(hours(1900, 900), :duty(:first)), none)
  before = household.week(fortnight)
  expect before.off_plan == household.plan

  household.apply(:switch_to(:nights_off), none)
  expect household.week(fortnight) == before
  household.apply(:paint(hours(1900, 900), :duty(:second)), none)
  expect household.week(fortnight) == Week { ..before, off_plan: household.plan }
}

test "a turn stays when its evening's kind or its plan changes" {
  var household = Household(family)
  household.apply(:set_turn(2, :second), none)
  household.apply(:set_routine(2, :nights_off), none)
  household.apply(:paint(hours(1900, 900), :duty(:first)), none)
  expect household.evenings[2] == Evening { routine: :nights_off, turn: :second }
}
