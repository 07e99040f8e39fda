import ./samples { all_on, at, hours, night_of }

test "a waking goes to whoever is on duty, and changes hands at a handover" {
  var plan = all_on(:first)
  row.paint(edit plan.duty, hours(200, 900), some(Adult.second))
  care = plan.care_through(night_of([(hours(145, 215), :awake)]))
  expect care[at(130)..at(230)] == [Care.not_needed, :given(:first), :given(:second), :not_needed]
}

test "a feed that only one can give goes to them, but the settling after it doesn't" {
  var plan = all_on(:second)
  row.paint(edit plan.only_feeder, hours(0, 500), some(Adult.first))
  expect plan.care_at(:feeding, at(100)) == :given(:first)
  expect plan.care_at(:awake, at(115)) == :given(:second)
  expect plan.care_at(:feeding, at(500)) == :given(:second)
}

test "a waking is uncovered if nobody is on duty, or if they're away" {
  expect all_on(none).care_at(:awake, at(100)) == :uncovered

  var plan = all_on(:first)
  row.paint(edit plan.places.first, hours(0, 200), Place.away)
  expect plan.care_at(:awake, at(145)) == :uncovered
  expect plan.care_at(:awake, at(200)) == :given(:first)
}

test "a feed is uncovered if the only one who can give it is away, whoever is on duty" {
  var plan = all_on(:second)
  row.paint(edit plan.only_feeder, hours(0, 500), some(Adult.first))
  row.paint(edit plan.places.first, hours(0, 200), Place.away)
  expect plan.care_at(:feeding, at(100)) == :uncovered
}

test "only the hours of the adult who's on duty can clash with being away" {
  var plan = all_on(:first)
  row.paint(edit plan.places.first, hours(1900, 2030), Place.away)
  row.paint(edit plan.places.second, hours(600, 900), Place.away)
  expect plan.clashes(plan.duty) == [Run { span: hours(1900, 2030), value: Adult.first }]
}
