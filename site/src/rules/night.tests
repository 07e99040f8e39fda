import ./samples

const feed = Span { from: 20, to: 22 }

test "painting a waking records the night" {
  night = painted(none, feed, :feeding, false) else panic("it should be recorded")
  expect night.baby[19..23] == [Baby.asleep, :feeding, :feeding, :asleep]
}

test "the eraser never turns a night into a peaceful one" {
  expect painted(none, feed, :asleep, false) is none
  expect painted(painted(none, feed, :awake, false), feed, :asleep, false) is none
}

test "the eraser leaves a night that was slept through as it is" {
  expect painted(Night.slept_through(), feed, :asleep, false) == Night.slept_through()
}

test "tonight's first waking leaves it unfinished, even if it had been called peaceful" {
  for before in [none, some(Night.slept_through())] {
    expect painted(before, feed, :awake, true)?.is_unfinished == true
    expect painted(before, feed, :awake, false)?.is_unfinished == false
    expect painted(before, feed, :asleep, true) == before
  }
}

test "more painting keeps a night's mark, until its last waking is rubbed out" {
  (is_unfinished, is_tonight) = (each(false, true), each(false, true))
  night = Night { ..samples.night_of([(feed, :feeding)]), is_unfinished }
  for baby in Baby.all {
    expect painted(night, Span { from: 21, to: 30 }, baby, is_tonight)?.is_unfinished
      == is_unfinished
  }

  expect painted(night, feed, :asleep, is_tonight) is none
}
