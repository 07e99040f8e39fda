const feed = Span { from: 20, to: 22 }

test "painting a waking records the night" {
  night = painted(none, feed, :feeding) else panic("it should be recorded")
  expect night.baby[19..23] == [Baby.asleep, :feeding, :feeding, :asleep]
}

test "the eraser never turns a night into a peaceful one" {
  expect painted(none, feed, :asleep) is none
  expect painted(painted(none, feed, :awake), feed, :asleep) is none
}

test "the eraser leaves a night that was slept through as it is" {
  expect painted(Night.slept_through(), feed, :asleep) == Night.slept_through()
}
