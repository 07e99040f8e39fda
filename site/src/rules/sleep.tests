import ./night { Baby }
import ./samples { all_on, hours, night_of }

// The first adult is on duty, and in bed from 10 pm to 7 am. That's from minute 180 to minute 720.
fn slept(adult: Adult, wakings: [(row.Span, Baby)], settling: Settling) -> List<(Int, Int)> {
  rota = all_on(:first)
  care = rota.care_through(night_of(wakings))
  stretches(adult, care, rota.places.of(adult), settling).map(it => (it.from, it.to))
}

test "a waking costs its own length and the time to fall asleep again" {
  expect slept(:first, [(hours(100, 130), :feeding)], 20) == [(180, 360), (410, 720)]
}

test "whoever is off duty sleeps on" {
  expect slept(:second, [(hours(100, 130), :feeding)], 20) == [(180, 720)]
}

test "someone who is woken again before they've settled gets no sleep in between" {
  wakings = [(hours(100, 115), Baby.awake), (hours(145, 200), Baby.awake)]
  expect slept(:first, wakings, 30) == [(180, 360), (450, 720)]
  expect slept(:first, wakings, 25) == [(180, 360), (400, 405), (445, 720)]
}

test "settling runs on past bedtime, and stops at getting up" {
  wakings = [(hours(2130, 2145), Baby.awake), (hours(630, 645), Baby.awake)]
  expect slept(:first, wakings, 40) == [(205, 690)]
}

test "the total adds the stretches up, and the longest is one of them" {
  found = [
    Stretch { from: 0, to: 50 },
    Stretch { from: 60, to: 200 },
    Stretch { from: 300, to: 310 },
  ]
  expect (total(found), longest(found)) == (200, 140)
  expect (total([]), longest([])) == (0, 0)
}
