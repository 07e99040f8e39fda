part of comparison

// Stretches that hold just the minutes slept give the right total, and the right longest stretch.
proof fn figures_follow(slept: [Stretch], sleeper: Sleeper) {
  require sleep.are_apart(slept)
  require every minute in 0..night_minutes {
    sleep.is_within(minute, slept) == sleeper.is_asleep(minute)
  }

  claim slept.sum(it => it.to - it.from) == sleeper.total()
  claim sleeper.sleeps_unbroken_for(0)
  claim every stretch in slept { sleeper.sleeps_unbroken_for(stretch.to - stretch.from) }
  claim every length in 1..=night_minutes + 1 {
    if sleeper.sleeps_unbroken_for(length) { slept.any(it => it.to - it.from >= length) }
  }

  sleep.total_counts_minutes(slept, night_minutes)
  prove every stretch in slept {
    sleeper.sleeps_through(stretch.from, stretch.to - stretch.from)
  }

  prove every length in 1..=night_minutes + 1 {
    every from in 0..=night_minutes - length {
      if sleeper.sleeps_through(from, length) { slept.any(it => it.to - it.from >= length) }
    }
  } by {
    sleep.runs_are_in_one_stretch(slept, from, from + length)
  }
}

proof fn gaps_add_nothing(nights: [Night?], figure: fn(Night) -> Int) {
  claim nights.filter_map(night => night).sum(figure) == sum_of_recorded(nights, figure)
}
