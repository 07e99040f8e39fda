// Replays the recorded nights under a plan, and compares how the two adults slept.
import ./night { Night }
import ./plan { Adult, Care, Pair, Plan }
import ./row { night_minutes, quarters }
import ./sleep { Settling, Stretch }

part proofs/comparison

// The two ways to measure a night's sleep.
pub type Measure = longest | total

pub data Replay { care: [Care; quarters], slept: Pair<List<Stretch>> }

// The waking quarter hours that are given to neither adult.
pub spec fn quarters_uncovered(night: Night, plan: Plan) -> Int {
  range_list(0, quarters).count(quarter => {
    night.baby[quarter] is not :asleep
      and plan.care_at(night.baby[quarter], quarter) is not :given(_)
  })
}

// One adult's night, as the claims below see it: a minute at a time, and with no stretches.
spec data Sleeper { adult: Adult, night: Night, plan: Plan, settling: Pair<Settling> }

spec fn Sleeper.is_asleep(self, minute: Int) -> Bool {
  opaque
  care = @plan.care_through(@night)
  match @adult {
    :first => sleep.is_asleep(minute, :first, care, @plan.places.first, @settling.first)
    :second => sleep.is_asleep(minute, :second, care, @plan.places.second, @settling.second)
  }
}

spec fn Sleeper.total(self) -> Int { range_list(0, night_minutes).count(it => @is_asleep(it)) }

spec fn Sleeper.sleeps_unbroken_for(self, length: Int) -> Bool {
  any from in 0..=night_minutes - length { @sleeps_through(from, length) }
}

spec fn Sleeper.sleeps_through(self, from: Int, length: Int) -> Bool {
  every minute in from..from + length { @is_asleep(minute) }
}

pub fn replay(night: Night, plan: Plan, settling: Pair<Settling>) -> Replay {
  claim never panics
  claim terminates
  claim result.care == plan.care_through(night)

  // The stretches that are drawn are the minutes slept, and the figures are worked out from those.
  claim every adult: Adult {
    sleeper = Sleeper { adult, night, plan, settling }
    every minute in 0..night_minutes {
      sleep.is_within(minute, result.slept.of(adult)) == sleeper.is_asleep(minute)
    }
  }

  claim every adult: Adult {
    result.minutes(adult, :total) == Sleeper { adult, night, plan, settling }.total()
  }

  claim every adult: Adult {
    sleeper = Sleeper { adult, night, plan, settling }
    longest = result.minutes(adult, :longest)
    sleeper.sleeps_unbroken_for(longest) and not sleeper.sleeps_unbroken_for(longest + 1)
  }

  claim result.uncovered() == quarters_uncovered(night, plan)

  care = plan.care_through(night)
  first = sleep.stretches(:first, care, plan.places.first, settling.first)
  second = sleep.stretches(:second, care, plan.places.second, settling.second)
  proof figures_follow(first, Sleeper { adult: :first, night, plan, settling })
  proof figures_follow(second, Sleeper { adult: :second, night, plan, settling })
  Replay { care, slept: Pair { first, second } }
}

pub fn Replay.minutes(self, adult: Adult, measure: Measure) -> Int {
  claim result >= 0

  match measure {
    :longest => sleep.longest(@slept.of(adult))
    :total => sleep.total(@slept.of(adult))
  }
}

pub fn Replay.uncovered(self) -> Int { @care.count(care => care is :uncovered) }

// One adult's minutes of sleep, by each measure.
pub data Rest { longest: Int, total: Int }

pub fn Rest.by(self, measure: Measure) -> Int {
  if measure is :longest { @longest } else { @total }
}

// The figures from some replays, each of one night under one plan. `rest` is their average. `sums`
// adds them up, and so does `uncovered`, which counts quarter hours.
pub data Comparison { replays: Int, rest: Pair<Rest>, sums: Pair<Rest>, uncovered: Int }

pub spec fn sum_of_recorded(nights: [Night?], figure: fn(Night) -> Int) -> Int {
  nights.sum(it => if it is some(night) { figure(night) } else { 0 })
}

// There's no comparison until a night has been recorded.
pub fn compare(nights: [Night?], plan: Plan, settling: Pair<Settling>) -> Comparison? {
  claim (result is none) == nights.all(night => night is none)
  claim if result is some(found) { found.replays == nights.count(night => night is not none) }

  // Each figure is the average of the recorded nights' own, and an unrecorded one adds nothing.
  claim if result is some(found) {
    every adult: Adult {
      every measure: Measure {
        slept = sum_of_recorded(nights, it => replay(it, plan, settling).minutes(adult, measure))
        found.sums.of(adult).by(measure) == slept
          and is_rounded_average(found.minutes(adult, measure), slept, found.replays)
      }
    }
  }

  claim if result is some(found) {
    found.uncovered == sum_of_recorded(nights, it => quarters_uncovered(it, plan))
  }

  // It's each recorded night's own comparison, pooled.
  claim if result is some(found) {
    found == pooled(compare_each(recorded_of(nights), plan, settling))
  }

  recorded = recorded_of(nights)
  if recorded.is_empty() { return none }
  outcomes = compare_each(recorded, plan, settling)

  prove every outcome in outcomes { outcome.replays == 1 }
  prove outcomes.sum(it => it.replays) == recorded.size

  // A sum over these is a sum over all the nights, in which the unrecorded ones count for 0.
  prove every adult: Adult {
    every measure: Measure {
      outcomes.sum(it => it.sums.of(adult).by(measure))
        == sum_of_recorded(nights, it => replay(it, plan, settling).minutes(adult, measure))
    }
  } by {
    gaps_add_nothing(nights, it => replay(it, plan, settling).minutes(adult, measure))
  }

  proof gaps_add_nothing(nights, it => quarters_uncovered(it, plan))
  prove every i in 0..recorded.size {
    outcomes[i].uncovered == quarters_uncovered(recorded[i], plan)
  }

  prove outcomes.sum(it => it.uncovered) == recorded.sum(it => quarters_uncovered(it, plan))
  pooled(outcomes)
}

pub fn recorded_of(nights: [Night?]) -> List<Night> { nights.filter_map(night => night) }

pub fn compare_each(nights: [Night], plan: Plan, settling: Pair<Settling>) -> List<Comparison> {
  nights.map(night => compare_one(night, plan, settling))
}

pub fn compare_one(night: Night, plan: Plan, settling: Pair<Settling>) -> Comparison {
  replayed = replay(night, plan, settling)
  rest = Pair { first: replayed.rest(:first), second: replayed.rest(:second) }
  Comparison { replays: 1, rest, sums: rest, uncovered: replayed.uncovered() }
}

// Several comparisons as one, of all their replays. It starts from their sums, so it only rounds
// once.
pub fn pooled(parts: [Comparison]) -> Comparison {
  claim every adult: Adult {
    every measure: Measure {
      slept = parts.sum(it => it.sums.of(adult).by(measure))
      result.sums.of(adult).by(measure) == slept
        and if slept >= 0 and result.replays > 0 {
          is_rounded_average(result.minutes(adult, measure), slept, result.replays)
        }
    }
  }

  sums = Pair { first: pooled_rest(parts, :first), second: pooled_rest(parts, :second) }
  replays = parts.sum(it => it.replays)
  rest = Pair {
    first: average_rest(sums.first, replays),
    second: average_rest(sums.second, replays),
  }

  Comparison { replays, rest, sums, uncovered: parts.sum(it => it.uncovered) }
}

// An unrecorded night changes no figure, wherever it falls among the others.
pub proof fn unrecorded_nights_are_left_out(
  earlier: [Night?],
  later: [Night?],
  with_gap: [Night?],
  without_gap: [Night?],
  plan: Plan,
  settling: Pair<Settling>,
) {
  require identical(with_gap, earlier + [none] + later) and identical(without_gap, earlier + later)
  claim compare(with_gap, plan, settling) == compare(without_gap, plan, settling)
}

fn Replay.rest(self, adult: Adult) -> Rest {
  Rest { longest: @minutes(adult, :longest), total: @minutes(adult, :total) }
}

fn pooled_rest(parts: [Comparison], adult: Adult) -> Rest {
  Rest {
    longest: parts.sum(it => it.sums.of(adult).longest),
    total: parts.sum(it => it.sums.of(adult).total),
  }
}

fn average_rest(sum: Rest, replays: Int) -> Rest {
  Rest {
    longest: rounded_average(sum.longest, replays),
    total: rounded_average(sum.total, replays),
  }
}

// It's the nearest whole number to the true average, and a half is rounded up.
pub spec fn is_rounded_average(average: Int, sum: Int, count: Int) -> Bool {
  (2 * average - 1) * count <= 2 * sum < (2 * average + 1) * count
}

pub fn rounded_average(sum: Int, count: Int) -> Int {
  claim if sum >= 0 and count > 0 { is_rounded_average(result, sum, count) }

  (sum + count / 2) / count
}

pub fn Comparison.minutes(self, adult: Adult, measure: Measure) -> Int {
  @rest.of(adult).by(measure)
}

// What the worse-off adult gets.
pub fn Comparison.least(self, measure: Measure) -> Int {
  claim every adult: Adult { result <= @minutes(adult, measure) }
  claim any adult: Adult { result == @minutes(adult, measure) }

  min(@minutes(:first, measure), @minutes(:second, measure))
}

// It's none if they get exactly the same.
pub fn Comparison.worse_off(self, measure: Measure) -> Adult? {
  claim every adult: Adult {
    (result == adult) == (@minutes(adult, measure) < @minutes(adult.other(), measure))
  }

  (first, second) = (@minutes(:first, measure), @minutes(:second, measure))
  if first == second { return none }
  if first < second { Adult.first } else { Adult.second }
}
