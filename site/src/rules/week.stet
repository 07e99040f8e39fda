// The seven evenings of a week, each under one of the two plans.
import ./comparison { Comparison, Measure, compare, is_rounded_average, replay, sum_of_recorded }
import ./evidence { Evidence }
import ./night { Baby, Night }
import ./plan { Adult, Pair, Plan }
import ./rota { Rota }
import ./row { Quarter, quarter_minutes, quarters }
import ./sleep { Settling }

pub const days = 7

// Monday is 0.
pub type Day = Int where 0 <= it < days

// The adults' hours differ with their work, though the baby's don't. So there's a plan for each.
pub type Routine = work_nights | nights_off

pub fn Routine.other(self) -> Routine {
  if self is :work_nights { :nights_off } else { :work_nights }
}

// The first adult's night, the second's, or one on which they trade shifts.
pub type Turn = first | second | swapped

pub fn Turn.whose_night(self) -> Adult? {
  match self {
    :first => Adult.first
    :second => Adult.second
    :swapped => none
  }
}

// `turn` is none when the duty hours are as planned.
pub data Evening { routine: Routine, turn: Turn? = none }

pub type Evenings = [Evening; days]

const work_night = Evening { routine: :work_nights }
const night_off = Evening { routine: :nights_off }

pub const first_evenings: Evenings = [
  work_night,
  work_night,
  work_night,
  work_night,
  night_off,
  night_off,
  work_night,
]

// Everything that the week's figures are worked out from. Which plan is in view is no part of it.
pub data Week {
  evenings: Evenings,
  work_plan: Plan,
  off_plan: Plan,
  nights: List<Night?>,
  settling: Pair<Settling>,
}

pub fn Week.plan(self, routine: Routine) -> edit Plan {
  if routine is :work_nights { @work_plan } else { @off_plan }
}

pub fn Week.evidence(self, routine: Routine) -> Evidence {
  Evidence { nights: @nights, plan: @plan(routine), settling: @settling }
}

// The week with a rota's duty hours in one of its plans, and nothing else changed.
pub spec fn Week.with_rota(self, routine: Routine, rota: Rota) -> Week {
  match routine {
    :work_nights => Week { ..self, work_plan: rota.applied_to(@work_plan) }
    :nights_off => Week { ..self, off_plan: rota.applied_to(@off_plan) }
  }
}

// An adult's night is a rota with no handover.
pub fn Week.plan_on(self, evening: Evening) -> Plan {
  spec planned = if evening.routine is :work_nights { @work_plan } else { @off_plan }
  claim if evening.turn is none { result == planned }
  claim result.places == planned.places and result.only_feeder == planned.only_feeder

  // On their night, an adult is on duty whenever they're at home, and the other stands in if they
  // can.
  claim if evening.turn is some(:first | :second) {
    adult = if evening.turn == Turn.first { Adult.first } else { Adult.second }
    rota.is_staffed(result.duty, planned) and every quarter: Quarter {
      (result.duty[quarter] == adult) == not planned.is_away(adult, quarter)
    }
  }

  claim if evening.turn is some(:swapped) { result == planned.swapped() }

  // A turn never puts someone on duty while they're away.
  claim every quarter: Quarter {
    if evening.turn is not none and result.duty[quarter] is some(adult) {
      not planned.is_away(adult, quarter)
    }
  }

  // A turn never leaves the baby alone when the plan wouldn't have.
  claim every baby: Baby {
    every quarter: Quarter {
      if result.care_at(baby, quarter) is :uncovered {
        planned.care_at(baby, quarter) is :uncovered
      }
    }
  }

  turn = evening.turn else return @plan(evening.routine)
  adult = turn.whose_night() else return @plan(evening.routine).swapped()
  Rota.starting_with(adult, quarters).applied_to(@plan(evening.routine))
}

// Each evening's figures, from Monday on. There are none until there's a night to compare.
pub fn Week.outcomes(self) -> List<Comparison>? {
  claim (result is none) == @nights.all(night => night is none)
  claim if result is some(each) { @has_outcomes(each) }

  var found = List<Comparison>()
  for day, evening in @evenings {
    invariant found.size == day and (day == 0 or not @nights.all(night => night is none))

    found.push(try compare(@nights, @plan_on(evening), @settling))
  }

  found
}

pub spec fn Week.has_outcomes(self, outcomes: [Comparison]) -> Bool {
  outcomes.size == days and every day in 0..days {
    compare(@nights, @plan_on(@evenings[day]), @settling) == outcomes[day]
  }
}

spec fn Week.slept_on(self, evening: Evening, adult: Adult, measure: Measure) -> Int {
  plan = @plan_on(evening)
  sum_of_recorded(@nights, it => replay(it, plan, @settling).minutes(adult, measure))
}

spec fn Week.uncovered_on(self, evening: Evening) -> Int {
  plan = @plan_on(evening)
  sum_of_recorded(@nights, it => comparison.quarters_uncovered(it, plan))
}

// An average night of the week. Each compared night is replayed once for each evening.
pub fn Week.outcome(self) -> Comparison? {
  spec compared = @nights.count(night => night is not none)
  claim (result is none) == @nights.all(night => night is none)
  claim if result is some(found) {
    every adult: Adult {
      every measure: Measure {
        slept = @evenings.sum(it => @slept_on(it, adult, measure))
        is_rounded_average(found.minutes(adult, measure), slept, 7 * compared)
      }
    }
  }

  claim if @outcomes() is some(each) { result == comparison.pooled(each) }
  claim if result is some(found) {
    found.replays == 7 * compared and found.uncovered == @evenings.sum(it => @uncovered_on(it))
  }

  outcomes = try @outcomes()
  prove every day in 0..days { outcomes[day].replays == compared }
  prove outcomes.sum(it => it.replays) == 7 * compared
  prove every day in 0..days { outcomes[day].uncovered == @uncovered_on(@evenings[day]) }
  prove outcomes.sum(it => it.uncovered) == @evenings.sum(it => @uncovered_on(it))
  prove every adult: Adult {
    every measure: Measure {
      outcomes.sum(it => it.sums.of(adult).by(measure))
        == @evenings.sum(it => @slept_on(it, adult, measure))
    }
  } by {
    prove every day in 0..days {
      outcomes[day].sums.of(adult).by(measure) == @slept_on(@evenings[day], adult, measure)
    }
  }

  prove every adult: Adult {
    every measure: Measure { @evenings.sum(it => @slept_on(it, adult, measure)) >= 0 }
  } by {
    prove every day in 0..days { @slept_on(@evenings[day], adult, measure) >= 0 }
  }

  comparison.pooled(outcomes)
}

// The minutes that are uncovered in an average week, given the week's outcome.
pub fn uncovered_minutes(outcome: Comparison) -> Int {
  claim if outcome.uncovered >= 0 and outcome.replays > 0 {
    is_rounded_average(result, outcome.uncovered * 15 * 7, outcome.replays)
  }

  comparison.rounded_average(outcome.uncovered * quarter_minutes * days, outcome.replays)
}
