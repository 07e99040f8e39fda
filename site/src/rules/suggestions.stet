// Tries rotas on the recorded nights, and picks those that help the worse-off adult.
import ./comparison { Comparison, Measure, compare }
import ./night { Night }
import ./plan { Adult, Duty, Pair, Plan }
import ./rota { Rota }
import ./row { Span, quarters }
import ./sleep { Settling }

// A change has to win this many minutes a night to be worth suggesting.
pub const worthwhile_minutes = 10

// Everything that a comparison is worked out from.
pub data Evidence { nights: List<Night?>, plan: Plan, settling: Pair<Settling> }

// A rota, its duty hours, and how the recorded nights would have gone under them.
pub data Trial { rota: Rota, duty: Duty, outcome: Comparison }

pub fn Evidence.outcome(self) -> Comparison? { compare(@nights, @plan, @settling) }

// The trial's hours are staffed, and its figures are those of the plan that its rota would make.
pub spec fn Evidence.is_sound(self, trial: Trial) -> Bool {
  changed = trial.rota.applied_to(@plan)
  rota.is_staffed(trial.duty, @plan)
    and trial.duty == changed.duty
    and compare(@nights, changed, @settling) == trial.outcome
}

pub fn Evidence.trial(self, rota: Rota) -> Trial? {
  claim if result is some(trial) { @is_sound(trial) }

  changed = rota.applied_to(@plan)
  Trial { rota, duty: changed.duty, outcome: try compare(@nights, changed, @settling) }
}

// A trial for each time at which `starter` could hand over, from the earliest to the latest.
pub fn Evidence.with_one_handover(self, starter: Adult) -> List<Trial> {
  claim every trial in result { @is_sound(trial) }

  var trials = List<Trial>()
  for handover in 1..=quarters {
    if @trial(Rota.starting_with(starter, handover)) is some(trial) { trials.push(trial) }
  }

  trials
}

// These are only tried on the hour and the half hour, since there are so many.
fn Evidence.with_two_handovers(self) -> List<Trial> {
  claim every trial in result { @is_sound(trial) }

  var trials = List<Trial>()
  for adult in Adult.all {
    for from in 2..quarters by 2 {
      for to in from + 2..quarters by 2 {
        if @trial(Rota { adult, shift: Span { from, to } }) is some(trial) { trials.push(trial) }
      }
    }
  }

  trials
}

// The best trial leaves the worse-off adult with the most. Ties go to the one that's best for the
// other adult, then to the kinder by the other measure, no needless handovers, the smallest
// change, and the most even hours.
pub fn best(trials: [Trial], current: Duty, goal: Measure) -> Trial? {
  claim (result is none) == trials.is_empty()
  claim if result is some(chosen) {
    trials.any(trial => identical(trial, chosen))
      and trials.all(trial => trial.outcome.least(goal) <= chosen.outcome.least(goal))
  }

  trials.max_by(trial => {
    outcome = trial.outcome
    (
      outcome.least(goal),
      outcome.minutes(:first, goal) + outcome.minutes(:second, goal),
      outcome.least(if goal is :longest { :total } else { :longest }),
      -max(1, rota.handovers(trial.duty).size),
      quarters_in_common(trial.duty, current),
      min(trial.duty.count(it => it == Adult.first), trial.duty.count(it => it == Adult.second)),
    )
  })
}

fn quarters_in_common(a: Duty, b: Duty) -> Int {
  var same = 0
  for quarter in 0..quarters {
    if a[quarter] == b[quarter] { same += 1 }
  }

  same
}

fn Trial.is_fairer_than(self, other: Comparison, goal: Measure) -> Bool {
  @outcome.least(goal) >= other.least(goal) + worthwhile_minutes
}

// A plan with holes looks better than it is, since nobody loses sleep over an uncovered waking. So
// if nothing is fairer than such a plan, the advice is the fairest way to fill its holes.
pub type Advice = fairer(List<Trial>) | fill_holes(Trial) | keep

pub fn Advice.trials(self) -> List<Trial> {
  match self {
    :fairer(trials) => trials
    :fill_holes(trial) => [trial]
    :keep => []
  }
}

pub fn advise(evidence: Evidence, goal: Measure) -> Advice {
  spec as_it_stands = compare(evidence.nights, evidence.plan, evidence.settling)

  // No suggestion puts someone on duty while they're away, or leaves a hole that could be filled.
  claim every trial in result.trials() { rota.is_staffed(trial.duty, evidence.plan) }
  claim every trial in result.trials() { evidence.is_sound(trial) }

  // What's called fairer gives the worse-off adult more, and doesn't just swap who suffers.
  claim if result is :fairer(trials) {
    as_it_stands is some(now) and not trials.is_empty() and every trial in trials {
      every adult: Adult { trial.outcome.minutes(adult, goal) >= now.least(goal) + 10 }
    }
  }

  claim if result is :fill_holes(trial) {
    as_it_stands is some(now) and trial.outcome.uncovered < now.uncovered
  }

  now = evidence.outcome() else return :keep
  shortlist = shortlist(evidence, goal)
  fairer = shortlist.filter(trial => trial.is_fairer_than(now, goal))
  if not fairer.is_empty() { return :fairer(fairer) }

  fairest = best(shortlist, evidence.plan.duty, goal) else return :keep
  if fairest.outcome.uncovered < now.uncovered { :fill_holes(fairest) } else { :keep }
}

// The best rota that each adult starts, with the fairer first. A second handover is more trouble,
// so a rota with one comes last, and only if it beats them both.
fn shortlist(evidence: Evidence, goal: Measure) -> List<Trial> {
  claim every trial in result { evidence.is_sound(trial) }

  var found = List<Trial>()
  for starter in Adult.all {
    trial = best(evidence.with_one_handover(starter), evidence.plan.duty, goal) else continue
    if not found.any(other => other.duty == trial.duty) { found.push(trial) }
  }

  found.sort_by(trial => -trial.outcome.least(goal))
  if best(evidence.with_two_handovers(), evidence.plan.duty, goal) is some(trial) {
    if found.all(other => trial.outcome.least(goal) > other.outcome.least(goal)) {
      found.push(trial)
    }
  }

  found
}
