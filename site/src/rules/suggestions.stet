// Tries rotas on the recorded nights, and picks those that help the worse-off adult.
import ./comparison { Comparison, Measure, compare }
import ./night { Night }
import ./plan { Adult, Duty, Pair, Plan }
import ./replayer { Replayer }
import ./rota { Rota }
import ./row { Span, quarters }
import ./sleep { Settling }

part proofs/suggestions

// A change has to win this many minutes a night to be worth suggesting.
pub const worthwhile_minutes = 10

// Everything that a comparison is worked out from.
pub data Evidence { nights: List<Night?>, plan: Plan, settling: Pair<Settling> }

// A rota, its duty hours, and how the recorded nights would have gone under them.
pub data Trial { rota: Rota, duty: Duty, outcome: Comparison }

pub fn Evidence.outcome(self) -> Comparison? { compare(@nights, @plan, @settling) }

spec fn Evidence.has_nights(self) -> Bool { @nights.any(night => night is not none) }

// Whether the worse-off adult gets no more than this under a rota.
spec fn Evidence.gives_at_most(self, rota: Rota, goal: Measure, minutes: Int) -> Bool {
  if compare(@nights, rota.applied_to(@plan), @settling) returns some(outcome) {
    outcome.least(goal) <= minutes
  }
}

// Whether these duty hours leave at least this many waking quarter hours uncovered.
spec fn Evidence.leaves_at_least(self, duty: Duty, uncovered: Int) -> Bool {
  changed = Plan { ..@plan, duty }
  comparison.sum_of_recorded(@nights, it => comparison.quarters_uncovered(it, changed)) >= uncovered
}

pub spec fn is_tried(rota: Rota) -> Bool { has_one_handover(rota) or is_middle_shift(rota.shift) }

pub spec fn has_one_handover(rota: Rota) -> Bool { rota.shift.from == 0 }

// A shift that has a handover at each end, both on the hour or the half hour.
spec fn is_middle_shift(shift: Span) -> Bool {
  0 < shift.from and shift.to < quarters and shift.from % 2 == 0 and shift.to % 2 == 0
}

// The trial's hours are staffed, and its figures are those of the plan that its rota would make.
pub spec fn Evidence.is_sound(self, trial: Trial) -> Bool {
  changed = trial.rota.applied_to(@plan)
  rota.is_staffed(trial.duty, @plan)
    and trial.duty == changed.duty
    and compare(@nights, changed, @settling) == trial.outcome
}

// Both lists are sound, and have the same shifts in the same order, each for the other adult.
pub spec fn Evidence.are_opposites(self, trials: [Trial], opposites: [Trial]) -> Bool {
  trials.size == opposites.size and every i in 0..trials.size {
    @is_sound(trials[i])
      and @is_sound(opposites[i])
      and opposites[i].rota == trials[i].rota.opposite()
  }
}

fn Evidence.trial(self, rota: Rota, edit replayer: Replayer) -> Trial? {
  proved require replayer.evidence == self
  claim replayer.evidence == self
  claim (result is not none) == @has_nights()
  claim if result is some(trial) { trial.rota == rota and @is_sound(trial) }

  duty = rota.applied_to(@plan).duty
  outcome = try replayer.outcome_with(duty)
  Trial { rota, duty, outcome }
}

// A trial for each time at which `starter` could hand over, from the earliest to the latest.
fn Evidence.with_one_handover(self, starter: Adult) -> List<Trial> {
  claim every trial in result { @is_sound(trial) }
  claim result.size == if @has_nights() { quarters } else { 0 }
  claim every i, trial in result {
    trial.rota.adult == starter and trial.rota.shift.from == 0 and trial.rota.shift.to == i + 1
  }

  var trials = List<Trial>(), replayer = Replayer(self)
  for handover in 1..quarters + 1 {
    invariant trials.size == if @has_nights() { handover - 1 } else { 0 }

    if @trial(Rota.starting_with(starter, handover), edit replayer) is some(trial) {
      trials.push(trial)
    }
  }

  trials
}

// A trial for each of these shifts that `adult` could take in the middle of the night.
fn Evidence.with_two_handovers(self, adult: Adult, shifts: [Span]) -> List<Trial> {
  claim every trial in result { @is_sound(trial) }
  claim result.size == if @has_nights() { shifts.size } else { 0 }
  claim every i, trial in result { trial.rota == Rota { adult, shift: shifts[i] } }

  var trials = List<Trial>(), replayer = Replayer(self)
  for i, shift in shifts {
    invariant trials.size == if @has_nights() { i } else { 0 }

    if @trial(Rota { adult, shift }, edit replayer) is some(trial) { trials.push(trial) }
  }

  trials
}

// These only begin and end on the hour and the half hour, since there are so many.
fn middle_shifts() -> List<Span> {
  claim every shift: Span { result.has(shift) == is_middle_shift(shift) }

  var shifts = List<Span>()
  for from in 1..quarters / 2 {
    for to in from + 1..quarters / 2 {
      // The list has just the shifts that come before this one.
      invariant every shift: Span {
        shifts.has(shift)
          == (is_middle_shift(shift)
            and (shift.from < 2 * from or shift.from == 2 * from and shift.to < 2 * to))
      }

      shifts.push(Span { from: 2 * from, to: 2 * to })
    }
  }

  shifts
}

// A trial of every rota that the page tries. They're most of the work that follows a stroke, so
// they're made once and shared.
pub type Search {
  pub readonly evidence: Evidence,
  // These are by the adult who starts.
  pub readonly one_handover: Pair<List<Trial>>,
  // These are by the adult who takes the middle shift.
  pub readonly two_handovers: Pair<List<Trial>>,
}
  claim every starter: Adult {
    trials = @one_handover.of(starter)
    trials.size == (if @evidence.has_nights() { quarters } else { 0 })
      and every i, trial in trials {
        @evidence.is_sound(trial)
          and trial.rota.adult == starter
          and trial.rota.shift.from == 0
          and trial.rota.shift.to == i + 1
      }
  }
  claim @evidence.are_opposites(@two_handovers.first, @two_handovers.second)
  claim every rota: Rota {
    if @evidence.has_nights() and is_middle_shift(rota.shift) {
      @two_handovers.of(rota.adult).any(trial => trial.rota == rota)
    }
  }

pub fn Search.new(evidence: Evidence) -> Search {
  one_handover = Pair {
    first: evidence.with_one_handover(:first),
    second: evidence.with_one_handover(:second),
  }

  shifts = middle_shifts()
  two_handovers = Pair {
    first: evidence.with_two_handovers(:first, shifts),
    second: evidence.with_two_handovers(:second, shifts),
  }

  Search { evidence, one_handover, two_handovers }
}

pub fn Search.with_either_starter(self) -> List<Trial> {
  claim every trial in result { @evidence.is_sound(trial) and has_one_handover(trial.rota) }
  claim every rota: Rota {
    if @evidence.has_nights() and has_one_handover(rota) { result.any(trial => trial.rota == rota) }
  }

  prove every rota: Rota {
    if @evidence.has_nights() and has_one_handover(rota) {
      @one_handover.of(rota.adult)[rota.shift.to - 1].rota == rota
    }
  }

  @one_handover.first + @one_handover.second
}

// The best trial leaves the worse-off adult with the most. Ties go to the one that's best for the
// other adult, then to the kinder by the other measure, no needless handovers, the smallest
// change, and the most even hours.
pub fn best(trials: [Trial], current: Duty, goal: Measure) -> Trial? {
  claim (result is none) == trials.is_empty()
  claim if result is some(chosen) {
    trials.any(trial => identical(trial, chosen))
      and trials.all(trial => trial.outcome.least(goal) <= chosen.outcome.least(goal))
  }

  trials.max_by(trial => {
    (
      fairness(trial.outcome, goal),
      -max(1, rota.handovers(trial.duty).size),
      quarters_in_common(trial.duty, current),
      min(trial.duty.count(it => it == Adult.first), trial.duty.count(it => it == Adult.second)),
    )
  })
}

pub fn fairness(outcome: Comparison, goal: Measure) -> (Int, Int, Int) {
  (
    outcome.least(goal),
    outcome.minutes(:first, goal) + outcome.minutes(:second, goal),
    outcome.least(if goal is :longest { :total } else { :longest }),
  )
}

fn quarters_in_common(a: Duty, b: Duty) -> Int {
  var same = 0
  for quarter in 0..quarters {
    if a[quarter] == b[quarter] { same += 1 }
  }

  same
}

pub fn is_fairer(outcome: Comparison, than: Comparison, goal: Measure) -> Bool {
  outcome.least(goal) >= than.least(goal) + worthwhile_minutes
}

// A plan with holes looks better than it is, since nobody loses sleep over an uncovered waking. So
// if nothing is fairer than such a plan, the advice is the fairest way to fill its holes.
pub type Advice = fairer(List<Trial>) | fill_holes(Trial) | keep

pub fn Advice.trials(self) -> List<Trial> {
  match self {
    :fairer(trials) => trials
    :fill_holes(trial) => [trial]
    :keep => []
  }
}

pub fn advise(search: Search, goal: Measure) -> Advice {
  spec evidence = search.evidence
  spec as_it_stands = compare(evidence.nights, evidence.plan, evidence.settling)

  // No suggestion puts someone on duty while they're away, or leaves a hole that could be filled.
  claim every trial in result.trials() { rota.is_staffed(trial.duty, evidence.plan) }
  claim every trial in result.trials() { evidence.is_sound(trial) }

  // What's called fairer gives the worse-off adult more, and doesn't just swap who suffers.
  claim if result is :fairer(trials) {
    as_it_stands is some(now) and not trials.is_empty() and every trial in trials {
      every adult: Adult { trial.outcome.minutes(adult, goal) >= now.least(goal) + 10 }
    }
  }

  claim if result is :fill_holes(trial) {
    as_it_stands is some(now) and trial.outcome.uncovered < now.uncovered
  }

  // Nothing better is missed. No rota that's tried beats the best suggestion, and if none is called
  // fairer, that's because none wins 10 minutes.
  claim every rota: Rota {
    if result is not :keep and is_tried(rota) {
      result.trials().any(trial => evidence.gives_at_most(rota, goal, trial.outcome.least(goal)))
    }
  }

  claim if result is not :fairer(_) and as_it_stands is some(now) {
    every rota: Rota {
      if is_tried(rota) { evidence.gives_at_most(rota, goal, now.least(goal) + 9) }
    }
  }

  // No duty hours at all would leave less uncovered than a suggestion does, or than a plan that's
  // kept. So a plan whose holes could be filled is always offered something.
  claim every duty: Duty {
    every trial in result.trials() { evidence.leaves_at_least(duty, trial.outcome.uncovered) }
  }

  claim if result is :keep and as_it_stands is some(now) {
    every duty: Duty { evidence.leaves_at_least(duty, now.uncovered) }
  }

  now = search.evidence.outcome() else return :keep
  shortlist = shortlist(search, goal)
  prove every duty: Duty {
    every trial in shortlist { evidence.leaves_at_least(duty, trial.outcome.uncovered) }
  } by {
    no_hours_cover_more(evidence, trial, duty)
  }

  fairer = shortlist.filter(trial => is_fairer(trial.outcome, now, goal))
  if not fairer.is_empty() { return :fairer(fairer) }

  fairest = best(shortlist, search.evidence.plan.duty, goal) else return :keep
  if fairest.outcome.uncovered < now.uncovered { :fill_holes(fairest) } else { :keep }
}

// The best rota that each adult starts, with the fairer first. A second handover is more trouble,
// so a rota with one comes last, and only if it beats them both.
fn shortlist(search: Search, goal: Measure) -> List<Trial> {
  spec evidence = search.evidence
  claim every trial in result { evidence.is_sound(trial) }
  claim result.is_empty() == not evidence.has_nights()
  claim every rota: Rota {
    if evidence.has_nights() and is_tried(rota) {
      result.any(trial => evidence.gives_at_most(rota, goal, trial.outcome.least(goal)))
    }
  }

  var found = List<Trial>()
  for done, starter in Adult.all {
    invariant every trial in found { evidence.is_sound(trial) }
    invariant every rota: Rota {
      if evidence.has_nights() and has_one_handover(rota) and Int(rota.adult) < done {
        found.any(trial => evidence.gives_at_most(rota, goal, trial.outcome.least(goal)))
      }
    }

    trials = search.one_handover.of(starter)
    trial = best(trials, search.evidence.plan.duty, goal) else continue
    prove every rota: Rota {
      if has_one_handover(rota) and rota.adult == starter {
        trials[rota.shift.to - 1].rota == rota
          and evidence.gives_at_most(rota, goal, trial.outcome.least(goal))
      }
    }

    prove every other in found {
      if other.duty == trial.duty { other.outcome == trial.outcome }
    }

    if not found.any(other => other.duty == trial.duty) { found.push(trial) }
  }

  found.sort_by(trial => -trial.outcome.least(goal))
  doubles = search.two_handovers.first + search.two_handovers.second
  if best(doubles, search.evidence.plan.duty, goal) is some(trial) {
    prove every rota: Rota {
      if is_middle_shift(rota.shift) {
        evidence.gives_at_most(rota, goal, trial.outcome.least(goal))
      }
    }

    if found.all(other => trial.outcome.least(goal) > other.outcome.least(goal)) {
      found.push(trial)
    }
  }

  found
}
