// Picks the rotas that help the worse-off adult, from those that a search has tried.
import ./comparison { Measure, compare }
import ./evidence { Evidence }
import ./night { Night }
import ./plan { Adult, Duty, Plan }
import ./ranking { best, is_fairer }
import ./rota { Rota }
import ./search { Search, Trial, has_one_handover, is_middle_shift, is_tried }

part proofs/suggestions

// A plan with holes looks better than it is, since nobody loses sleep over an uncovered waking. So
// if nothing is fairer than such a plan, the advice is the fairest way to fill its holes.
pub type Advice = fairer(List<Trial>) | fill_holes(Trial) | keep

pub fn Advice.trials(self) -> List<Trial> {
  match self {
    :fairer(trials) => trials
    :fill_holes(trial) => [trial]
    :keep => []
  }
}

pub fn advise(search: Search, goal: Measure) -> Advice {
  spec evidence = search.evidence
  spec as_it_stands = compare(evidence.nights, evidence.plan, evidence.settling)

  // No suggestion puts someone on duty while they're away, or leaves a hole that could be filled.
  claim every trial in result.trials() { rota.is_staffed(trial.duty, evidence.plan) }
  claim every trial in result.trials() { trial.is_sound(evidence) }

  // What's called fairer gives the worse-off adult more, and doesn't just swap who suffers.
  claim if result is :fairer(trials) {
    as_it_stands is some(now) and not trials.is_empty() and every trial in trials {
      every adult: Adult { trial.outcome.minutes(adult, goal) >= now.least(goal) + 10 }
    }
  }

  claim if result is :fill_holes(trial) {
    as_it_stands is some(now) and trial.outcome.uncovered < now.uncovered
  }

  // Nothing better is missed. No rota that's tried beats the best suggestion, and if none is called
  // fairer, that's because none wins 10 minutes.
  claim every rota: Rota {
    if result is not :keep and is_tried(rota) {
      result.trials().any(trial => evidence.gives_at_most(rota, goal, trial.outcome.least(goal)))
    }
  }

  claim if result is not :fairer(_) and as_it_stands is some(now) {
    every rota: Rota {
      if is_tried(rota) { evidence.gives_at_most(rota, goal, now.least(goal) + 9) }
    }
  }

  // No duty hours at all would leave less uncovered than a suggestion does, or than a plan that's
  // kept. So a plan whose holes could be filled is always offered something.
  claim every duty: Duty {
    every trial in result.trials() { evidence.leaves_at_least(duty, trial.outcome.uncovered) }
  }

  claim if result is :keep and as_it_stands is some(now) {
    every duty: Duty { evidence.leaves_at_least(duty, now.uncovered) }
  }

  now = search.evidence.outcome() else return :keep
  shortlist = shortlist(search, goal)
  prove every duty: Duty {
    every trial in shortlist { evidence.leaves_at_least(duty, trial.outcome.uncovered) }
  } by {
    no_hours_cover_more(evidence, trial, duty)
  }

  fairer = shortlist.filter(trial => is_fairer(trial.outcome, now, goal))
  if not fairer.is_empty() { return :fairer(fairer) }

  fairest = best(shortlist, search.evidence.plan.duty, goal) else return :keep
  if fairest.outcome.uncovered < now.uncovered { :fill_holes(fairest) } else { :keep }
}

// The best rota that each adult starts, with the fairer first. A second handover is more trouble,
// so a rota with one comes last, and only if it beats them both.
fn shortlist(search: Search, goal: Measure) -> List<Trial> {
  spec evidence = search.evidence
  claim every trial in result { trial.is_sound(evidence) }
  claim result.is_empty() == not evidence.has_nights()
  claim every rota: Rota {
    if evidence.has_nights() and is_tried(rota) {
      result.any(trial => evidence.gives_at_most(rota, goal, trial.outcome.least(goal)))
    }
  }

  var found = List<Trial>()
  for done, starter in Adult.all {
    invariant every trial in found { trial.is_sound(evidence) }
    invariant every rota: Rota {
      if evidence.has_nights() and has_one_handover(rota) and Int(rota.adult) < done {
        found.any(trial => evidence.gives_at_most(rota, goal, trial.outcome.least(goal)))
      }
    }

    trials = search.one_handover.of(starter)
    trial = best(trials, search.evidence.plan.duty, goal) else continue
    prove every rota: Rota {
      if has_one_handover(rota) and rota.adult == starter {
        trials[rota.shift.to - 1].rota == rota
          and evidence.gives_at_most(rota, goal, trial.outcome.least(goal))
      }
    }

    prove every other in found {
      if other.duty == trial.duty { other.outcome == trial.outcome }
    }

    if not found.any(other => other.duty == trial.duty) { found.push(trial) }
  }

  found.sort_by(trial => -trial.outcome.least(goal))
  doubles = search.two_handovers.first + search.two_handovers.second
  if best(doubles, search.evidence.plan.duty, goal) is some(trial) {
    prove every rota: Rota {
      if is_middle_shift(rota.shift) {
        evidence.gives_at_most(rota, goal, trial.outcome.least(goal))
      }
    }

    if found.all(other => trial.outcome.least(goal) > other.outcome.least(goal)) {
      found.push(trial)
    }
  }

  found
}
