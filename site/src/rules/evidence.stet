// The nights and one plan, which is all that the verdict and the suggestions go by.
import ./comparison { Comparison, Measure, compare }
import ./night { Night }
import ./plan { Duty, Pair, Plan }
import ./rota { Rota }
import ./sleep { Settling }

// Everything that a comparison is worked out from.
pub data Evidence { nights: List<Night?>, plan: Plan, settling: Pair<Settling> }

pub fn Evidence.outcome(self) -> Comparison? { compare(@nights, @plan, @settling) }

pub spec fn Evidence.has_nights(self) -> Bool { @nights.any(night => night is not none) }

// Whether the worse-off adult gets no more than this under a rota.
pub spec fn Evidence.gives_at_most(self, rota: Rota, goal: Measure, minutes: Int) -> Bool {
  if compare(@nights, rota.applied_to(@plan), @settling) returns some(outcome) {
    outcome.least(goal) <= minutes
  }
}

// Whether these duty hours leave at least this many waking quarter hours uncovered.
pub spec fn Evidence.leaves_at_least(self, duty: Duty, uncovered: Int) -> Bool {
  changed = Plan { ..@plan, duty }
  comparison.sum_of_recorded(@nights, it => comparison.quarters_uncovered(it, changed)) >= uncovered
}
