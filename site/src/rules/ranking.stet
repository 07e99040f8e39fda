// Which of two sets of duty hours is fairer, and by how much that has to be to matter.
import ./comparison { Comparison, Measure }
import ./plan { Adult, Duty }
import ./rota
import ./row { quarters }
import ./search { Trial }

// A change has to win this many minutes a night to be worth suggesting.
pub const worthwhile_minutes = 10

pub fn best(trials: [Trial], current: Duty, goal: Measure) -> Trial? {
  claim (result is none) == trials.is_empty()
  claim if result is some(chosen) {
    trials.any(trial => identical(trial, chosen))
      and trials.all(trial => trial.outcome.least(goal) <= chosen.outcome.least(goal))
  }

  trials.max_by(trial => rank(trial.duty, trial.outcome, current, goal))
}

// The hours that rank highest leave the worse-off adult with the most. Ties go to those that are
// best for the other adult, then to the kinder by the other measure, no needless handovers, the
// smallest change from the current hours, and the most even.
pub fn rank(
  duty: Duty,
  outcome: Comparison,
  current: Duty,
  goal: Measure,
) -> ((Int, Int, Int), Int, Int, Int) {
  (
    fairness(outcome, goal),
    -max(1, rota.handovers(duty).size),
    quarters_in_common(duty, current),
    min(duty.count(it => it == Adult.first), duty.count(it => it == Adult.second)),
  )
}

pub fn fairness(outcome: Comparison, goal: Measure) -> (Int, Int, Int) {
  (
    outcome.least(goal),
    outcome.minutes(:first, goal) + outcome.minutes(:second, goal),
    outcome.least(if goal is :longest { :total } else { :longest }),
  )
}

fn quarters_in_common(a: Duty, b: Duty) -> Int {
  var same = 0
  for quarter in 0..quarters {
    if a[quarter] == b[quarter] { same += 1 }
  }

  same
}

pub fn is_fairer(outcome: Comparison, than: Comparison, goal: Measure) -> Bool {
  outcome.least(goal) >= than.least(goal) + worthwhile_minutes
}

pub fn is_less_fair(outcome: Comparison, than: Comparison, goal: Measure) -> Bool {
  outcome.least(goal) <= than.least(goal) - worthwhile_minutes
}
