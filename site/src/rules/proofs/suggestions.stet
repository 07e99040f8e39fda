part of suggestions

// A rota covers every waking that any hours could, in each quarter hour and so over all the nights.
proof fn no_hours_cover_more(evidence: Evidence, trial: Trial, duty: Duty) {
  require trial.is_sound(evidence)
  claim evidence.leaves_at_least(duty, trial.outcome.uncovered)

  staffed = trial.rota.applied_to(evidence.plan)
  other = Plan { ..evidence.plan, duty }
  prove every night: Night {
    comparison.quarters_uncovered(night, staffed) <= comparison.quarters_uncovered(night, other)
  }
}
