// Compares the same nights under one set of duty hours after another. Each set that a search tries
// is much like the last, so a night is only replayed if it has a waking where they differ.
import ./comparison { Comparison, compare, compare_one }
import ./night { Night }
import ./plan { Duty, Plan }
import ./row { Quarter, quarters }
import ./suggestions { Evidence }

// `outcomes` has each recorded night's own figures, under the `latest` plan.
pub type Replayer {
  pub readonly evidence: Evidence,
  recorded: List<Night>,
  latest: Plan,
  outcomes: List<Comparison>,
}
  claim @recorded == @evidence.nights.filter_map(night => night)
  claim @latest == Plan { ..@evidence.plan, duty: @latest.duty }
  claim @outcomes.size == @recorded.size
  claim every i, night in @recorded {
    @outcomes[i] == compare_one(night, @latest, @evidence.settling)
  }

pub fn Replayer.new(evidence: Evidence) -> Replayer {
  recorded = evidence.nights.filter_map(night => night)
  outcomes = recorded.map(night => compare_one(night, evidence.plan, evidence.settling))
  Replayer { evidence, recorded, latest: evidence.plan, outcomes }
}

pub fn Replayer.outcome_with(edit self, duty: Duty) -> Comparison? {
  claim @evidence == old @evidence
  claim result == compare(@evidence.nights, Plan { ..@evidence.plan, duty }, @evidence.settling)

  changed = differences(@latest.duty, duty)
  @latest.duty = duty
  for i, night in @recorded {
    if changed.any(quarter => night.baby[quarter] is not :asleep) {
      @outcomes[i] = compare_one(night, @latest, @evidence.settling)
    }
  }

  if @outcomes.is_empty() { none } else { comparison.pooled(@outcomes) }
}

fn differences(a: Duty, b: Duty) -> List<Quarter> {
  claim every quarter: Quarter { result.has(quarter) == (a[quarter] != b[quarter]) }

  var found = List<Quarter>()
  for quarter in 0..quarters {
    if a[quarter] != b[quarter] { found.push(quarter) }
  }

  found
}
