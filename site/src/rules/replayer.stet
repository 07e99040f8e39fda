// Compares the same nights under one set of duty hours after another. Each set that a search tries
// is much like the last, so a night is only replayed if it has a waking where they differ.
import ./comparison { Comparison, compare, compare_each, compare_one, recorded_of }
import ./evidence { Evidence }
import ./night { Night }
import ./plan { Duty, Pair, Plan }
import ./row { Quarter, quarters }
import ./sleep { Settling }

part proofs/replayer

// `outcomes` has each recorded night's own figures, under the `latest` plan.
pub type Replayer {
  pub readonly evidence: Evidence,
  recorded: List<Night>,
  latest: Plan,
  outcomes: List<Comparison>,
}
  claim @recorded == recorded_of(@evidence.nights)
  claim @latest == Plan { ..@evidence.plan, duty: @latest.duty }
  claim @outcomes.size == @recorded.size
  claim every i, night in @recorded {
    @outcomes[i] == compare_one(night, @latest, @evidence.settling)
  }

pub fn Replayer.new(evidence: Evidence) -> Replayer {
  recorded = recorded_of(evidence.nights)
  outcomes = compare_each(recorded, evidence.plan, evidence.settling)
  Replayer { evidence, recorded, latest: evidence.plan, outcomes }
}

pub fn Replayer.outcome_with(edit self, duty: Duty) -> Comparison? {
  claim @evidence == old @evidence
  claim result == compare(@evidence.nights, Plan { ..@evidence.plan, duty }, @evidence.settling)

  changed = differences(@latest.duty, duty)
  spec before = @latest
  @latest.duty = duty
  for i, night in @recorded {
    invariant @outcomes.size == @recorded.size
    invariant every j, it in @recorded {
      @outcomes[j] == compare_one(it, if j < i { @latest } else { before }, @evidence.settling)
    }

    if changed.any(quarter => night.baby[quarter] is not :asleep) {
      @outcomes[i] = compare_one(night, @latest, @evidence.settling)
    } else {
      proof only_wakings_matter(night, before, @latest, @evidence.settling)
    }
  }

  prove identical(@outcomes, compare_each(@recorded, @latest, @evidence.settling))
  if @outcomes.is_empty() { none } else { comparison.pooled(@outcomes) }
}

fn differences(a: Duty, b: Duty) -> List<Quarter> {
  claim every quarter: Quarter { result.has(quarter) == (a[quarter] != b[quarter]) }

  var found = List<Quarter>()
  for quarter in 0..quarters {
    if a[quarter] != b[quarter] { found.push(quarter) }
  }

  found
}
