// Tries each rota that the page might offer on the recorded nights.
import ./comparison { Comparison, compare }
import ./evidence { Evidence }
import ./plan { Adult, Duty, Pair }
import ./replayer { Replayer }
import ./rota { Rota }
import ./row { Span, quarters }

// A rota, its duty hours, and how the recorded nights would have gone under that one plan.
pub data Trial { rota: Rota, duty: Duty, outcome: Comparison }

pub spec fn is_tried(rota: Rota) -> Bool { has_one_handover(rota) or is_middle_shift(rota.shift) }

pub spec fn has_one_handover(rota: Rota) -> Bool { rota.shift.from == 0 }

// A shift that has a handover at each end, both on the hour or the half hour.
pub spec fn is_middle_shift(shift: Span) -> Bool {
  0 < shift.from and shift.to < quarters and shift.from % 2 == 0 and shift.to % 2 == 0
}

// The trial's hours are staffed, and its figures are those of the plan that its rota would make.
pub spec fn Trial.is_sound(self, evidence: Evidence) -> Bool {
  changed = @rota.applied_to(evidence.plan)
  rota.is_staffed(@duty, evidence.plan)
    and @duty == changed.duty
    and compare(evidence.nights, changed, evidence.settling) == @outcome
}

// Both lists are sound, and have the same shifts in the same order, each for the other adult.
pub spec fn are_opposites(evidence: Evidence, trials: [Trial], opposites: [Trial]) -> Bool {
  trials.size == opposites.size and every i in 0..trials.size {
    trials[i].is_sound(evidence)
      and opposites[i].is_sound(evidence)
      and opposites[i].rota == trials[i].rota.opposite()
  }
}

fn try_rota(evidence: Evidence, rota: Rota, edit replayer: Replayer) -> Trial? {
  proved require replayer.evidence == evidence
  claim replayer.evidence == evidence
  claim (result is not none) == evidence.has_nights()
  claim if result is some(trial) { trial.rota == rota and trial.is_sound(evidence) }

  duty = rota.applied_to(evidence.plan).duty
  outcome = try replayer.outcome_with(duty)
  Trial { rota, duty, outcome }
}

// A trial for each of these shifts, with `adult` taking it.
fn try_shifts(evidence: Evidence, adult: Adult, shifts: [Span]) -> List<Trial> {
  claim every trial in result { trial.is_sound(evidence) }
  claim result.size == if evidence.has_nights() { shifts.size } else { 0 }
  claim every i, trial in result { trial.rota == Rota { adult, shift: shifts[i] } }

  var trials = List<Trial>(), replayer = Replayer(evidence)
  for i, shift in shifts {
    invariant trials.size == if evidence.has_nights() { i } else { 0 }

    if try_rota(evidence, Rota { adult, shift }, edit replayer) is some(trial) {
      trials.push(trial)
    }
  }

  trials
}

// The night's first shift, up to each time at which it could be handed over, from the earliest.
fn first_shifts() -> List<Span> {
  claim result.size == quarters
  claim every i, shift in result { shift.from == 0 and shift.to == i + 1 }

  List.filled_by(quarters, i => Span { from: 0, to: i + 1 })
}

// These only begin and end on the hour and the half hour, since there are so many.
fn middle_shifts() -> List<Span> {
  claim every shift: Span { result.has(shift) == is_middle_shift(shift) }

  var shifts = List<Span>()
  for from in 1..quarters / 2 {
    for to in from + 1..quarters / 2 {
      // The list has just the shifts that come before this one.
      invariant every shift: Span {
        shifts.has(shift)
          == (is_middle_shift(shift)
            and (shift.from < 2 * from or shift.from == 2 * from and shift.to < 2 * to))
      }

      shifts.push(Span { from: 2 * from, to: 2 * to })
    }
  }

  shifts
}

// A trial of every rota that the page tries. They're most of the work that follows a stroke, so
// they're made once and shared.
pub type Search {
  pub readonly evidence: Evidence,
  // These are by the adult who starts.
  pub readonly one_handover: Pair<List<Trial>>,
  // These are by the adult who takes the middle shift.
  pub readonly two_handovers: Pair<List<Trial>>,
}
  claim every starter: Adult {
    trials = @one_handover.of(starter)
    trials.size == (if @evidence.has_nights() { quarters } else { 0 })
      and every i, trial in trials {
        trial.is_sound(@evidence)
          and trial.rota.adult == starter
          and trial.rota.shift.from == 0
          and trial.rota.shift.to == i + 1
      }
  }
  claim are_opposites(@evidence, @two_handovers.first, @two_handovers.second)
  claim every rota: Rota {
    if @evidence.has_nights() and is_middle_shift(rota.shift) {
      @two_handovers.of(rota.adult).any(trial => trial.rota == rota)
    }
  }

pub fn Search.new(evidence: Evidence) -> Search {
  (first, middle) = (first_shifts(), middle_shifts())
  Search {
    evidence,
    one_handover: Pair {
      first: try_shifts(evidence, :first, first),
      second: try_shifts(evidence, :second, first),
    },
    two_handovers: Pair {
      first: try_shifts(evidence, :first, middle),
      second: try_shifts(evidence, :second, middle),
    },
  }
}

pub fn Search.with_either_starter(self) -> List<Trial> {
  claim every trial in result { trial.is_sound(@evidence) and has_one_handover(trial.rota) }
  claim every rota: Rota {
    if @evidence.has_nights() and has_one_handover(rota) { result.any(trial => trial.rota == rota) }
  }

  prove every rota: Rota {
    if @evidence.has_nights() and has_one_handover(rota) {
      @one_handover.of(rota.adult)[rota.shift.to - 1].rota == rota
    }
  }

  @one_handover.first + @one_handover.second
}
