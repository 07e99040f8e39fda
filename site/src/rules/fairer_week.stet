// Finds the duty hours for each plan that are fairest over the whole week.
import ./comparison { Comparison, Measure }
import ./plan { Adult, Duty, Pair }
import ./ranking { fairness, is_fairer, rank }
import ./rota { Rota }
import ./row
import ./search { Search, Trial, are_opposites, has_one_handover, is_tried }
import ./week { Evening, Routine, Week, days }

// New duty hours for one plan, and how the whole week would go with them.
pub data Card { routine: Routine, rota: Rota, duty: Duty, week_outcome: Comparison }

// The card's hours are staffed, and its figures are those of the week that its rota would make.
pub spec fn Card.is_sound(self, week: Week) -> Bool {
  rota.is_staffed(@duty, week.plan(@routine))
    and @duty == @rota.applied_to(week.plan(@routine)).duty
    and if week.with_rota(@routine, @rota).outcome() returns outcome { outcome == @week_outcome }
}

// Whether the week's worse-off adult gets no more than this, if one plan has a rota's hours.
spec fn gives_at_most(
  week: Week,
  routine: Routine,
  rota: Rota,
  goal: Measure,
  minutes: Int,
) -> Bool {
  if week.with_rota(routine, rota).outcome() returns some(outcome) {
    outcome.least(goal) <= minutes
  }
}

pub fn cards(week: Week, work: Search, off: Search, goal: Measure) -> List<Card> {
  require work.evidence == week.evidence(:work_nights), off.evidence == week.evidence(:nights_off)
  claim every card in result { card.is_sound(week) }

  // There's at most one for each plan, and the fairer comes first.
  claim result.size <= 2
  claim if result is [first, second] {
    first.routine != second.routine
      and first.week_outcome.least(goal) >= second.week_outcome.least(goal)
  }

  // A card gives the worse-off adult more, and doesn't just swap who suffers.
  claim every card in result {
    week.outcome() is some(now) and every adult: Adult {
      card.week_outcome.minutes(adult, goal) >= now.least(goal) + 10
    }
  }

  // No rota that's tried beats a card, and one with two handovers beats every single one.
  claim every card in result { card.is_fairest(week, goal) }

  // If a plan has no card, that's because no rota wins 10 minutes.
  claim every routine: Routine {
    if week.outcome() is some(now) and not result.any(card => card.routine == routine) {
      every rota: Rota {
        if is_tried(rota) {
          gives_at_most(week, routine, rota, goal, now.least(goal) + 9)
        }
      }
    }
  }

  now = week.outcome() else return []
  var found = [fairest(week, :work_nights, work, goal), fairest(week, :nights_off, off, goal)]
    .filter_map(card => card)
    .filter(card => is_fairer(card.week_outcome, now, goal))

  if found is [first, second]
      and fairness(second.week_outcome, goal) > fairness(first.week_outcome, goal) {
    found.reverse()
  }

  found
}

spec fn Card.is_fairest(self, week: Week, goal: Measure) -> Bool {
  least = @week_outcome.least(goal)
  every rota: Rota {
    is_simpler = has_one_handover(rota) and not has_one_handover(@rota)
    if is_tried(rota) {
      gives_at_most(week, @routine, rota, goal, if is_simpler { least - 1 } else { least })
    }
  }
}

fn fairest(week: Week, routine: Routine, search: Search, goal: Measure) -> Card? {
  proved require search.evidence == week.evidence(routine)
  claim (result is none) == week.nights.all(night => night is none)
  claim if result is some(card) { card.routine == routine and card.is_sound(week) }
  claim if result is some(card) { card.is_fairest(week, goal) }

  evenings = try week.outcomes()
  singles = over_the_week(week, evenings, routine, search.one_handover)
  doubles = over_the_week(week, evenings, routine, search.two_handovers)
  single = best_card(singles, week.plan(routine).duty, goal) else panic("no handover was tried")
  prove every rota: Rota {
    if has_one_handover(rota) {
      singles[Int(rota.adult) * row.quarters + rota.shift.to - 1].rota == rota
        and gives_at_most(week, routine, rota, goal, single.week_outcome.least(goal))
    }
  }

  double =
    best_card(doubles, week.plan(routine).duty, goal) else panic("no second handover was tried")
  prove every rota: Rota {
    if is_tried(rota) and not has_one_handover(rota) {
      doubles.any(card => card.rota == rota)
        and gives_at_most(week, routine, rota, goal, double.week_outcome.least(goal))
    }
  }

  if double.week_outcome.least(goal) > single.week_outcome.least(goal) { double } else { single }
}

fn best_card(candidates: [Card], current: Duty, goal: Measure) -> Card? {
  claim (result is none) == candidates.is_empty()
  claim if result is some(chosen) {
    candidates.any(card => identical(card, chosen))
      and candidates.all(card => card.week_outcome.least(goal) <= chosen.week_outcome.least(goal))
  }

  candidates.max_by(card => rank(card.duty, card.week_outcome, current, goal))
}

// Makes a card of each of a plan's trials.
fn over_the_week(
  week: Week,
  evenings: [Comparison],
  routine: Routine,
  trials: Pair<List<Trial>>,
) -> List<Card> {
  proved require week.has_outcomes(evenings)
  proved require are_opposites(week.evidence(routine), trials.first, trials.second)
  claim result.size == 2 * trials.first.size
  claim every card in result { card.routine == routine and card.is_sound(week) }
  claim every adult: Adult {
    every i, trial in trials.of(adult) {
      result[Int(adult) * trials.first.size + i].rota == trial.rota
    }
  }

  var found = List<Card>()
  for adult in Adult.all {
    for i, trial in trials.of(adult) {
      opposite = trials.of(adult.other())[i]
      week_outcome = outcome_with(week, evenings, routine, trial, opposite)
      found.push(Card { routine, rota: trial.rota, duty: trial.duty, week_outcome })
    }
  }

  found
}

// No night is replayed for this. An evening either stays as it is, or has the trial's hours, or
// swaps them, which gives the hours of the opposite rota's trial.
fn outcome_with(
  week: Week,
  evenings: [Comparison],
  routine: Routine,
  trial: Trial,
  opposite: Trial,
) -> Comparison {
  proved require week.has_outcomes(evenings), trial.is_sound(week.evidence(routine))
  proved require opposite.is_sound(week.evidence(routine)), opposite.rota == trial.rota.opposite()
  spec changed = week.with_rota(routine, trial.rota)
  claim if changed.outcome() returns outcome { outcome == result }

  outcomes: List<Comparison> = List.filled_by(days, day => {
    evening = week.evenings[day]
    match evening.turn {
      none if evening.routine == routine => trial.outcome
      some(:swapped) if evening.routine == routine => opposite.outcome
      else => evenings[day]
    }
  })

  // An adult's night takes no notice of its plan's duty hours, so these are the changed week's own
  // evenings.
  proof rota.swaps_to_its_opposite(trial.rota, week.plan(routine))
  prove changed.has_outcomes(outcomes)
  prove if changed.outcomes() returns some(replayed) { identical(replayed, outcomes) }
  comparison.pooled(outcomes)
}
