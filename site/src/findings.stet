// What the page makes of the household: the comparison, and the advice that follows from it.
import ./rules/comparison { Measure }
import ./rules/suggestions { Search }
import ./store

// The measure by which someone counts as worse off.
pub var goal = Measure.longest

pub fn choose_goal(measure: Measure) { @goal = measure }

pub live evidence = store.household.evidence(store.fortnight)
pub live unfinished = store.fortnight.ended().count(date => store.household.is_unfinished(date))
pub live outcome = @evidence.outcome()
pub live search = Search(@evidence)

pub live week = store.household.week(store.fortnight)
pub live week_outcome = @week.outcome()
pub live evening_outcomes = @week.outcomes()
