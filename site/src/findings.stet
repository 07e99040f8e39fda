// What the page makes of the household: the comparison, and the advice that follows from it.
import ./clock
import ./rules/comparison { Measure }
import ./rules/fairer_week
import ./rules/search { Search }
import ./store

// The measure by which someone counts as worse off.
pub var goal = Measure.longest

pub fn choose_goal(measure: Measure) { @goal = measure }

pub live evidence = store.household.evidence(clock.fortnight)
pub live compared = @evidence.nights.count(night => night is not none)
pub live unfinished = clock.fortnight.ended().count(date => store.household.is_unfinished(date))
pub live outcome = @evidence.outcome()

pub live week = store.household.week(clock.fortnight)
pub live week_outcome = @week.outcome()
pub live evening_outcomes = @week.outcomes()

// A search is slow, so each plan's is only made again when its own evidence changes.
live work_evidence = @week.evidence(:work_nights)
live off_evidence = @week.evidence(:nights_off)
live are_plans_alike = @work_evidence == @off_evidence
live work_search = Search(@work_evidence)
live off_search = if @are_plans_alike { @work_search } else { Search(@off_evidence) }

pub live search = if store.household.routine is :work_nights { @work_search } else { @off_search }
pub live cards = fairer_week.cards(@week, @work_search, @off_search, @goal)
