import ./model { average_over, minutes_alone_a_week }
import ./plan { Place }
import ./row { Span }
import ./samples { all_on, hours, lifelike_week, night_of, row_of }

// The first adult has the work nights, and the second the nights off.
fn week_of(nights: List<Night?>) -> Week {
  Week {
    evenings: first_evenings,
    work_plan: all_on(:first),
    off_plan: all_on(:second),
    nights,
    settling: Pair { first: 20, second: 10 },
  }
}

test "at first, Friday and Saturday follow the plan for nights off" {
  week = week_of([])
  expect week.evenings.map(it => week.plan_on(it) == week.off_plan)
    == [false, false, false, false, true, true, false]
}

test "on a turn, the other adult stands in for one who's away, and nobody does if both are" {
  var week = week_of([])
  row.paint(edit week.work_plan.places.second, hours(430, 900), Place.away)
  row.paint(edit week.work_plan.places.first, hours(800, 900), Place.away)

  shifts: List<(Span, Adult?)> = [(hours(430, 800), some(Adult.first)), (hours(800, 900), none)]
  expect week.plan_on(Evening { routine: :work_nights, turn: :second })
    == Plan { ..week.work_plan, duty: row_of(some(Adult.second), shifts) }
}

const swapped_work_night = Evening { routine: :work_nights, turn: :swapped }

test "a swapped evening trades the duty hours, but not nobody's, the beds or the feeds" {
  var week = week_of([])
  (early, late) = (hours(1900, 100), hours(100, 400))
  week.work_plan.duty = row_of(none, [(early, some(Adult.first)), (late, some(Adult.second))])
  row.paint(edit week.work_plan.places.first, hours(2100, 2200), Place.in_bed)
  row.paint(edit week.work_plan.only_feeder, hours(2300, 0), some(Adult.first))

  duty = row_of(none, [(early, some(Adult.second)), (late, some(Adult.first))])
  expect week.plan_on(swapped_work_night) == Plan { ..week.work_plan, duty }
}

test "a swap passes no hours to someone who's away" {
  // The plan has the first adult all night, even while she's away.
  var week = week_of([])
  row.paint(edit week.work_plan.places.first, hours(1900, 2000), Place.away)
  row.paint(edit week.work_plan.places.second, hours(430, 900), Place.away)
  row.paint(edit week.work_plan.places.first, hours(800, 900), Place.away)

  shifts: List<(Span, Adult?)> = [(hours(430, 800), some(Adult.first)), (hours(800, 900), none)]
  expect week.plan_on(swapped_work_night).duty == row_of(some(Adult.second), shifts)
}

fn figures(outcome: Comparison) -> List<Int> {
  Adult.all.flat_map(adult => Measure.all.map(measure => outcome.minutes(adult, measure)))
}

test "the week is rounded once, halves up, and not evening by evening" {
  // Five evenings of 522.5 minutes and two of 540 make 527.5.
  var week = week_of([night_of([(hours(100, 115), :awake)]), Night.slept_through()])
  expect week.outcome()?.rest.first.total == 528

  // Five of 528.33 make 531.67, where five of 528 would make 531.43.
  week.nights.push(Night.slept_through())
  expect week.outcome()?.rest.first.total == 532
}

test "the week's figures, and each evening's, agree with living through them" (seed: Int) {
  week = lifelike_week(seed, each(1, 4))
  (some(whole), some(by_day)) = (week.outcome(), week.outcomes()) else {
    expect week.nights.all(night => night is none)
    return
  }

  expect figures(whole) == average_over(week, week.evenings)
  expect by_day.map(figures) == week.evenings.map(it => average_over(week, [it]))
  expect uncovered_minutes(whole) == minutes_alone_a_week(week)
}
