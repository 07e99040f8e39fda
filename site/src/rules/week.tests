import ./plan { Place }
import ./row { Span }
import ./samples { all_on, hours, row_of }

// The first adult has the work nights, and the second the nights off.
fn split_week(nights: List<Night?>) -> Week {
  Week {
    evenings: first_evenings,
    work_plan: all_on(:first),
    off_plan: all_on(:second),
    nights,
    settling: Pair { first: 20, second: 10 },
  }
}

test "at first, Friday and Saturday follow the plan for nights off" {
  week = split_week([])
  expect week.evenings.map(it => week.plan_on(it) == week.off_plan)
    == [false, false, false, false, true, true, false]
}

test "on a turn, the other adult stands in for one who's away, and nobody does if both are" {
  var week = split_week([])
  row.paint(edit week.work_plan.places.second, hours(430, 900), Place.away)
  row.paint(edit week.work_plan.places.first, hours(800, 900), Place.away)

  shifts: List<(Span, Adult?)> = [(hours(430, 800), some(Adult.first)), (hours(800, 900), none)]
  expect week.plan_on(Evening { routine: :work_nights, turn: :second })
    == Plan { ..week.work_plan, duty: row_of(some(Adult.second), shifts) }
}
