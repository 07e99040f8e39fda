// What each edit promises of the household after it. `Household.apply` claims all of these. None of
// this is built, and it's kept apart from the code that it checks.
part of household

spec fn stroke_promise(
  before: Household,
  after: Household,
  span: Span,
  ink: Ink,
  tonight: Date?,
) -> Bool {
  // A stroke fills its own span, and leaves the rest of its row, and every other row, as it was.
  fills_its_span = every other: Ink {
    every quarter: Quarter {
      after.shows(other, quarter)
        == if span.has(quarter) and are_for_one_row(ink, other) {
          other == ink
        } else {
          before.shows(other, quarter)
        }
    }
  }

  // Tonight's first waking makes it unfinished, and no other stroke changes a recorded night's
  // mark.
  has_the_right_mark = if ink is :baby(date, _) and after.nights.has(date) {
    after.is_unfinished(date)
      == (before.is_unfinished(date)
        or date == tonight and after.has_waking(date) and not before.has_waking(date))
  }

  // Painting sleep on a night that was slept through doesn't make it unrecorded.
  stays_peaceful = if ink is :baby(date, :asleep) and before.is_peaceful(date) {
    after.is_peaceful(date)
  }

  fills_its_span and has_the_right_mark and stays_peaceful
}

spec fn slept_through_promise(before: Household, after: Household, date: Date) -> Bool {
  after.is_peaceful(date) and not after.is_unfinished(date) and after.plan == before.plan
}

// Only a night that has a waking can be marked as unfinished.
spec fn unfinished_promise(before: Household, after: Household, date: Date) -> Bool {
  after.is_unfinished(date) == (before.has_waking(date) or before.is_unfinished(date))
    and are_painted_alike(before, after)
}

spec fn finished_promise(before: Household, after: Household, date: Date) -> Bool {
  not after.is_unfinished(date) and are_painted_alike(before, after)
}

spec fn suggestion_promise(before: Household, after: Household, rota: Rota) -> Bool {
  duty = after.plan.duty
  changes_only_the_duty_hours =
    identical(after, Household { ..before, plan: Plan { ..before.plan, duty } })

  // They're the rota's hours, and put nobody on duty while they're away.
  has_the_rotas_hours = duty == rota.applied_to(before.plan).duty and is_staffed(duty, after.plan)

  // It gives the very hours and figures that the suggestion showed, and the week too.
  gives_its_figures = every fortnight: Fortnight {
    if before.evidence(fortnight) returns evidence {
      every trial: Trial {
        if trial.rota == rota and trial.is_sound(evidence) {
          duty == trial.duty
            and compare(evidence.nights, after.plan, after.family.settling) == trial.outcome
        }
      }
    }
  }

  gives_its_week = every fortnight: Fortnight {
    if before.week_after(rota, fortnight) returns shown { after.week(fortnight) == shown }
  }

  changes_only_the_duty_hours and has_the_rotas_hours and gives_its_figures and gives_its_week
}

spec fn card_promise(before: Household, after: Household, routine: Routine, rota: Rota) -> Bool {
  // The other routine keeps the hours that it had, even if it was following this one's plan.
  changes_only_its_duty_hours = every each: Routine {
    used = before.own_plan(each) else before.plan
    after.own_plan(each) == if each == routine { rota.applied_to(used) } else { used }
  }

  gives_its_week = every fortnight: Fortnight {
    if before.week(fortnight) returns week {
      after.week(fortnight) == week.with_rota(routine, rota)
    }
  }

  after.routine == routine and changes_only_its_duty_hours and gives_its_week
}

spec fn switch_promise(before: Household, after: Household, routine: Routine) -> Bool {
  // A routine with no plan starts from the one that was in view.
  shows_its_plan = after.plan == (before.own_plan(routine) else before.plan)
  keeps_the_other_plan = every each: Routine {
    each == routine or after.own_plan(each) == before.own_plan(each)
  }

  keeps_the_week = every fortnight: Fortnight {
    if before.week(fortnight) returns week { after.week(fortnight) == week }
  }

  after.routine == routine and shows_its_plan and keeps_the_other_plan and keeps_the_week
}

// Setting an evening's kind or its turn changes that one evening, and nothing else.
spec fn evening_promise(before: Household, after: Household, day: Day, evening: Evening) -> Bool {
  identical(after, Household { ..before, evenings: after.evenings }) and every each: Day {
    after.evenings[each] == if each == day { evening } else { before.evenings[each] }
  }
}

// Nothing that's painted differs, on any night or in the plan.
spec fn are_painted_alike(before: Household, after: Household) -> Bool {
  after.plan == before.plan and every date: Date {
    after.nights.get(date)?.baby == before.nights.get(date)?.baby
  }
}

pub spec fn Household.is_peaceful(self, date: Date) -> Bool {
  @nights.get(date) is some(night) and night.is_peaceful()
}

// A routine's own plan, which is none while it's following the other's.
spec fn Household.own_plan(self, routine: Routine) -> Plan? {
  if routine == @routine { @plan } else { @other_plan }
}

// Whether a quarter hour has this ink, on the row that the ink is for. An unrecorded night is
// blank.
spec fn Household.shows(self, ink: Ink, quarter: Quarter) -> Bool {
  match ink {
    :baby(date, baby) => baby == (@nights.get(date)?.baby[quarter] else :asleep)
    :duty(adult) => @plan.duty[quarter] == adult
    :place(:first, place) => @plan.places.first[quarter] == place
    :place(:second, place) => @plan.places.second[quarter] == place
    :only_feeder(adult) => @plan.only_feeder[quarter] == adult
  }
}

spec fn are_for_one_row(ink: Ink, other: Ink) -> Bool {
  match ink {
    :baby(date, _) => other is :baby(other_date, _) and other_date == date
    :duty(_) => other is :duty(_)
    :place(adult, _) => other is :place(other_adult, _) and other_adult == adult
    :only_feeder(_) => other is :only_feeder(_)
  }
}

spec fn Change.is_about(self, date: Date) -> Bool {
  match self {
    :paint(_, :baby(its_date, _)) | :mark_slept_through(its_date) | :forget_night(its_date) =>
      its_date == date
    :mark_unfinished(its_date) | :mark_finished(its_date) => its_date == date
    else => false
  }
}
