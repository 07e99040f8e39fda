// Each way in which a family can change what they have told the page.
part of household

// What a stroke paints, and on which row.
pub type Ink = baby(Date, Baby) | duty(Adult?) | place(Adult, Place) | only_feeder(Adult?)

pub type Change =
  | paint(Span, Ink)
  | mark_slept_through(Date)
  | mark_unfinished(Date)
  | mark_finished(Date)
  | forget_night(Date)
  // The chart's handover is taken as a suggestion is.
  | take_suggestion(Rota)
  | take_card(Routine, Rota)
  | switch_to(Routine)
  | set_routine(Day, Routine)
  | set_turn(Day, Turn?)
  | set_family(Family)

// `tonight` is the night that's under way, if one is.
pub fn Household.apply(edit self, change: Change, tonight: Date?) {
  // Each edit does what promises.stet says of it.
  claim match change {
    :paint(span, ink) => stroke_promise(old self, self, span, ink, tonight)
    :mark_slept_through(date) => slept_through_promise(old self, self, date)
    :mark_unfinished(date) => unfinished_promise(old self, self, date)
    :mark_finished(date) => finished_promise(old self, self, date)
    :forget_night(date) => not @nights.has(date) and @plan == old @plan
    :take_suggestion(rota) => suggestion_promise(old self, self, rota)
    :take_card(routine, rota) => card_promise(old self, self, routine, rota)
    :switch_to(routine) => switch_promise(old self, self, routine)
    :set_routine(day, routine) =>
      evening_promise(old self, self, day, Evening { ..(old @evenings)[day], routine })
    :set_turn(day, turn) =>
      evening_promise(old self, self, day, Evening { ..(old @evenings)[day], turn })
    :set_family(family) => @family == family and @plan == old @plan
  }

  // A night is only ever peaceful because somebody said that it was.
  claim every date: Date {
    if @is_peaceful(date) {
      (old self).is_peaceful(date) or change == :mark_slept_through(date)
    }
  }

  // An unfinished night only comes to count because somebody said that it's whole.
  claim every date: Date {
    if (old self).is_unfinished(date) and @nights.has(date) and not @is_unfinished(date) {
      change == :mark_finished(date) or change == :mark_slept_through(date)
    }
  }

  // Each part of a household is only changed by the edits that are about it.
  claim every date: Date {
    change.is_about(date) or @nights.get(date) == (old @nights).get(date)
  }

  claim change is :switch_to(_) | :take_card(_, _)
    or @routine == old @routine and @other_plan == old @other_plan
  claim change is :set_routine(_, _) | :set_turn(_, _) or @evenings == old @evenings
  claim change is :set_family(_) or @family == old @family

  // A family's own nights never turn into the example.
  claim @is_example == old @is_example

  match change {
    :paint(span, :baby(date, baby)) =>
      @set_night(date, night.painted(@nights.get(date), span, baby, date == tonight))
    :paint(span, :duty(adult)) => row.paint(edit @plan.duty, span, adult)
    :paint(span, :place(adult, place)) => row.paint(edit @plan.places.of(adult), span, place)
    :paint(span, :only_feeder(adult)) => row.paint(edit @plan.only_feeder, span, adult)
    :mark_slept_through(date) => @set_night(date, Night.slept_through())
    :mark_unfinished(date) => if @has_waking(date) { @set_unfinished(date, true) }
    :mark_finished(date) => @set_unfinished(date, false)
    :forget_night(date) => @set_night(date, none)
    :take_suggestion(rota) => @plan = rota.applied_to(@plan)
    :take_card(routine, rota) => {
      @bring_into_view(routine)
      @plan = rota.applied_to(@plan)
    }
    :switch_to(routine) => if routine != @routine { @bring_into_view(routine) }
    :set_routine(day, routine) => @evenings[day].routine = routine
    :set_turn(day, turn) => @evenings[day].turn = turn
    :set_family(family) => @family = family
  }
}

// From here on each routine has a plan of its own, which is the one that it was using.
fn Household.bring_into_view(edit self, routine: Routine) {
  (@plan, @other_plan) = (@plan_for(routine, @plan), some(@plan_for(routine.other(), @plan)))
  @routine = routine
}

fn Household.set_night(edit self, date: Date, take night: Night?) {
  if night is some(recorded) { @nights[date] = recorded } else { @nights.swap_remove(date) }
}

fn Household.set_unfinished(edit self, date: Date, is_unfinished: Bool) {
  if edit @nights.get(date) is some(night) { night.is_unfinished = is_unfinished }
}
