// Everything that a family tells the page, and each way in which they can change it.
import json { Json }
import time { Date }
import ./calendar { Fortnight }
import ./comparison { compare }
import ./night { Baby, Night }
import ./plan { Adult, Pair, Place, Plan }
import ./rota { Rota }
import ./row { Quarter, Span, quarters }
import ./sleep { Settling }
import ./suggestions { Evidence, Trial }
import ./week { Day, Evening, Evenings, Turn, Week, first_evenings }

pub data Family { baby: Text, names: Pair<Text>, settling: Pair<Settling> }

// The adults' hours differ with their work, though the baby's don't. So there's a plan for each.
pub type Routine = work_nights | nights_off

pub fn Routine.other(self) -> Routine {
  if self is :work_nights { :nights_off } else { :work_nights }
}

pub data Household {
  family: Family,
  // A date that isn't here is unrecorded.
  nights: Map<Date, Night>,
  // `plan` is for the routine that's in view. The other has none until nights off are first
  // viewed, or a card is taken.
  routine: Routine = :work_nights,
  plan: Plan,
  other_plan: Plan? = none,
  evenings: Evenings = first_evenings,
  is_example: Bool,
}

pub Household is Json

// There are no nights yet and nobody is on duty. Both adults are in bed from 10 pm to 7 am.
pub fn Household.new(family: Family) -> Household {
  var places = [Place.up; quarters]
  row.paint(edit places, Span { from: 12, to: 48 }, :in_bed)
  plan = Plan {
    duty: [none; quarters],
    places: Pair { first: places, second: places },
    only_feeder: [none; quarters],
  }

  Household { family, nights: Map(), plan, is_example: false }
}

pub fn Household.is_unfinished(self, date: Date) -> Bool {
  claim result == (@nights.get(date) is some(night) and night.is_unfinished)

  @nights.get(date)?.is_unfinished else false
}

// The night that any figure for this date is worked out from.
pub fn Household.finished_night(self, date: Date) -> Night? {
  if @is_unfinished(date) { none } else { @nights.get(date) }
}

pub fn Household.evidence(self, fortnight: Fortnight) -> Evidence {
  // Each of the 14 nights up to last night is what was recorded for its date. It's none if that's
  // nothing, or is unfinished.
  claim result.nights.size == 14
  claim every date: Date {
    nights_ago = fortnight.last_night.day_number() - date.day_number()
    if 0 <= nights_ago < 14 {
      result.nights[13 - nights_ago] == if @is_unfinished(date) { none } else { @nights.get(date) }
    }
  }

  // No night is made up, so one is only compared as peaceful if it was recorded as peaceful.
  claim every found in result.nights {
    if found is some(night) {
      not night.is_unfinished and any _, recorded in @nights { recorded == night }
    }
  }

  claim result.plan == @plan and result.settling == @family.settling

  nights: List<Night?> = fortnight.ended().map(date => @finished_night(date))
  Evidence { nights, plan: @plan, settling: @family.settling }
}

pub fn Household.week(self, fortnight: Fortnight) -> Week {
  claim result.nights == @evidence(fortnight).nights
  claim result.evenings == @evenings and result.settling == @family.settling
  claim result.work_plan == (@own_plan(:work_nights) else @plan)
  claim result.off_plan == (@own_plan(:nights_off) else result.work_plan)

  @week_with(@plan, fortnight)
}

// The week as it would be if the plan in view had a rota's duty hours.
pub fn Household.week_after(self, rota: Rota, fortnight: Fortnight) -> Week {
  @week_with(rota.applied_to(@plan), fortnight)
}

fn Household.week_with(self, in_view: Plan, fortnight: Fortnight) -> Week {
  Week {
    evenings: @evenings,
    work_plan: @plan_for(:work_nights, in_view),
    off_plan: @plan_for(:nights_off, in_view),
    nights: @evidence(fortnight).nights,
    settling: @family.settling,
  }
}

// A routine that has no plan of its own follows the one in view.
fn Household.plan_for(self, routine: Routine, in_view: Plan) -> Plan {
  if routine == @routine { in_view } else { @other_plan else in_view }
}

// Erasing an unfinished night changes nothing that the figures and suggestions are made from.
pub proof fn unfinished_counts_as_unrecorded(
  household: Household,
  date: Date,
  fortnight: Fortnight,
) {
  require household.is_unfinished(date)
  claim if household.evidence(fortnight) returns evidence {
    household.with_erased(date).evidence(fortnight) == evidence
  }

  prove every other: Date {
    household.finished_night(other) == household.with_erased(date).finished_night(other)
  }
}

spec fn Household.with_erased(self, date: Date) -> Household {
  var erased = self
  erased.apply(:forget_night(date), none)
  erased
}

// What a stroke paints, and on which row.
pub type Ink = baby(Date, Baby) | duty(Adult?) | place(Adult, Place) | only_feeder(Adult?)

pub type Change =
  | paint(Span, Ink)
  | mark_slept_through(Date)
  | mark_unfinished(Date)
  | mark_finished(Date)
  | forget_night(Date)
  // The chart's handover is taken as a suggestion is.
  | take_suggestion(Rota)
  | take_card(Routine, Rota)
  | switch_to(Routine)
  | set_routine(Day, Routine)
  | set_turn(Day, Turn?)
  | set_family(Family)

pub spec fn Household.is_peaceful(self, date: Date) -> Bool {
  @nights.get(date) is some(night) and night.is_peaceful()
}

pub fn Household.has_waking(self, date: Date) -> Bool {
  claim result == any quarter: Quarter { not @shows(:baby(date, :asleep), quarter) }

  @nights.get(date) is some(night) and not night.is_peaceful()
}

// A routine's own plan, which is none while it's following the other's.
spec fn Household.own_plan(self, routine: Routine) -> Plan? {
  if routine == @routine { @plan } else { @other_plan }
}

// Whether a quarter hour has this ink, on the row that the ink is for. An unrecorded night is
// blank.
spec fn Household.shows(self, ink: Ink, quarter: Quarter) -> Bool {
  match ink {
    :baby(date, baby) => baby == (@nights.get(date)?.baby[quarter] else :asleep)
    :duty(adult) => @plan.duty[quarter] == adult
    :place(:first, place) => @plan.places.first[quarter] == place
    :place(:second, place) => @plan.places.second[quarter] == place
    :only_feeder(adult) => @plan.only_feeder[quarter] == adult
  }
}

spec fn are_for_one_row(ink: Ink, other: Ink) -> Bool {
  match ink {
    :baby(date, _) => other is :baby(other_date, _) and other_date == date
    :duty(_) => other is :duty(_)
    :place(adult, _) => other is :place(other_adult, _) and other_adult == adult
    :only_feeder(_) => other is :only_feeder(_)
  }
}

spec fn Change.is_about(self, date: Date) -> Bool {
  match self {
    :paint(_, :baby(its_date, _)) | :mark_slept_through(its_date) | :forget_night(its_date) =>
      its_date == date
    :mark_unfinished(its_date) | :mark_finished(its_date) => its_date == date
    else => false
  }
}

// `tonight` is the night that's under way, if one is.
pub fn Household.apply(edit self, change: Change, tonight: Date?) {
  // A night is only ever peaceful because somebody said that it was.
  claim every date: Date {
    if @is_peaceful(date) {
      (old self).is_peaceful(date) or change == :mark_slept_through(date)
    }
  }

  // An unfinished night only comes to count because somebody said that it's whole.
  claim every date: Date {
    if (old self).is_unfinished(date) and @nights.has(date) and not @is_unfinished(date) {
      change == :mark_finished(date) or change == :mark_slept_through(date)
    }
  }

  // Tonight's first waking makes it unfinished, and no other stroke changes a recorded night's
  // mark.
  claim if change is :paint(_, :baby(date, _)) and @nights.has(date) {
    @is_unfinished(date)
      == ((old self).is_unfinished(date)
        or date == tonight and @has_waking(date) and not (old self).has_waking(date))
  }

  // Marking a night, either way, changes nothing that's painted on any night or in the plan.
  claim if change is :mark_unfinished(_) | :mark_finished(_) {
    @plan == old @plan
      and every date: Date { @nights.get(date)?.baby == (old @nights).get(date)?.baby }
  }

  claim if change is :mark_unfinished(date) {
    @is_unfinished(date) == ((old self).has_waking(date) or (old self).is_unfinished(date))
  }

  claim if change is :mark_finished(date) | :mark_slept_through(date) { not @is_unfinished(date) }

  // Taking a suggestion changes only the duty hours, and puts nobody on duty while they're away.
  claim if change is :take_suggestion(_) {
    rota.is_staffed(@plan.duty, @plan)
      and identical(self, Household { ..old self, plan: Plan { ..old @plan, duty: @plan.duty } })
  }

  // It gives the very hours and figures that the suggestion showed.
  claim if change is :take_suggestion(rota) { @plan.duty == rota.applied_to(old @plan).duty }
  claim every fortnight: Fortnight {
    if (old self).evidence(fortnight) returns evidence {
      every trial: Trial {
        if change == :take_suggestion(trial.rota) and evidence.is_sound(trial) {
          @plan.duty == trial.duty
            and compare(evidence.nights, @plan, @family.settling) == trial.outcome
        }
      }
    }
  }

  // It gives the week that it showed too, and switching the plan in view never changes the week.
  claim every fortnight: Fortnight {
    if change is :take_suggestion(rota) and (old self).week_after(rota, fortnight) returns shown {
      @week(fortnight) == shown
    }
  }

  claim every fortnight: Fortnight {
    if change is :take_card(routine, rota) and (old self).week(fortnight) returns before {
      @week(fortnight) == before.with_rota(routine, rota)
    }
  }

  claim every fortnight: Fortnight {
    if change is :switch_to(_) and (old self).week(fortnight) returns before {
      @week(fortnight) == before
    }
  }

  // A stroke fills its own span, and leaves the rest of its row, and every other row, as it was.
  claim if change is :paint(span, ink) {
    every other: Ink {
      every quarter: Quarter {
        @shows(other, quarter)
          == if span.has(quarter) and are_for_one_row(ink, other) {
            other == ink
          } else {
            (old self).shows(other, quarter)
          }
      }
    }
  }

  // A night is only recorded, altered or lost by a change to that very night.
  claim every date: Date {
    change.is_about(date) or @nights.get(date) == (old @nights).get(date)
  }

  claim if change is :mark_slept_through(date) { @is_peaceful(date) }
  claim if change is :forget_night(date) { not @nights.has(date) }
  claim if change is :paint(_, :baby(date, :asleep)) and (old self).is_peaceful(date) {
    @is_peaceful(date)
  }

  // Switching routines loses neither plan, and a routine with no plan starts from the one in view.
  claim if change is :switch_to(routine) {
    @routine == routine
      and @plan == ((old self).own_plan(routine) else old @plan)
      and every each: Routine {
        each == routine or @own_plan(each) == (old self).own_plan(each)
      }
  } else if change is :take_card(routine, rota) {
    // A card changes only its own plan's duty hours. The other routine keeps what it was following.
    @routine == routine and every each: Routine {
      followed = (old self).own_plan(each) else old @plan
      @own_plan(each) == if each == routine { rota.applied_to(followed) } else { followed }
    }
  } else {
    @routine == old @routine and @other_plan == old @other_plan
  }

  claim if change is :mark_slept_through(_) | :forget_night(_) | :set_family(_) {
    @plan == old @plan
  }

  // An evening's kind and its turn each change only by an edit to that very one, which changes
  // nothing else.
  claim every day: Day {
    before = (old @evenings)[day]
    @evenings[day] == match change {
      :set_routine(its_day, routine) if its_day == day => Evening { ..before, routine }
      :set_turn(its_day, turn) if its_day == day => Evening { ..before, turn }
      else => before
    }
  }

  claim if change is :set_routine(_, _) | :set_turn(_, _) {
    identical(self, Household { ..old self, evenings: @evenings })
  }

  claim @family == if change is :set_family(family) { family } else { old @family }

  // A family's own nights never turn into the example.
  claim @is_example == old @is_example

  match change {
    :paint(span, :baby(date, baby)) =>
      @set_night(date, night.painted(@nights.get(date), span, baby, date == tonight))
    :paint(span, :duty(adult)) => row.paint(edit @plan.duty, span, adult)
    :paint(span, :place(adult, place)) => row.paint(edit @plan.places.of(adult), span, place)
    :paint(span, :only_feeder(adult)) => row.paint(edit @plan.only_feeder, span, adult)
    :mark_slept_through(date) => @set_night(date, Night.slept_through())
    :mark_unfinished(date) => if @has_waking(date) { @set_unfinished(date, true) }
    :mark_finished(date) => @set_unfinished(date, false)
    :forget_night(date) => @set_night(date, none)
    :take_suggestion(rota) => @plan = rota.applied_to(@plan)
    :take_card(routine, rota) => {
      @bring_into_view(routine)
      @plan = rota.applied_to(@plan)
    }
    :switch_to(routine) => if routine != @routine { @bring_into_view(routine) }
    :set_routine(day, routine) => @evenings[day].routine = routine
    :set_turn(day, turn) => @evenings[day].turn = turn
    :set_family(family) => @family = family
  }
}

// From here on each routine has a plan of its own, which is the one that it was using.
fn Household.bring_into_view(edit self, routine: Routine) {
  (@plan, @other_plan) = (@plan_for(routine, @plan), some(@plan_for(routine.other(), @plan)))
  @routine = routine
}

fn Household.set_night(edit self, date: Date, take night: Night?) {
  if night is some(recorded) { @nights[date] = recorded } else { @nights.swap_remove(date) }
}

fn Household.set_unfinished(edit self, date: Date, is_unfinished: Bool) {
  if edit @nights.get(date) is some(night) { night.is_unfinished = is_unfinished }
}
