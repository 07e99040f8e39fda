// Everything that a family tells the page. edits.stet has each way in which they can change it.
import json { Json }
import time { Date }
import ./calendar { Fortnight }
import ./comparison { compare }
import ./evidence { Evidence }
import ./night { Baby, Night }
import ./plan { Adult, Pair, Place, Plan }
import ./rota { Rota, is_staffed }
import ./row { Quarter, Span, quarters }
import ./search { Trial }
import ./sleep { Settling }
import ./week { Day, Evening, Evenings, Routine, Turn, Week, first_evenings }

part edits, promises

pub data Family { baby: Text, names: Pair<Text>, settling: Pair<Settling> }

pub data Household {
  family: Family,
  // A date that isn't here is unrecorded.
  nights: Map<Date, Night>,
  // `plan` is for the routine that's in view. The other has none until nights off are first
  // viewed, or a card is taken.
  routine: Routine = :work_nights,
  plan: Plan,
  other_plan: Plan? = none,
  evenings: Evenings = first_evenings,
  is_example: Bool,
}

pub Household is Json

// There are no nights yet and nobody is on duty. Both adults are in bed from 10 pm to 7 am.
pub fn Household.new(family: Family) -> Household {
  var places = [Place.up; quarters]
  row.paint(edit places, Span { from: 12, to: 48 }, :in_bed)
  plan = Plan {
    duty: [none; quarters],
    places: Pair { first: places, second: places },
    only_feeder: [none; quarters],
  }

  Household { family, nights: Map(), plan, is_example: false }
}

pub fn Household.is_unfinished(self, date: Date) -> Bool {
  claim result == (@nights.get(date) is some(night) and night.is_unfinished)

  @nights.get(date)?.is_unfinished else false
}

pub fn Household.has_waking(self, date: Date) -> Bool {
  claim result == any quarter: Quarter { not @shows(:baby(date, :asleep), quarter) }

  @nights.get(date) is some(night) and not night.is_peaceful()
}

// The night that any figure for this date is worked out from.
pub fn Household.finished_night(self, date: Date) -> Night? {
  if @is_unfinished(date) { none } else { @nights.get(date) }
}

pub fn Household.evidence(self, fortnight: Fortnight) -> Evidence {
  // Each of the 14 nights up to last night is what was recorded for its date. It's none if that's
  // nothing, or is unfinished.
  claim result.nights.size == 14
  claim every date: Date {
    nights_ago = fortnight.last_night.day_number() - date.day_number()
    if 0 <= nights_ago < 14 {
      result.nights[13 - nights_ago] == if @is_unfinished(date) { none } else { @nights.get(date) }
    }
  }

  // No night is made up, so one is only compared as peaceful if it was recorded as peaceful.
  claim every found in result.nights {
    if found is some(night) {
      not night.is_unfinished and any _, recorded in @nights { recorded == night }
    }
  }

  claim result.plan == @plan and result.settling == @family.settling

  nights: List<Night?> = fortnight.ended().map(date => @finished_night(date))
  Evidence { nights, plan: @plan, settling: @family.settling }
}

pub fn Household.week(self, fortnight: Fortnight) -> Week {
  claim result.nights == @evidence(fortnight).nights
  claim result.evenings == @evenings and result.settling == @family.settling
  claim result.work_plan == (@own_plan(:work_nights) else @plan)
  claim result.off_plan == (@own_plan(:nights_off) else result.work_plan)

  @week_with(@plan, fortnight)
}

// The week as it would be if the plan in view had a rota's duty hours.
pub fn Household.week_after(self, rota: Rota, fortnight: Fortnight) -> Week {
  @week_with(rota.applied_to(@plan), fortnight)
}

fn Household.week_with(self, in_view: Plan, fortnight: Fortnight) -> Week {
  Week {
    evenings: @evenings,
    work_plan: @plan_for(:work_nights, in_view),
    off_plan: @plan_for(:nights_off, in_view),
    nights: @evidence(fortnight).nights,
    settling: @family.settling,
  }
}

// A routine that has no plan of its own follows the one in view.
fn Household.plan_for(self, routine: Routine, in_view: Plan) -> Plan {
  if routine == @routine { in_view } else { @other_plan else in_view }
}

// Erasing an unfinished night changes nothing that the figures and suggestions are made from.
pub proof fn unfinished_counts_as_unrecorded(
  household: Household,
  date: Date,
  fortnight: Fortnight,
) {
  require household.is_unfinished(date)
  claim if household.evidence(fortnight) returns evidence {
    household.with_erased(date).evidence(fortnight) == evidence
  }

  prove every other: Date {
    household.finished_night(other) == household.with_erased(date).finished_night(other)
  }
}

spec fn Household.with_erased(self, date: Date) -> Household {
  var erased = self
  erased.apply(:forget_night(date), none)
  erased
}
