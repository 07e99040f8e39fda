// The seven evenings of a week, each under one of the two plans.
import ./household { Routine }
import ./night { Baby, Night }
import ./plan { Adult, Pair, Plan }
import ./rota { Rota }
import ./row { Quarter, quarters }
import ./sleep { Settling }

pub const days = 7

// Monday is 0.
pub type Day = Int where 0 <= it < days

// `turn` is the adult whose night it is. It's none when the duty hours are as planned.
pub data Evening { routine: Routine, turn: Adult? = none }

pub type Evenings = [Evening; days]

const work_night = Evening { routine: :work_nights }
const night_off = Evening { routine: :nights_off }

pub const first_evenings: Evenings = [
  work_night,
  work_night,
  work_night,
  work_night,
  night_off,
  night_off,
  work_night,
]

// Everything that the week's figures are worked out from. Which plan is in view is no part of it.
pub data Week {
  evenings: Evenings,
  work_plan: Plan,
  off_plan: Plan,
  nights: List<Night?>,
  settling: Pair<Settling>,
}

pub fn Week.plan(self, routine: Routine) -> edit Plan {
  if routine is :work_nights { @work_plan } else { @off_plan }
}

// A turn is a rota with no handover.
pub fn Week.plan_on(self, evening: Evening) -> Plan {
  spec planned = if evening.routine is :work_nights { @work_plan } else { @off_plan }
  claim if evening.turn is none { result == planned }
  claim result.places == planned.places and result.only_feeder == planned.only_feeder

  // The adult is on duty whenever they're at home, and the other stands in if they can.
  claim if evening.turn is some(adult) {
    rota.is_staffed(result.duty, planned) and every quarter: Quarter {
      (result.duty[quarter] == adult) == not planned.is_away(adult, quarter)
    }
  }

  // A turn never leaves the baby alone when the plan wouldn't have.
  claim every baby: Baby {
    every quarter: Quarter {
      if result.care_at(baby, quarter) is :uncovered {
        planned.care_at(baby, quarter) is :uncovered
      }
    }
  }

  adult = evening.turn else return @plan(evening.routine)
  Rota.starting_with(adult, quarters).applied_to(@plan(evening.routine))
}
