// A simple way to share a night, which is the only kind that the page ever suggests.
import ./night { Baby }
import ./plan { Adult, Duty, Plan }
import ./row { Quarter, Span, quarters }

// One adult takes a shift, and the other takes the rest of the night.
pub data Rota { adult: Adult, shift: Span }

// How many quarter hours into the night a handover comes. At the very end, there's no handover.
pub type Handover = Int where 1 <= it <= quarters

pub fn Rota.starting_with(adult: Adult, handover: Handover) -> Rota {
  Rota { adult, shift: Span { from: 0, to: handover } }
}

fn Rota.on_duty(self, plan: Plan, quarter: Quarter) -> Adult? {
  plan.or_stand_in(if @shift.has(quarter) { @adult } else { @adult.other() }, quarter)
}

// Nobody is on duty while they're away, and somebody is whenever anyone is at home.
pub spec fn is_staffed(duty: Duty, plan: Plan) -> Bool {
  every quarter in 0..quarters {
    match duty[quarter] {
      some(:first) => plan.places.first[quarter] is not :away
      some(:second) => plan.places.second[quarter] is not :away
      none => plan.places.first[quarter] is :away and plan.places.second[quarter] is :away
    }
  }
}

// Returns the plan with this rota's duty hours in place of its own.
pub fn Rota.applied_to(self, plan: Plan) -> Plan {
  claim is_staffed(result.duty, plan)
  claim identical(result, Plan { ..plan, duty: result.duty })
  claim every quarter in 0..quarters { result.duty[quarter] == @on_duty(plan, quarter) }

  // While both are at home, the shift is its own adult's, and the rest of the night is the other's.
  claim every quarter in 0..quarters {
    if plan.places.first[quarter] is not :away and plan.places.second[quarter] is not :away {
      (result.duty[quarter] == @adult) == (@shift.from <= quarter < @shift.to)
    }
  }

  var duty: Duty = [none; quarters]
  for quarter in 0..quarters { duty[quarter] = @on_duty(plan, quarter) }
  Plan { ..plan, duty }
}

// A rota never wins anyone sleep by leaving the baby alone: whatever a plan covered, it covers.
pub proof fn nothing_is_newly_uncovered(rota: Rota, plan: Plan, baby: Baby, quarter: Quarter) {
  claim if rota.applied_to(plan).care_at(baby, quarter) is :uncovered {
    plan.care_at(baby, quarter) is :uncovered
  }
}

// The same shift, taken by the other adult.
pub spec fn Rota.opposite(self) -> Rota { Rota { ..self, adult: @adult.other() } }

// Swapping a rota's hours gives its opposite's, whoever is away.
pub proof fn swaps_to_its_opposite(rota: Rota, plan: Plan) {
  claim rota.applied_to(plan).swapped() == rota.opposite().applied_to(plan)
}

// The quarter hours at which one adult takes over from the other.
pub fn handovers(duty: Duty) -> List<Int> {
  claim every quarter: Int {
    result.has(quarter)
      == (1 <= quarter < quarters
        and duty[quarter - 1] is not none
        and duty[quarter] is not none
        and duty[quarter - 1] != duty[quarter])
  }

  var found = List<Int>()
  for quarter in 1..quarters {
    if duty[quarter] is some(adult) and duty[quarter - 1] == adult.other() { found.push(quarter) }
  }

  found
}
