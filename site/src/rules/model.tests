// A slow model that lives through a night a minute at a time. It's written from the brief, and
// calls none of the rules, so that a slip in one of those can't be in here too.
import ./night { Night }
import ./plan { Adult, Place, Plan }

fn place_of(plan: Plan, adult: Adult, quarter: Int) -> Place {
  if adult is :first { plan.places.first[quarter] } else { plan.places.second[quarter] }
}

pub fn goes_to_baby(night: Night, plan: Plan, adult: Adult, quarter: Int) -> Bool {
  is_theirs = match night.baby[quarter] {
    :asleep => false
    :feeding if plan.only_feeder[quarter] is not none => plan.only_feeder[quarter] == adult
    else => plan.duty[quarter] == adult
  }

  is_theirs and place_of(plan, adult, quarter) is not :away
}

pub fn is_left_alone(night: Night, plan: Plan, quarter: Int) -> Bool {
  night.baby[quarter] is not :asleep
    and not Adult.all.any(adult => goes_to_baby(night, plan, adult, quarter))
}

pub fn quarters_alone(night: Night, plan: Plan) -> Int {
  List.filled_by(56, quarter => is_left_alone(night, plan, quarter)).count(is_alone => is_alone)
}

// Returns the longest stretch and the total.
pub fn live_through(night: Night, plan: Plan, adult: Adult, time_to_settle: Int) -> (Int, Int) {
  var longest = 0, total = 0, so_far = 0, still_settling = 0
  for minute in 0..14 * 60 {
    quarter = minute / 15
    if goes_to_baby(night, plan, adult, quarter) {
      (so_far, still_settling) = (0, time_to_settle)
    } else if still_settling > 0 {
      still_settling -= 1
    } else if place_of(plan, adult, quarter) is :in_bed {
      so_far += 1
      total += 1
      longest = max(longest, so_far)
    } else {
      so_far = 0
    }
  }

  (longest, total)
}
