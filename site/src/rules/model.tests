// A slow model that lives through a night a minute at a time. It's written from the brief, and
// calls none of the rules, so that a slip in one of those can't be in here too.
import ./night { Night }
import ./plan { Adult, Place, Plan }
import ./week { Evening, Week }

fn place_of(plan: Plan, adult: Adult, quarter: Int) -> Place {
  if adult is :first { plan.places.first[quarter] } else { plan.places.second[quarter] }
}

pub fn goes_to_baby(night: Night, plan: Plan, adult: Adult, quarter: Int) -> Bool {
  is_theirs = match night.baby[quarter] {
    :asleep => false
    :feeding if plan.only_feeder[quarter] is not none => plan.only_feeder[quarter] == adult
    else => plan.duty[quarter] == adult
  }

  is_theirs and place_of(plan, adult, quarter) is not :away
}

pub fn is_left_alone(night: Night, plan: Plan, quarter: Int) -> Bool {
  night.baby[quarter] is not :asleep
    and not Adult.all.any(adult => goes_to_baby(night, plan, adult, quarter))
}

pub fn quarters_alone(night: Night, plan: Plan) -> Int {
  List.filled_by(56, quarter => is_left_alone(night, plan, quarter)).count(is_alone => is_alone)
}

// Returns the longest stretch and the total.
pub fn live_through(night: Night, plan: Plan, adult: Adult, time_to_settle: Int) -> (Int, Int) {
  var longest = 0, total = 0, so_far = 0, still_settling = 0
  for minute in 0..14 * 60 {
    quarter = minute / 15
    if goes_to_baby(night, plan, adult, quarter) {
      (so_far, still_settling) = (0, time_to_settle)
    } else if still_settling > 0 {
      still_settling -= 1
    } else if place_of(plan, adult, quarter) is :in_bed {
      so_far += 1
      total += 1
      longest = max(longest, so_far)
    } else {
      so_far = 0
    }
  }

  (longest, total)
}

fn plan_for(week: Week, evening: Evening) -> Plan {
  var plan = copy if evening.routine is :nights_off { week.off_plan } else { week.work_plan }
  turn = evening.turn else return plan
  for quarter in 0..56 {
    whose: Adult = match (turn, plan.duty[quarter]) {
      (:first, _) | (:swapped, some(:second)) => :first
      (:second, _) | (:swapped, some(:first)) => :second
      (:swapped, none) => continue
    }

    at_home = Adult.all.filter(it => place_of(plan, it, quarter) is not :away)
    plan.duty[quarter] = if at_home.has(whose) { whose } else { at_home.first() }
  }

  plan
}

// Lives through every night on each of these evenings. Returns the first adult's average longest
// stretch and total, and then the second's.
pub fn average_over(week: Week, evenings: [Evening]) -> List<Int> {
  var lived = List<List<Int>>()
  for evening in evenings {
    plan = plan_for(week, evening)
    for night in week.nights.filter_map(it => it) {
      first = live_through(night, plan, :first, week.settling.first)
      second = live_through(night, plan, :second, week.settling.second)
      lived.push([first.0, first.1, second.0, second.1])
    }
  }

  List.filled_by(4, i => nearest(lived.sum(it => it[i]), lived.size))
}

pub fn minutes_alone_a_week(week: Week) -> Int {
  nights = week.nights.filter_map(it => it)
  alone = nights.sum(night => week.evenings.sum(it => quarters_alone(night, plan_for(week, it))))
  nearest(alone * 15, nights.size)
}

fn nearest(sum: Int, count: Int) -> Int {
  (F64(sum) / F64(count) + 0.5).floor().to_int() else panic("no night is recorded")
}

// The hours in which `adult` is asked to take a shift, and the other to take the rest of the night.
// It's written without Rota, so that it can disagree with it.
pub fn shared_out(plan: Plan, adult: Adult, from: Int, to: Int) -> Plan {
  var changed = copy plan
  for quarter in 0..56 {
    at_home = Adult.all.filter(it => plan.places.of(it)[quarter] is not :away)
    asked = at_home.first_where(it => (it == adult) == (from <= quarter < to))
    changed.duty[quarter] = if asked is none { at_home.first() } else { asked }
  }

  changed
}
