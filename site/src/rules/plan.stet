// The adults' side of a night, and the rule for who goes to the baby.
import ./night { Baby, Night }
import ./row { Quarter, Run, quarters }

pub type Adult = first | second

pub fn Adult.other(self) -> Adult {
  claim result != self

  if self is :first { :second } else { :first }
}

// Something that each adult has one of.
pub data Pair<T> { first: T, second: T }

pub fn Pair.of(self, adult: Adult) -> edit T {
  if adult is :first { @first } else { @second }
}

pub type Place = up | in_bed | away

// Who is on duty in each quarter hour, if anyone is.
pub type Duty = [Adult?; quarters]

pub data Plan {
  duty: Duty,
  places: Pair<[Place; quarters]>,
  // The only adult who can give a feed in each quarter hour. It's none when either can.
  only_feeder: [Adult?; quarters],
}

pub fn Plan.is_away(self, adult: Adult, quarter: Quarter) -> Bool {
  claim result == ((if adult is :first { @places.first } else { @places.second })[quarter] is :away)

  @places.of(adult)[quarter] is :away
}

// Who is on duty if this adult is asked. Whoever is at home stands in for someone who's away.
pub fn Plan.or_stand_in(self, adult: Adult, quarter: Quarter) -> Adult? {
  if not @is_away(adult, quarter) { return adult }
  if not @is_away(adult.other(), quarter) { return adult.other() }
  none
}

// Returns the plan with each adult's duty hours given to the other.
pub fn Plan.swapped(self) -> Plan {
  claim identical(result, Plan { ..self, duty: result.duty })

  // Nobody's hours stay nobody's, and an adult keeps any that the other isn't at home to take.
  claim every quarter: Quarter {
    result.duty[quarter] == match @duty[quarter] {
      some(adult) if not @is_away(adult.other(), quarter) => some(adult.other())
      some(adult) if not @is_away(adult, quarter) => some(adult)
      else => none
    }
  }

  var duty: Duty = [none; quarters]
  for quarter, planned in @duty {
    if planned is some(adult) { duty[quarter] = @or_stand_in(adult.other(), quarter) }
  }

  Plan { ..self, duty }
}

// What happens when a plan meets a quarter hour of a night.
pub type Care = not_needed | given(Adult) | uncovered

// A feed that only one adult can give falls to them, and anything else falls to whoever is on duty.
// If that's nobody, or they're away, it's uncovered. It isn't quietly passed to the other adult,
// since that would hide a hole in the plan.
pub fn Plan.care_at(self, baby: Baby, quarter: Quarter) -> Care {
  spec is_reserved = baby is :feeding and @only_feeder[quarter] is not none
  spec asked = if is_reserved { @only_feeder[quarter] } else { @duty[quarter] }
  claim (result is :not_needed) == (baby is :asleep)
  claim every adult: Adult {
    (result == :given(adult))
      == (baby is not :asleep and asked == adult and not @is_away(adult, quarter))
  }

  if baby is :asleep { return :not_needed }
  feeder = if baby is :feeding { @only_feeder[quarter] } else { none }
  adult = feeder else @duty[quarter] else return :uncovered
  if @is_away(adult, quarter) { :uncovered } else { :given(adult) }
}

pub fn Plan.care_through(self, night: Night) -> [Care; quarters] {
  claim every quarter in 0..quarters { result[quarter] == @care_at(night.baby[quarter], quarter) }

  // Every waking quarter hour is given to an adult, or is uncovered.
  claim every quarter in 0..quarters {
    night.baby[quarter] is :asleep or result[quarter] is :given(_) | :uncovered
  }

  // The baby is never left to someone who isn't there, or who can't give the feed.
  claim every quarter in 0..quarters {
    if result[quarter] is :given(adult) {
      (if adult is :first { @places.first } else { @places.second })[quarter] is not :away
        and not (night.baby[quarter] is :feeding and @only_feeder[quarter] == adult.other())
    }
  }

  var care = [Care.not_needed; quarters]
  for quarter in 0..quarters { care[quarter] = @care_at(night.baby[quarter], quarter) }
  care
}

// The hours in which a row of the plan, such as its duty, counts on someone who isn't there.
pub fn Plan.clashes(self, asked: [Adult?; quarters]) -> List<Run<Adult>> {
  claim every quarter in 0..quarters {
    every adult: Adult {
      result.any(run => run.span.has(quarter) and run.value == adult)
        == (asked[quarter] == adult and @is_away(adult, quarter))
    }
  }

  absent: List<Adult?> = List.filled_by(quarters, quarter => {
    adult = try asked[quarter]
    if @is_away(adult, quarter) { adult } else { none }
  })

  row.runs(absent).filter_map(run => Run { span: run.span, value: try run.value })
}
