// What the baby did in one night. A night that nobody recorded is none, which is a different thing
// from a night in which the baby slept.
import ./row { Span, quarters }

pub type Baby = asleep | awake | feeding

// An unfinished night may have wakings that nobody has painted yet.
pub data Night { baby: [Baby; quarters], is_unfinished: Bool = false }

pub fn Night.slept_through() -> Night { Night { baby: [Baby.asleep; quarters] } }

pub fn Night.is_peaceful(self) -> Bool {
  claim result == every quarter in 0..quarters { @baby[quarter] is :asleep }

  @baby.all(baby => baby is :asleep)
}

// Rubbing out a night's last waking leaves it unrecorded. Otherwise a slip of the finger, once it
// had been rubbed out, would count as a night of perfect sleep. Tonight's first waking leaves it
// unfinished, since there may be more to come.
pub fn painted(night: Night?, span: Span, baby: Baby, is_tonight: Bool) -> Night? {
  spec before = night else Night.slept_through()
  claim if result is some(after) {
    every quarter in 0..quarters {
      after.baby[quarter] == if span.has(quarter) { baby } else { before.baby[quarter] }
    }
  }

  // No waking is lost, and no stroke makes a peaceful night out of one that wasn't.
  claim if result is none {
    baby is :asleep
      and every quarter in 0..quarters { span.has(quarter) or before.baby[quarter] is :asleep }
  }

  claim if result is some(after) and after.is_peaceful() { night?.is_peaceful() == true }

  var changed = night else Night.slept_through()
  if is_tonight and changed.is_peaceful() and baby is not :asleep { changed.is_unfinished = true }
  row.paint(edit changed.baby, span, baby)
  if changed.is_peaceful() and night?.is_peaceful() != true { return none }
  changed
}
