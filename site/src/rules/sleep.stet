// When one adult sleeps during one night, to the minute. Minutes are counted from 7 pm.
import ./plan { Adult, Care, Place }
import ./row { night_minutes, quarter_minutes, quarters }

part proofs/sleep

// How long someone takes to fall asleep again after seeing to the baby.
pub type Settling = Int where 0 <= it <= 120

// Unbroken sleep, up to but not including the minute `to`.
pub data Stretch { from: Int, to: Int } where 0 <= from < to <= night_minutes

pub fn Stretch.minutes(self) -> Int { @to - @from }

// Someone is asleep when they're in bed, and aren't with the baby or still settling afterwards.
pub spec fn is_asleep(
  minute: Int,
  adult: Adult,
  care: [Care; quarters],
  places: [Place; quarters],
  settling: Int,
) -> Bool {
  places[minute / quarter_minutes] is :in_bed and every quarter in 0..quarters {
    care[quarter] != :given(adult)
      or minute < quarter * quarter_minutes
      or minute >= (quarter + 1) * quarter_minutes + settling
  }
}

pub fn stretches(
  adult: Adult,
  care: [Care; quarters],
  places: [Place; quarters],
  settling: Settling,
) -> List<Stretch> {
  claim every minute in 0..night_minutes {
    result.any(it => it.from <= minute < it.to) == is_asleep(minute, adult, care, places, settling)
  }

  // No minute is counted twice, and no unbroken sleep is reported in two parts.
  claim every i in 1..result.size { result[i - 1].to < result[i].from }

  var found = List<Stretch>(), settled_at = 0
  for quarter in 0..quarters {
    invariant every i in 1..found.size { found[i - 1].to < found[i].from }
    invariant every stretch in found { stretch.to <= quarter * quarter_minutes }

    // The stretches so far hold exactly the minutes that have been slept so far.
    invariant every minute in 0..quarter * quarter_minutes {
      found.any(it => it.from <= minute < it.to) == is_asleep(minute, adult, care, places, settling)
    }

    // settled_at is when they get back to sleep after the latest waking that was theirs.
    invariant every earlier in 0..quarter {
      care[earlier] != :given(adult) or (earlier + 1) * quarter_minutes + settling <= settled_at
    }

    invariant settled_at == 0 or any earlier in 0..quarter {
      care[earlier] == :given(adult) and (earlier + 1) * quarter_minutes + settling == settled_at
    }

    (start, end) = (quarter * quarter_minutes, (quarter + 1) * quarter_minutes)
    if care[quarter] == :given(adult) {
      settled_at = end + settling
    } else if places[quarter] is :in_bed and settled_at < end {
      add_sleep(edit found, Stretch { from: max(start, settled_at), to: end })
    }
  }

  found
}

fn add_sleep(edit found: List<Stretch>, more: Stretch) {
  claim every minute: Int {
    found.any(it => it.from <= minute < it.to)
      == ((old found).any(it => it.from <= minute < it.to) or more.from <= minute < more.to)
  }

  if found.last() is some(last) and last.to == more.from {
    found[found.size - 1].to = more.to
  } else {
    found.push(more)
  }
}

pub fn total(slept: [Stretch]) -> Int {
  claim result == slept.sum(it => it.to - it.from)

  slept.sum(it => it.minutes())
}

pub fn longest(slept: [Stretch]) -> Int {
  claim every stretch in slept { stretch.to - stretch.from <= result }
  claim if slept.is_empty() { result == 0 } else { slept.any(it => it.to - it.from == result) }

  slept.map(it => it.minutes()).max() else 0
}

// No two stretches overlap or touch.
pub spec fn are_apart(slept: [Stretch]) -> Bool {
  every i in 1..slept.size { slept[i - 1].to < slept[i].from }
}

pub spec fn is_within(minute: Int, slept: [Stretch]) -> Bool {
  slept.any(it => it.from <= minute < it.to)
}
