// Nights and plans for tests, written in clock times.
import ./night { Baby, Night }
import ./plan { Adult, Duty, Pair, Place, Plan }
import ./row { Quarter, Span, quarters }

// The quarter hour that starts at a time such as 2315 or 130.
pub fn at(time: Int) -> Int { (time / 100 + 24 - 19) % 24 * 4 + time % 100 / 15 }

pub fn hours(from: Int, to: Int) -> Span { Span { from: at(from), to: at(to) } }

pub fn row_of<T: Copy + Equal>(usual: T, strokes: [(Span, T)]) -> [T; quarters] {
  var painted = [usual; quarters]
  for (span, value) in strokes { row.paint(edit painted, span, value) }
  painted
}

pub fn night_of(wakings: [(Span, Baby)]) -> Night { Night { baby: row_of(Baby.asleep, wakings) } }

// Both adults are in bed from 10 pm to 7 am, and one of them is on duty throughout.
pub fn all_on(adult: Adult?) -> Plan {
  places = row_of(Place.up, [(hours(2200, 700), Place.in_bed)])
  Plan {
    duty: [adult; quarters],
    places: Pair { first: places, second: places },
    only_feeder: [none; quarters],
  }
}

// Generated rows are made of strokes, so that they have long blocks as real ones do.
pub type Strokes<T> = List<(Quarter, Quarter, T)>

pub fn drawn<T: Copy + Equal>(usual: T, strokes: Strokes<T>) -> [T; quarters] {
  row_of(usual, strokes.map(((a, b, value)) => (Span.between(a, b), value)))
}

pub data PlanSketch {
  duty: Strokes<Adult?>,
  first: Strokes<Place>,
  second: Strokes<Place>,
  only_feeder: Strokes<Adult?>,
}

pub fn PlanSketch.plan(self) -> Plan {
  Plan {
    duty: drawn(some(Adult.first), @duty),
    places: Pair { first: drawn(Place.in_bed, @first), second: drawn(Place.in_bed, @second) },
    only_feeder: drawn(none, @only_feeder),
  }
}

// Each waking lasts for up to an hour.
pub data NightSketch { wakings: List<(Quarter, u8, Baby)> }

pub fn NightSketch.night(self) -> Night {
  night_of(@wakings.map(((from, length, baby)) => {
    (Span { from, to: min(from + 1 + Int(length % 4), quarters) }, baby)
  }))
}
