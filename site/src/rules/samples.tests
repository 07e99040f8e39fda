// Nights and plans for tests, written in clock times.
import random { Rng }
import ./evidence { Evidence }
import ./night { Baby, Night }
import ./plan { Adult, Duty, Pair, Place, Plan }
import ./row { Quarter, Span, quarters }
import ./sleep { Settling }
import ./week { Evening, Turn, Week, first_evenings }

// The quarter hour that starts at a time such as 2315 or 130.
pub fn at(time: Int) -> Int { (time / 100 + 24 - 19) % 24 * 4 + time % 100 / 15 }

pub fn hours(from: Int, to: Int) -> Span { Span { from: at(from), to: at(to) } }

pub fn row_of<T: Copy + Equal>(usual: T, strokes: [(Span, T)]) -> [T; quarters] {
  var painted = [usual; quarters]
  for (span, value) in strokes { row.paint(edit painted, span, value) }
  painted
}

pub fn night_of(wakings: [(Span, Baby)]) -> Night { Night { baby: row_of(Baby.asleep, wakings) } }

// Both adults are in bed from 10 pm to 7 am, and one of them is on duty throughout.
pub fn all_on(adult: Adult?) -> Plan {
  places = row_of(Place.up, [(hours(2200, 700), Place.in_bed)])
  Plan {
    duty: [adult; quarters],
    places: Pair { first: places, second: places },
    only_feeder: [none; quarters],
  }
}

// Generated rows are made of strokes, so that they have long blocks as real ones do.
pub type Strokes<T> = List<(Quarter, Quarter, T)>

pub fn row_from_strokes<T: Copy + Equal>(usual: T, strokes: Strokes<T>) -> [T; quarters] {
  row_of(usual, strokes.map(((a, b, value)) => (Span.between(a, b), value)))
}

pub data PlanSketch {
  duty: Strokes<Adult?>,
  first: Strokes<Place>,
  second: Strokes<Place>,
  only_feeder: Strokes<Adult?>,
}

pub fn PlanSketch.plan(self) -> Plan {
  Plan {
    duty: row_from_strokes(some(Adult.first), @duty),
    places: Pair {
      first: row_from_strokes(Place.in_bed, @first),
      second: row_from_strokes(Place.in_bed, @second),
    },
    only_feeder: row_from_strokes(none, @only_feeder),
  }
}

// Each waking lasts for up to an hour.
pub data NightSketch { wakings: List<(Quarter, u8, Baby)> }

pub fn NightSketch.night(self) -> Night {
  night_of(@wakings.map(((from, length, baby)) => {
    (Span { from, to: min(from + 1 + Int(length % 4), quarters) }, baby)
  }))
}

// Sketches lean toward empty rows and the ends of the night. These are busy all the way through, as
// real ones are: most nights have several wakings, and most plans have a hole or someone away.
pub fn lifelike(seed: Int, nights: Int) -> Evidence {
  var rng = random.new(seed)
  adults = [none, some(Adult.first), some(Adult.second)]
  plan = Plan {
    duty: scribbled(edit rng, adults[rng.between(1, 2)], adults, strokes: 3, longest: 32),
    places: Pair { first: lifelike_places(edit rng), second: lifelike_places(edit rng) },
    only_feeder: scribbled(edit rng, adults[0], adults, strokes: 2, longest: 24),
  }

  settling = Pair<Settling> { first: rng.between(0, 60), second: rng.between(0, 60) }
  Evidence { nights: List.filled_by(nights, _ => lifelike_night(edit rng)), plan, settling }
}

// Its two plans have nothing in common, and about a third of its evenings are someone's night. Half
// of such weeks have some swapped evenings too.
pub fn lifelike_week(seed: Int, nights: Int) -> Week {
  var rng = random.new(seed), evenings = first_evenings
  (work, off) = (lifelike(rng.below(1_000_000), nights), lifelike(rng.below(1_000_000), 0))
  for edit evening in evenings {
    evening = Evening { routine: if rng.chance(0.6) { :work_nights } else { :nights_off } }
    if rng.chance(0.3) { evening.turn = [Turn.first, :second][rng.below(2)] }
  }

  if rng.chance(0.5) {
    for edit evening in evenings {
      if evening.turn is none and rng.chance(0.4) { evening.turn = :swapped }
    }
  }

  Week {
    evenings,
    work_plan: work.plan,
    off_plan: off.plan,
    nights: work.nights,
    settling: work.settling,
  }
}

fn lifelike_places(edit rng: Rng) -> [Place; quarters] {
  scribbled(edit rng, Place.in_bed, [Place.up, :away], strokes: 2, longest: 16)
}

fn lifelike_night(edit rng: Rng) -> Night? {
  if rng.chance(0.2) { return none }
  Night { baby: scribbled(edit rng, Baby.asleep, [Baby.awake, :feeding], strokes: 8, longest: 5) }
}

// Paints up to `strokes` spans, which may run off either end of the night.
fn scribbled<T: Copy + Equal>(
  edit rng: Rng,
  usual: T,
  inks: [T],
  strokes: Int = 1,
  longest: Int = 1,
) -> [T; quarters] {
  var painted = [usual; quarters]
  for _ in 0..rng.between(0, strokes) {
    length = rng.between(1, longest)
    from = rng.between(1 - length, quarters - 1)
    span = Span { from: max(from, 0), to: min(from + length, quarters) }
    row.paint(edit painted, span, inks[rng.below(inks.size)])
  }

  painted
}
