// The household, and what the page works out from it.
import locale
import storage
import time
import ./rules/calendar { Fortnight }
import ./rules/example
import ./rules/household { Change }
import ./rules/plan { Adult }

pub var fortnight = fortnight_now()

live saved = storage.slot("household", example.household(@fortnight))

pub live household = @saved.value
pub live family = @household.family
pub live plan = @household.plan

pub fn name(adult: Adult) -> Text { @family.names.of(adult) }

pub fn make(change: Change) { @saved.change(it => it.apply(change)) }

fn fortnight_now() -> Fortnight {
  now = Clock.now()
  on_the_wall = now + (locale.utc_offset(now) else 0s)
  Fortnight.at(time.date(on_the_wall), time.time_of_day(on_the_wall).hour)
}

// A page like this one is left open by the bed, so it has to notice the nights go by.
task follow_the_clock {
  loop {
    await sleep(1m)
    @fortnight = fortnight_now()
  }
}
