// Which nights are in view, by the device's clock.
import locale
import time
import ./rules/calendar { Fortnight }

pub var fortnight = fortnight_now()

fn fortnight_now() -> Fortnight {
  now = Clock.now()
  on_the_wall = now + (locale.utc_offset(now) else 0s)
  Fortnight.at(time.date(on_the_wall), time.time_of_day(on_the_wall).hour)
}

// Whether the page is showing the wrong nights.
pub fn is_behind() -> Bool { @fortnight != fortnight_now() }

pub fn catch_up() { @fortnight = fortnight_now() }

// A page like this one is left open by the bed, so it has to notice the nights go by. They turn on
// the minute.
task keep_time {
  loop {
    await sleep(1m - Duration.from_ms(Clock.now().ms().floor_mod(60_000)))
    catch_up()
  }
}
