// Which nights the page is about. A night is known by the date of its evening.
import time { Date }
import ./week { Day }

pub const nights_compared = 14

// `tonight` is the night that's under way, if one is. It can be painted, but it isn't compared
// until it's over, since its last hours would look peaceful.
pub data Fortnight { last_night: Date, tonight: Date? }

// `today` and `hour` are what the calendar and the clock on the wall say.
pub fn Fortnight.at(today: Date, hour: Int) -> Fortnight {
  // A night ends at 9 the next morning. Last night is the latest that has ended.
  spec now = today.day_number() * 24 + hour
  spec ended = (result.last_night.day_number() + 1) * 24 + 9
  claim if 0 <= hour < 24 { ended <= now < ended + 24 }

  // The one after it begins at 7 pm, which is ten hours later.
  claim if 0 <= hour < 24 { (result.tonight is not none) == (now >= ended + 10) }
  claim if result.tonight is some(date) { date.day_number() == result.last_night.day_number() + 1 }

  if hour < 9 {
    return Fortnight { last_night: shifted(today, -2), tonight: shifted(today, -1) }
  }

  Fortnight { last_night: shifted(today, -1), tonight: if hour >= 19 { today } else { none } }
}

// The nights that are over, from the earliest to the latest.
pub fn Fortnight.ended(self) -> List<Date> {
  claim result.size == 14
  claim every i, date in result { date.day_number() == @last_night.day_number() - 13 + i }

  shifted(@last_night, 1 - nights_compared).through(@last_night)
}

// The evening that's under way, or else the next.
pub fn Fortnight.coming_evening(self) -> Day { shifted(@last_night, 1).weekday() - 1 }

fn shifted(date: Date, days: Int) -> Date {
  date.plus_days(days) else panic("the device's clock is thousands of years out")
}

test "a night joins the fortnight at 9 am, and the next one begins at 7 pm" {
  [third, fourth, fifth] = [3, 4, 5].map(day => Date { year: 2027, month: 3, day }) else return
  expect Fortnight.at(fifth, 8) == Fortnight { last_night: third, tonight: fourth }
  expect Fortnight.at(fifth, 9) == Fortnight { last_night: fourth, tonight: none }
  expect Fortnight.at(fifth, 18) == Fortnight { last_night: fourth, tonight: none }
  expect Fortnight.at(fifth, 19) == Fortnight { last_night: fourth, tonight: fifth }

  dates = Fortnight.at(fifth, 12).ended()
  expect (dates.size, "{dates[0]}", dates[13]) == (14, "2027-02-19", fourth)
}
