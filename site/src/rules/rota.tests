import ./plan { Place }
import ./samples { all_on, at, hours, row_of }

test "a shift in the middle of the night has two handovers" {
  duty = Rota { adult: :second, shift: hours(2300, 300) }.applied_to(all_on(none)).duty
  expect duty == row_of(some(Adult.first), [(hours(2300, 300), some(Adult.second))])
  expect handovers(duty) == [at(2300), at(300)]
}

test "the other adult stands in for one who's away, and nobody does if both are" {
  var evening_out = all_on(:first)
  row.paint(edit evening_out.places.first, hours(1900, 2200), Place.away)
  row.paint(edit evening_out.places.second, hours(1900, 2000), Place.away)

  duty = Rota.starting_with(:first, at(200)).applied_to(evening_out).duty
  shifts: List<(Span, Adult?)> = [(hours(1900, 2000), none), (hours(2200, 200), some(Adult.first))]
  expect duty == row_of(some(Adult.second), shifts)
  expect handovers(duty) == [at(2200), at(200)]
}
