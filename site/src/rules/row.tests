test "a drag covers both of its ends, in either direction" {
  expect Span.between(9, 4) == Span { from: 4, to: 10 }
  expect Span.between(4, 9) == Span { from: 4, to: 10 }
  expect Span.between(55, 55) == Span { from: 55, to: 56 }
}

test "runs spell out the row that they came from" (strokes: List<(Quarter, Quarter, Bool)>) {
  var row = [false; quarters]
  for (a, b, value) in strokes { paint(edit row, Span.between(a, b), value) }

  found = runs(row)
  var spelled = List<Bool>()
  for i, run in found {
    expect run.span.from == spelled.size
    expect i == 0 or found[i - 1].value != run.value
    spelled.grow_by(run.span.to - run.span.from, run.value)
  }

  expect spelled[..] == row[..]
}
