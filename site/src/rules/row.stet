// A night runs from 7 pm to 9 am, and everything that's painted is a row of its quarter hours.

pub const quarters = 56
pub const quarter_minutes = 15
pub const night_minutes = quarters * quarter_minutes

pub type Quarter = Int where 0 <= it < quarters

// The quarter hours from `from` up to, but not including, `to`.
pub data Span { from: Int, to: Int } where 0 <= from < to <= quarters

// The span that a drag covers, whichever way it went.
pub fn Span.between(a: Quarter, b: Quarter) -> Span { Span { from: min(a, b), to: max(a, b) + 1 } }

pub fn Span.has(self, quarter: Int) -> Bool { @from <= quarter < @to }

pub fn paint<T: Copy + Equal>(edit row: [T; quarters], span: Span, value: T) {
  from value

  claim every quarter in 0..quarters {
    identical(row[quarter], if span.has(quarter) { value } else { (old row)[quarter] })
  }

  for quarter in span.from..span.to { row[quarter] = value }
}

pub data Run<T> { span: Span, value: T }

// Joins neighbors that are the same, so that they can be drawn or described as one block.
pub fn runs<T: Copy + Equal>(row: [T]) -> List<Run<T>> {
  require row.size == quarters

  // Every quarter hour is in a run, which has that quarter hour's own value.
  claim every quarter in 0..quarters { result.any(run => run.span.has(quarter)) }
  claim every run in result {
    every quarter in run.span.from..run.span.to { row[quarter] == run.value }
  }

  // The runs follow one another, and no block is broken in two.
  claim every i in 1..result.size {
    result[i - 1].span.to == result[i].span.from and result[i - 1].value != result[i].value
  }

  var found = List<Run<T>>(), from = 0
  for to in 1..=quarters {
    if to == quarters or row[to] != row[from] {
      found.push(Run { span: Span { from, to }, value: row[from] })
      from = to
    }
  }

  found
}
