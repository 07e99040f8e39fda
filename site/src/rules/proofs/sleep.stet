part of sleep

// Adding up the stretches counts each minute that's in one of them exactly once.
pub proof fn total_counts_minutes(slept: [Stretch], end: Int) {
  require are_apart(slept), 0 <= end, every stretch in slept { stretch.to <= end }
  decreases slept.size
  claim slept.sum(it => it.to - it.from)
    == range_list(0, end).count(minute => is_within(minute, slept))

  if slept.last() is some(last) {
    earlier = slept[..slept.size - 1]
    prove every stretch in earlier { stretch.to < last.from }
    total_counts_minutes(earlier, last.from)
    count_same(
      range_list(0, last.from),
      minute => is_within(minute, earlier),
      minute => is_within(minute, slept),
    )
    range_list_join(0, last.from, last.to)
    range_list_join(0, last.to, end)
    prove range_list(last.from, last.to).count(minute => is_within(minute, slept))
      == last.to - last.from
    prove range_list(last.to, end).count(minute => is_within(minute, slept)) == 0
  }
}

// An unbroken run of minutes lies inside a single stretch.
pub proof fn runs_are_in_one_stretch(slept: [Stretch], from: Int, to: Int) {
  require are_apart(slept), from < to, every minute in from..to { is_within(minute, slept) }
  claim slept.any(it => it.from <= from and to <= it.to)

  prove every j in 0..slept.size {
    every i in 0..j { slept[i].to < slept[j].from }
  }

  prove is_within(from, slept)

  if slept.first_where(it => it.from <= from < it.to) is some(stretch) {
    prove not is_within(stretch.to, slept)
  }
}
