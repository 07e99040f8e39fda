part of sleep

// Adding up the stretches counts each minute that's in one of them exactly once.
pub proof fn total_counts_minutes(slept: [Stretch], end: Int) {
  require are_apart(slept), 0 <= end, every stretch in slept { stretch.to <= end }
  decreases slept.size
  claim slept.sum(it => it.to - it.from)
    == range_list(0, end).count(minute => is_within(minute, slept))

  if slept.last() is some(last) {
    earlier = slept[..slept.size - 1]
    total_counts_minutes(earlier, last.from)
    count_same(
      range_list(0, last.from),
      minute => is_within(minute, earlier),
      minute => is_within(minute, slept),
    )
    range_list_join(0, last.to, end)
    prove range_list(last.from, last.to).count(minute => is_within(minute, slept))
      == last.to - last.from
  }
}

// An unbroken run of minutes lies inside a single stretch.
pub proof fn runs_are_in_one_stretch(slept: [Stretch], from: Int, to: Int) {
  require are_apart(slept), from < to, every minute in from..to { is_within(minute, slept) }
  claim slept.any(it => it.from <= from and to <= it.to)

  if slept.first_where(it => it.from <= from < it.to) is some(stretch) {
    // The minute after a stretch is in no other, so the run can't go past it.
    prove not is_within(stretch.to, slept)
  }
}
