import ./plan { Adult }
import ./row { Span }
import ./samples { Strokes, lifelike }

test "after any changes to the duty hours, it agrees with replaying every night" (
  seed: Int,
  strokes: Strokes<Adult?>,
) {
  var evidence = lifelike(seed, 4), replayer = Replayer(evidence)
  for (start, end, adult) in strokes {
    row.paint(edit evidence.plan.duty, Span.between(start, end), adult)
    expect replayer.outcome_with(evidence.plan.duty) == evidence.outcome()
  }
}
