import ./model { live_through, quarters_alone }
import ./samples { NightSketch, PlanSketch, all_on, hours, night_of }

const settling = Pair<Settling> { first: 20, second: 10 }

test "the figures are averages of the recorded nights alone" {
  // The first adult sleeps for 3h and then 5h 10m, and on the peaceful night for 9h.
  nights = [some(night_of([(hours(100, 130), :feeding)])), none, some(Night.slept_through())]
  found = compare(nights, all_on(:first), settling) else panic("two nights are recorded")
  expect found.replays == 2
  expect found.rest.first == Rest { longest: 425, total: 515 }
  expect found.rest.second == Rest { longest: 540, total: 540 }
  expect (found.worse_off(:longest), found.least(:longest)) == (some(Adult.first), 425)
}

test "there is nothing to compare until a night is recorded" {
  expect compare([], all_on(:first), settling) is none
  expect compare([none, none], all_on(:first), settling) is none
}

test "uncovered quarter hours are added up over the nights" {
  woke = some(night_of([(hours(100, 145), :awake)]))
  expect compare([woke, woke], all_on(none), settling)?.uncovered == 6
}

test "the figures agree with living through each night" (
  sketches: List<NightSketch?>,
  sketch: PlanSketch,
  times: Pair<Settling>,
) {
  nights = sketches.map(it => it.map(recorded => recorded.night()))
  expect_the_models_figures(nights, sketch.plan(), times)
}

test "so do the figures of a busy two weeks" (seed: Int) {
  evidence = samples.lifelike(seed, 14)
  expect_the_models_figures(evidence.nights, evidence.plan, evidence.settling)
}

fn expect_the_models_figures(nights: [Night?], plan: Plan, times: Pair<Settling>) {
  found = compare(nights, plan, times) else {
    expect nights.all(it => it is none)
    return
  }

  alone = nights.filter_map(it => quarters_alone(try it, plan))
  expect (found.replays, found.uncovered) == (alone.size, alone.sum())

  for (adult, time) in [(Adult.first, times.first), (Adult.second, times.second)] {
    lived = nights.filter_map(it => live_through(try it, plan, adult, time))
    count = F64(lived.size)
    expect F64(found.minutes(adult, :longest)) == (F64(lived.sum(it => it.0)) / count).round()
    expect F64(found.minutes(adult, :total)) == (F64(lived.sum(it => it.1)) / count).round()
  }
}
