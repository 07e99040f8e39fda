import ./model { is_left_alone, quarters_alone, shared_out }
import ./night { Baby }
import ./plan { Pair, Place }
import ./row { quarters }
import ./samples { NightSketch, PlanSketch, all_on, at, hours, lifelike, night_of }
import ./sleep { Settling }

// The baby feeds at midnight and at 4 am, and each adult takes a quarter of an hour to settle.
fn two_feeds(on: Plan) -> Evidence {
  feeds = night_of([(hours(0, 30), :feeding), (hours(400, 430), :feeding)])
  Evidence { nights: [feeds, none], plan: on, settling: Pair { first: 15, second: 15 } }
}

test "two feeds are shared out, with the smallest change to the plan" {
  :fairer(trials) = advise(Search(two_feeds(all_on(:first))), :longest) else panic("no advice")
  expect trials.map(it => it.rota)
    == [Rota.starting_with(:first, at(400)), Rota.starting_with(:second, at(30))]

  // One sleeps from 12:45 am to 7 am, and the other from 10 pm to 4 am.
  expect trials[0].outcome.minutes(:first, :longest) == 375
  expect trials[0].outcome.minutes(:second, :longest) == 360
}

test "a plan that can't be bettered is kept" {
  shared = Rota.starting_with(:first, at(200)).applied_to(all_on(none))
  expect advise(Search(two_feeds(shared)), :longest) is :keep
  expect advise(Search(two_feeds(shared)), :total) is :keep
}

test "with no recorded nights, nothing is suggested" {
  expect advise(Search(Evidence { ..two_feeds(all_on(none)), nights: [none, none] }), :longest)
    is :keep
}

test "a plan that only looks good because of its holes has them filled" {
  :fill_holes(trial) = advise(Search(two_feeds(all_on(none))), :longest) else panic("no advice")
  expect (trial.outcome.uncovered, trial.outcome.least(:longest)) == (0, 360)
}

test "where sleep can't decide, the hours are split evenly and not all left to one adult" {
  evidence = Evidence { ..two_feeds(all_on(none)), nights: [night_of([(hours(0, 30), :feeding)])] }
  expect advise(Search(evidence), :longest).trials().map(it => rota.handovers(it.duty))
    == [[at(200)]]
}

test "nothing is asked of someone who is away all night" {
  var alone = all_on(:first)
  alone.places.second = [Place.away; quarters]
  expect advise(Search(two_feeds(alone)), :longest) is :keep
}

test "a second handover is suggested when it does better than one" {
  wakings = night_of([
    (hours(2300, 2330), Baby.awake),
    (hours(200, 315), Baby.awake),
    (hours(600, 630), Baby.awake),
  ])
  trials =
    advise(Search(Evidence { ..two_feeds(all_on(:first)), nights: [wakings] }), :total).trials()

  // Taking the long waking or the two short ones costs 90 minutes. Splitting it costs someone 105.
  expect trials.map(it => (rota.handovers(it.duty).size, it.outcome.least(:total)))
    == [(1, 435), (1, 435), (2, 450)]
}

test "no single handover does better than the advice, whose figures are its own" (
  sketches: (NightSketch, NightSketch?),
  sketch: PlanSketch,
  settling: Pair<Settling>,
  goal: Measure,
) {
  nights: List<Night?> = [sketches.0.night(), sketches.1.map(it => it.night())]
  evidence = Evidence { nights, plan: sketch.plan(), settling }
  now = evidence.outcome() else panic("a night is recorded")
  advice = advise(Search(evidence), goal)
  for trial in advice.trials() {
    expect compare(nights, Plan { ..sketch.plan(), duty: trial.duty }, settling) == trial.outcome
  }

  to_beat = if advice is :fairer(trials) {
    trials.map(it => it.outcome.least(goal)).max() else 0
  } else {
    now.least(goal) + 9
  }

  for starter in Adult.all {
    for handover in 1..=quarters {
      changed = Rota.starting_with(starter, handover).applied_to(sketch.plan())
      expect (compare(nights, changed, settling)?.least(goal) else 0) <= to_beat
    }
  }
}

test "the best rota with one handover or two is found, if it's worthwhile" (
  seed: Int,
  goal: Measure,
) {
  set_time_limit(120s)
  evidence = lifelike(seed, 3)
  now = evidence.outcome() else return

  var most = 0
  for adult in Adult.all {
    for from in 0..56 {
      for to in from + 1..=56 {
        if from > 0 and to < 56 and (from % 2 == 1 or to % 2 == 1) { continue }
        outcome =
          compare(evidence.nights, shared_out(evidence.plan, adult, from, to), evidence.settling)
        most = max(most, outcome?.least(goal) else panic("a night is recorded"))
      }
    }
  }

  if advise(Search(evidence), goal) is :fairer(trials) {
    expect trials.map(it => it.outcome.least(goal)).max() == most
  } else {
    expect most < now.least(goal) + 10
  }
}

// Nobody can be found for a waking if neither adult would go to it, were they on duty.
fn quarters_past_help(night: Night, plan: Plan) -> Int {
  with_each = Adult.all.map(adult => Plan { ..plan, duty: [some(adult); quarters] })
  List
    .filled_by(56, quarter => with_each.all(it => is_left_alone(night, it, quarter)))
    .count(it => it)
}

test "a plan with holes that could be filled is offered a way to fill them all" (
  seed: Int,
  goal: Measure,
) {
  evidence = lifelike(seed, 3)
  recorded = evidence.nights.filter_map(night => night)
  past_help = recorded.sum(night => quarters_past_help(night, evidence.plan))
  trials = advise(Search(evidence), goal).trials()
  if recorded.sum(night => quarters_alone(night, evidence.plan)) > past_help {
    expect not trials.is_empty()
  }

  for trial in trials {
    changed = Plan { ..evidence.plan, duty: trial.duty }
    expect recorded.sum(night => quarters_alone(night, changed)) == past_help
  }
}
