import ./model { shared_out }
import ./night { Baby, Night }
import ./plan { Duty, Pair }
import ./samples { all_on, at, hours, lifelike_week, night_of }
import ./week { Evening, Turn, first_evenings }
import ./row

fn cards_for(week: Week, goal: Measure) -> List<Card> {
  cards(week, Search(week.evidence(:work_nights)), Search(week.evidence(:nights_off)), goal)
}

// The first adult is on duty all week, and each takes a quarter of an hour to settle.
fn one_sided(night: Night?) -> Week {
  Week {
    evenings: first_evenings,
    work_plan: all_on(:first),
    off_plan: all_on(:first),
    nights: [night],
    settling: Pair { first: 15, second: 15 },
  }
}

const two_feeds = night_of([(hours(0, 30), :feeding), (hours(400, 430), :feeding)])

test "there's no card without a night, or for a plan whose hours no evening follows" {
  expect cards_for(one_sided(none), :longest).is_empty()

  var week = one_sided(two_feeds)
  expect cards_for(week, :longest).map(it => it.routine) == [Routine.work_nights, :nights_off]
  for day in [4, 5] { week.evenings[day].turn = :first }
  expect cards_for(week, :longest).map(it => it.routine) == [Routine.work_nights]
}

test "the fairer card comes first, and on a tie that's the one for work nights" {
  var week = one_sided(two_feeds)
  for day in [3, 6] { week.evenings[day].routine = :nights_off }
  week.evenings[0].turn = :first
  expect cards_for(week, :total).map(it => it.routine) == [Routine.nights_off, :work_nights]

  (week.evenings[0].turn, week.evenings[6].turn) = (none, some(Turn.first))
  expect cards_for(week, :total).map(it => it.routine) == [Routine.work_nights, :nights_off]
}

test "a card has to win 10 minutes a night, and 9 won't do" {
  // Only Friday can change, where she would be spared a half-hour feed and the time that she
  // settles.
  var week = one_sided(night_of([(hours(0, 30), :feeding)]))
  for day in [0, 1, 2, 3, 5, 6] { week.evenings[day].turn = :first }
  week.settling.first = 35
  expect cards_for(week, :total).is_empty()
  week.settling.first = 40
  expect cards_for(week, :total).map(it => it.week_outcome.least(:total)) == [480]
}

test "a second handover is used when it does better than any one" {
  wakings = [hours(2300, 2330), hours(200, 315), hours(600, 630)].map(it => (it, Baby.awake))
  week = Week { ..one_sided(night_of(wakings)), evenings: [Evening { routine: :work_nights }; 7] }
  [card] = cards_for(week, :total) else panic("only work nights can change")
  expect (rota.handovers(card.duty).size, card.week_outcome.least(:total)) == (2, 450)
}

test "a plan whose evenings are all swapped has a card, whose hours are the other way round" {
  // Only he can give the first feed, so the second has to be hers.
  var week = Week { ..one_sided(two_feeds), evenings: [Evening { routine: :work_nights }; 7] }
  row.paint(edit week.work_plan.only_feeder, hours(0, 30), some(Adult.second))
  week.work_plan.duty = all_on(:second).duty
  [planned] = cards_for(week, :total) else panic("only work nights can change")

  week.work_plan.duty = all_on(:first).duty
  for edit evening in week.evenings { evening.turn = :swapped }
  [swapped] = cards_for(week, :total) else panic("only work nights can change")
  expect [planned, swapped].map(it => it.duty[at(400)]) == [some(Adult.first), Adult.second]
  expect swapped.week_outcome == planned.week_outcome
}

// Replays the whole week for every set of hours, and ranks them as README.md says.
fn slowly_found(week: Week, routine: Routine, goal: Measure) -> (Duty, Comparison) {
  other_measure = if goal is :total { Measure.longest } else { :total }
  var ranked = List<(List<Int>, Duty, Comparison)>(), changed = copy week
  for adult in Adult.all {
    for from in 0..56 by 2 {
      for to in from + 1..=56 {
        if from > 0 and (to == 56 or to % 2 == 1) { continue }
        changed.plan(routine) = shared_out(week.plan(routine), adult, from, to)
        (duty, outcome) = (changed.plan(routine).duty, changed.outcome() else panic("no nights"))
        rank: List<Int> = [
          outcome.least(goal),
          if from == 0 { 1 } else { 0 },
          Adult.all.sum(it => outcome.minutes(it, goal)),
          outcome.least(other_measure),
          -max(1, rota.handovers(duty).size),
          List.filled_by(56, i => duty[i] == week.plan(routine).duty[i]).count(it => it),
          min(duty.count(it => it == adult), duty.count(it => it == adult.other())),
        ]
        ranked.push((rank, duty, outcome))
      }
    }
  }

  top = ranked.max_by(it => it.0) else panic("nothing was tried")
  (top.1, top.2)
}

test "the cards are those that replaying the whole week for every rota would find" {
  set_time_limit(120s)
  (week, goal) = (lifelike_week(each(0..60), 3), each(Measure.longest, Measure.total))
  now = week.outcome() else return
  found = cards_for(week, goal)
  for routine in Routine.all {
    expect found.filter(it => it.routine == routine).map(it => (it.duty, it.week_outcome))
      == [slowly_found(week, routine, goal)].filter(it => it.1.least(goal) >= now.least(goal) + 10)
  }
}
