// The suggested handovers, each with what it would do for both adults.
import icons { Icon }
import locale
import ../clock
import ../findings
import ../rules/comparison { Comparison, Measure }
import ../rules/plan { Adult, Duty }
import ../rules/ranking { worthwhile_minutes }
import ../rules/rota { Rota }
import ../rules/row
import ../rules/search { Trial }
import ../rules/suggestions
import ../store
import ../words
import ./duty_strip { DutyStrip }

pub view Advice(now: Comparison) {
  live advice = suggestions.advise(findings.search, findings.goal)

  <section id="advice" aria-labelledby="advice-title" tabindex="-1">
    <header>
      <h2 id="advice-title">"A fairer handover"</h2>
      <GoalChoice/>
    </header>
    match @advice {
      :fairer(_) => {}
      :fill_holes(_) => <p class="remark">
        "Your plan leaves wakings to nobody, so its figures look better than they are. This is the "
        "fairest way that was found to cover them."
      </p>
      :keep => <p class="remark">
        "No handover that was tried is fairer than your plan by {worthwhile_minutes} minutes a "
        "night. An earlier bedtime, or a feed that either of you can give, may still help."
      </p>
    }
    for i, trial in @advice.trials() key trial.rota {
      <Suggestion trial={trial} now={now} is_foremost={i == 0}/>
    }
  </section>
}

view GoalChoice() {
  <div class="segmented" role="group" aria-label="What to even out">
    for measure in Measure.all {
      <button
        class="small"
        aria-pressed={findings.goal == measure}
        on.click={findings.choose_goal(measure)}
      >
        {words.measure(measure)}
      </button>
    }
  </div>
}

view Suggestion(trial: Trial, now: Comparison, is_foremost: Bool) {
  <article class="suggestion">
    <header>
      <h3>{describe(trial.duty)}</h3>
      <button
        class="small"
        class.primary={is_foremost}
        aria-label="Use this: {describe(trial.duty)}"
        on.click={take_suggestion(trial)}
      >
        "Use this"
      </button>
    </header>
    <DutyStrip duty={trial.duty}/>
    <Gains before={now} after={trial.outcome}/>
    <WeekAfter rota={trial.rota}/>
  </article>
}

pub fn take_suggestion(trial: Trial) {
  store.make(:take_suggestion(trial.rota))
  store.offer_undo("The duty hours have changed.")
}

// Such as "Sam until 2 am, then Maya". A busier night is told by whoever has fewer shifts in it.
pub fn describe(duty: Duty) -> Text {
  runs = row.runs(duty)
  if runs is [early, late] and early.value is some(starter) and late.value is some(finisher) {
    return "{store.name(starter)} until {words.clock(late.span.from)}, then {store.name(finisher)}"
  }

  working = Adult.all.filter(adult => duty.has(adult))
  adult = working.min_by(it => runs.count(run => run.value == it)) else return "Nobody is at home"
  shifts = runs.filter(run => run.value == adult).map(run => words.hours(run.span))
  "{store.name(adult)} takes {locale.list(shifts)}"
}

// What each adult would get by both measures, so that nobody's loss is hidden.
pub view Gains(before: Comparison, after: Comparison) {
  <div class="gains">
    for adult in Adult.all {
      <dl class={adult.name}>
        <dt>{store.name(adult)}</dt>
        for measure in Measure.all {
          minutes = after.minutes(adult, measure)
          <dd>
            <b>{words.length(minutes)}</b>
            " {words.measured(measure)} "
            <small>{words.difference(minutes - before.minutes(adult, measure))}</small>
          </dd>
        }
      </dl>
    }
  </div>
}

// What's fairer for the plan in view may take away the nights that make up for the other's.
pub view WeekAfter(rota: Rota) {
  live outcome = store.household.week_after(rota, clock.fortnight).outcome()

  if findings.week_outcome is some(now) and @outcome is some(after) {
    <p class="week-after">
      <span>"Our week, {words.measured(findings.goal)}:"</span>
      for adult in Adult.all {
        " "
        <span class={adult.name}>
          "{store.name(adult)} {words.length(after.minutes(adult, findings.goal))}"
        </span>
      }
      if ranking.is_less_fair(after, now, findings.goal) {
        " "
        <strong><Icon name={icons.triangle_alert}/>"Less fair over the week"</strong>
      }
    </p>
  }
}
