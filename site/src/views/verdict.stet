// Who sleeps how much in an average night.
import icons { Icon }
import ../findings
import ../rules/calendar { nights_compared }
import ../rules/comparison { Comparison, Measure }
import ../rules/plan { Adult, Plan }
import ../rules/ranking { worthwhile_minutes }
import ../rules/row { quarter_minutes }
import ../store
import ../words

pub view Verdict() {
  <section id="verdict" aria-labelledby="verdict-title">
    if findings.outcome is some(outcome) {
      <p class="routine">{words.routine(store.household.routine)}</p>
      <h2 id="verdict-title" aria-live="polite">
        {headline(outcome, [store.plan], findings.goal)}
      </h2>
      <p class="basis">{basis()}</p>
      for measure in Measure.all {
        <Bars outcome={outcome} measure={measure} id="bars-{measure.name}"/>
      }
      if outcome.uncovered > 0 {
        <Uncovered minutes={outcome.uncovered * quarter_minutes} period="over those nights"/>
      }
      if findings.week_outcome is some(week) {
        <a class="weekly" href="#week">
          <span class="routine">"Our week"</span>
          " "
          <b>{week_headline(week)}</b>
        </a>
      }
    } else {
      <h2 id="verdict-title">"No nights to compare yet"</h2>
      if findings.unfinished > 0 { <p class="basis">{left_out().join(" ")}</p> }
      <ol class="steps">
        <li>"Paint the nights that you remember, even roughly."</li>
        <li>"Beneath them, paint who is on duty and when each of you can be in bed."</li>
        <li>"Look here for who sleeps, and for a fairer time to swap."</li>
      </ol>
      <p class="basis">
        "A blank night is left out, and is never taken for a quiet one. If {store.family.baby} "
        "slept through, press its date and say so."
      </p>
    }
  </section>
}

pub fn week_headline(outcome: Comparison) -> Text {
  headline(outcome, findings.week.evenings.map(it => findings.week.plan_on(it)), findings.goal)
}

fn headline(outcome: Comparison, plans: [Plan], goal: Measure) -> Text {
  if plans.all(plan => plan.duty.all(adult => adult is none)) { return "Nobody is on duty yet" }

  what = if goal is :longest { "unbroken sleep" } else { "sleep" }
  gap = (outcome.minutes(:first, goal) - outcome.minutes(:second, goal)).abs()
  if outcome.worse_off(goal) is some(adult) and gap >= worthwhile_minutes {
    return "{store.name(adult)} gets {words.length(gap)} less {what} than {store.name(adult.other())}"
  }

  "You get about as much {what} as each other"
}

fn basis() -> Text {
  kind = if findings.unfinished == 0 { "recorded" } else { "finished" }
  average = "An average night, from {findings.compared.with_noun("{kind} night", "{kind} nights")}."
  ([average] + left_out()).join(" ")
}

// A sentence for each kind of night that isn't compared, if there are any of it.
fn left_out() -> List<Text> {
  var sentences = List<Text>()
  if findings.unfinished > 0 {
    nights = findings.unfinished.with_noun("night is", "nights are")
    sentences.push("{nights} unfinished, and won’t count until you say so.")
  }

  unrecorded = nights_compared - findings.compared - findings.unfinished
  if unrecorded == 1 { sentences.push("The unrecorded one is left out.") }
  if unrecorded > 1 {
    sentences.push("The {unrecorded} unrecorded ones are left out.")
  }

  sentences
}

// Both measures are drawn to one scale, so that a stretch can be seen as a part of the total.
pub view Bars(outcome: Comparison, measure: Measure, ...div) {
  live full = max(9 * 60, max(outcome.rest.first.total, outcome.rest.second.total))

  <div class="bars" ...>
    <h3>{words.measure(measure)}</h3>
    for adult in Adult.all {
      minutes = outcome.minutes(adult, measure)
      <div class={adult.name}>
        <span>{store.name(adult)}</span>
        <div class="bar"><i style.width="{F64(minutes) * 100.0 / F64(@full)}%"></i></div>
        <b>{words.length(minutes)}</b>
      </div>
    }
  </div>
}

pub view Uncovered(minutes: Int, period: Str) {
  <p class="shortfall">
    <Icon name={icons.triangle_alert}/>
    <span>
      <b>"{words.length(minutes)} of waking is uncovered"</b>
      " {period}. It costs nobody any sleep in these figures, so they may look too good."
    </span>
  </p>
}

// On a narrow screen the verdict is far below the rows, and Undo is far above. So both follow
// the painter down the page. Undo stays when it takes back the only night, since it has the focus.
pub view Glance() {
  if findings.outcome is not none or store.can_redo {
    <div class="glance">
      if findings.outcome is some(outcome) {
        <a href="#verdict">
          <small>
            {words.measure(findings.goal)}
            if outcome.uncovered > 0 {
              ", with "
              <em>"{words.length(outcome.uncovered * quarter_minutes)} uncovered"</em>
            }
          </small>
          for adult in Adult.all {
            <span class={adult.name}>
              "{store.name(adult)} "
              <b>{words.length(outcome.minutes(adult, findings.goal))}</b>
            </span>
          }
        </a>
      }
      <button
        class="ghost icon"
        aria-label="Undo the last change"
        aria-disabled={not store.can_undo}
        on.click={store.step_back()}
      >
        <Icon name={icons.undo_2}/>
      </button>
    </div>
  }
}
