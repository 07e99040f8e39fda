// Each adult's sleep for every time at which they could hand over. Where the lines meet, it's even.
import ../findings
import ../rules/comparison { Comparison }
import ../rules/plan { Adult }
import ../rules/ranking
import ../rules/row { quarter_minutes, quarters }
import ../rules/search { Trial }
import ../store
import ../words
import ./advice { Gains, WeekAfter }
import ./timeline { Hours }

pub view Curves(now: Comparison) {
  // Until the person chooses for themselves, the chart stays on the fairest choice.
  var chosen_starter: Adult? = none
  var chosen_time: Int? = none
  live starter = @chosen_starter else fairest_starter()
  live trials = findings.search.one_handover.of(@starter)
  live picked = @trials.first_where(trial => handover(trial) == @chosen_time) else fairest(@trials)

  <section id="curves" aria-labelledby="curves-title">
    <header>
      <hgroup>
        <h2 id="curves-title">"Try every handover"</h2>
        <p>
          "{words.measure(findings.goal)} for each of you, by the time that you swap. Slide along it."
        </p>
      </hgroup>
      <div class="segmented" role="group" aria-label="Who takes the first shift">
        for adult in Adult.all {
          <button
            class="small"
            aria-pressed={adult == @starter}
            on.click={(@chosen_starter, @chosen_time) = (some(adult), none)}
          >
            "{store.name(adult)} first"
          </button>
        }
      </div>
    </header>
    if @picked is some(picked) {
      <Chart
        trials={@trials}
        picked={picked}
        on.pick={(@chosen_starter, @chosen_time) = (some(@starter), some(value))}
      />
      <footer>
        <h3>{advice.describe(picked.duty)}</h3>
        <Gains before={now} after={picked.outcome}/>
        <WeekAfter rota={picked.rota}/>
        is_in_use = picked.duty == store.plan.duty
        <button
          aria-disabled={is_in_use}
          on.click={if not is_in_use { advice.take_suggestion(picked) }}
        >
          "Use this handover"
        </button>
      </footer>
    }
  </section>
}

fn handover(trial: Trial) -> Int { trial.rota.shift.to }

fn fairest(trials: [Trial]) -> Trial? { ranking.best(trials, store.plan.duty, findings.goal) }

fn fairest_starter() -> Adult {
  fairest(findings.search.with_either_starter())?.rota.adult else :first
}

fn minutes(trial: Trial, adult: Adult) -> Int { trial.outcome.minutes(adult, findings.goal) }

// The hours at the foot and the top of a chart, which are even and leave room round the lines.
data Scale { low: Int, high: Int }

fn Scale.fitting(trials: [Trial]) -> Scale {
  all = trials.flat_map(trial => [minutes(trial, :first), minutes(trial, :second)])
  Scale { low: max(0, (all.min() else 0) - 30) / 120 * 2, high: ((all.max() else 0) / 120 + 1) * 2 }
}

// How far down the chart an amount of sleep is, as a percentage.
fn Scale.depth(self, slept: Int) -> F64 {
  F64(@high * 60 - slept) * 100.0 / F64((@high - @low) * 60)
}

fn across(trial: Trial) -> F64 { timeline.percent(handover(trial) * quarter_minutes) }

// An unseen slider lies over the chart, so that it works by mouse, finger and keyboard alike.
view Chart(trials: [Trial], picked: Trial, on.pick: Int) {
  live scale = Scale.fitting(trials)

  <div class="line">
    <div class="scale" aria-hidden="true">
      for hour in @scale.low..=@scale.high by 2 {
        <span style.top="{@scale.depth(hour * 60)}%">"{hour}h"</span>
      }
    </div>
    <div class="chart">
      <svg viewBox="0 0 100 100" preserveAspectRatio="none" aria-hidden="true">
        for hour in @scale.low..=@scale.high by 2 {
          <line x1="0" x2="100" y1={@scale.depth(hour * 60)} y2={@scale.depth(hour * 60)}/>
        }
        for adult in Adult.all {
          points = trials.map(it => "{across(it)},{@scale.depth(minutes(it, adult))}")
          <polyline class={adult.name} points={points.join(" ")}/>
        }
      </svg>
      <span class="needle" style.left="{across(picked)}%"></span>
      for adult in Adult.all {
        <span
          class="dot {adult.name}"
          style.left="{across(picked)}%"
          style.top="{@scale.depth(minutes(picked, adult))}%"
        ></span>
      }
      <input
        type="range"
        aria-label="Handover time"
        aria-valuetext={words.clock(handover(picked))}
        min="1"
        max={quarters}
        value={handover(picked)}
        on.input={on.pick(value)}
      />
    </div>
    <ul class="aside">
      for adult in Adult.all { <li class={adult.name}>{store.name(adult)}</li> }
    </ul>
  </div>
  <div class="line"><span></span><Hours/></div>
}
