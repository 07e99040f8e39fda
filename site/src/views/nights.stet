// The baby's nights, each replayed under the plan.
import time { Date }
import ../clock
import ../rules/comparison { Replay }
import ../rules/night { Night }
import ../rules/plan { Adult }
import ../rules/row
import ../rules/sleep
import ../store
import ../words
import ./duty_strip { DutyStrip }
import ./lane_editor { LaneName }
import ./timeline { Bar, Block, Hours }
import ./track { Brushes, Track }

pub view Nights() {
  <section class="nights" aria-labelledby="nights-title">
    <header>
      <hgroup>
        <h2 id="nights-title" tabindex="-1">"{store.family.baby}’s nights"</h2>
        <p>"Drag along a night to paint it, or press its date to enter times."</p>
      </hgroup>
      <Brushes lane={:night(clock.fortnight.last_night)} label="Brush for the baby"/>
    </header>
    <div class="line"><span></span><Hours/></div>
    <div class="line">
      <small class="heading">"On duty"</small>
      <a href="#duty" aria-label="Go to the duty hours"><DutyStrip duty={store.plan.duty}/></a>
      <small class="aside">"Longest stretch"</small>
    </div>
    for date in clock.fortnight.ended() key date { <NightLine date={date}/> }
    if clock.fortnight.tonight is some(date) {
      <NightLine date={date} is_tonight={true} key={date}/>
    }
    <Legend/>
  </section>
}

view NightLine(date: Date, is_tonight: Bool = false) {
  live night: Night? = store.household.nights.get(date)
  live replayed = @night.map(it => comparison.replay(it, store.plan, store.family.settling))
  live is_unfinished = store.household.is_unfinished(date)

  // The button goes once it's pressed, so the focus moves to the night's name.
  fn finish() {
    store.make(:mark_finished(date))
    lane_editor.focus_night(date)
  }

  <div
    class="line night"
    class.unrecorded={@night is none}
    class.unfinished={@is_unfinished}
    data-date="{date}"
  >
    <LaneName lane={:night(date)}>
      if is_tonight {
        "Tonight"
      } else {
        <span>{words.weekday(date)}</span> " " <b>"{date.day}"</b>
      }
    </LaneName>
    <Track lane={:night(date)}>
      if @night is some(night) and @replayed is some(replayed) {
        <Wakings night={night} replayed={replayed}/>
        if @is_unfinished {
          <span class="remark">"Unfinished"</span>
        } else if not is_tonight {
          for adult in Adult.all { <SleepLane adult={adult} replayed={replayed}/> }
          if night.is_peaceful() { <span class="remark">"Slept through"</span> }
        }
      } else {
        <span class="remark">"Not recorded"</span>
      }
    </Track>
    <div class="aside">
      if @is_unfinished {
        <button aria-label="That’s the whole night: {words.day(date)}" on.click={finish()}>
          "That’s the whole night"
        </button>
      } else if is_tonight {
        <small>"Counts from 9 am"</small>
      } else if @replayed is some(replayed) {
        for adult in Adult.all {
          <span class="figure {adult.name}">
            <span class="sr-only">"{store.name(adult)} "</span>
            {words.length(replayed.minutes(adult, :longest))}
          </span>
        }
      } else {
        <small>"Left out"</small>
      }
    </div>
  </div>
}

// Each waking is underlined in the color of whoever takes it.
view Wakings(night: Night, replayed: Replay) {
  for run in row.runs(night.baby) key run.span {
    if run.value is not :asleep { <Block span={run.span} class="waking {run.value.name}"/> }
  }
  for run in row.runs(replayed.care) key run.span {
    match run.value {
      :not_needed => {}
      :given(adult) => <Block span={run.span} class="care {adult.name}"/>
      :uncovered => <Block span={run.span} class="uncovered"/>
    }
  }
}

view SleepLane(adult: Adult, replayed: Replay) {
  slept = replayed.slept.of(adult)

  for stretch in slept key stretch {
    <Bar
      from={stretch.from}
      to={stretch.to}
      class="sleep {adult.name}"
      class.longest={stretch.minutes() == sleep.longest(slept)}
    />
  }
}

view Legend() {
  <ul class="legend">
    for adult in Adult.all {
      <li><i class="key-care {adult.name}"></i>"{store.name(adult)} takes it"</li>
    }
    <li><i class="key-uncovered"></i>"Uncovered"</li>
    for adult in Adult.all {
      <li><i class="key-sleep {adult.name}"></i>"{store.name(adult)} asleep"</li>
    }
    <li>"The brightest line is the longest stretch."</li>
  </ul>
}
