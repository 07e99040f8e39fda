// The adults' rows, which are painted beneath the baby's.
import ../lanes { Lane }
import ../rules/plan { Adult }
import ../store
import ../words
import ./timeline { Block, Hours }

pub view PlanBoard() {
  <section class="plan" aria-labelledby="plan-title">
    <header>
      <hgroup>
        <h2 id="plan-title">"Your plan"</h2>
        <p>"It’s replayed against every recorded night."</p>
      </hgroup>
    </header>
    <div class="line"><span></span><Hours/></div>
    <Prompt>"Who would be on duty?"</Prompt>
    <PlanLine lane={:duty} name="On duty" id="duty"/>
    <Prompt>"When can each of you be in bed?"</Prompt>
    for adult in Adult.all {
      <PlanLine lane={:place(adult)} name={store.name(adult)} id="place-{adult.name}">
        <small>"Settles in {words.length(store.family.settling.of(adult))}"</small>
      </PlanLine>
    }
    <Prompt>"Which feeds can only one of you give?"</Prompt>
    <PlanLine lane={:feeds} name="Feeds" id="feeds"/>
  </section>
}

view Prompt(children: view()) {
  <div class="prompt"><h3>children()</h3></div>
}

view PlanLine(lane: Lane, name: Str, children: view(), ...div) {
  <div class="line" ...>
    <span class="name"><b>{name}</b></span>
    <div class="track">
      for run in lanes.runs(lane) key run.span {
        <Block span={run.span} class="block {lanes.classes(run.value)}">
          <span>{lanes.label(run.value)}</span>
        </Block>
      }
      if lane is :duty {
        for span in store.plan.on_duty_while_away() key span { <Block span={span} class="clash"/> }
      }
    </div>
    <div class="aside">children()</div>
  </div>
}
