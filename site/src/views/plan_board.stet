// The adults' rows, which are painted beneath the baby's.
import widgets/tabs
import ../lanes { Lane }
import ../rules/plan { Adult }
import ../rules/row { Run }
import ../rules/week { Routine }
import ../store
import ../words
import ./family_form
import ./lane_editor { LaneName }
import ./timeline { Block, Hours }
import ./track { Brushes, Track }

pub view PlanBoard() {
  <section class="plan" aria-labelledby="plan-title">
    <header>
      <hgroup>
        <h2 id="plan-title">"Your plan"</h2>
        <p>"The plan in view is replayed against every recorded night."</p>
      </hgroup>
      <tabs.Tabs
        id="routines"
        aria-label="Which plan"
        items={Routine.all}
        selected={store.household.routine}
        on.select={store.make(:switch_to(value))}
      >
        view label(routine) { {words.routine(routine)} }
      </tabs.Tabs>
    </header>
    <tabs.Panel id="routines"><PlanRows/></tabs.Panel>
  </section>
}

view PlanRows() {
  <div class="line"><span></span><Hours/></div>
  <Prompt lane={:duty} question="Who would be on duty?"/>
  <PlanLine lane={:duty} name="On duty" id="duty"/>
  for clash in clashes(:duty) key clash.span {
    <p class="clash-remark">"{absence(clash)}, but is on duty."</p>
  }
  <Prompt lane={:place(:first)} question="When can each of you be in bed?"/>
  for adult in Adult.all {
    <PlanLine lane={:place(adult)} name={store.name(adult)} id="place-{adult.name}">
      <button class="link" on.click={family_form.amend_family()}>
        "Asleep again in {words.length(store.family.settling.of(adult))}"
      </button>
    </PlanLine>
  }
  <Prompt lane={:feeds} question="Which feeds can only one of you give?"/>
  <PlanLine lane={:feeds} name="Feeds" id="feeds"/>
  for clash in clashes(:feeds) key clash.span {
    <p class="clash-remark">"{absence(clash)}, so no handover can cover a feed then."</p>
  }
}

fn clashes(lane: Lane) -> List<Run<Adult>> {
  match lane {
    :duty => store.plan.clashes(store.plan.duty)
    :feeds => store.plan.clashes(store.plan.only_feeder)
    :night(_) | :place(_) => []
  }
}

fn absence(clash: Run<Adult>) -> Text {
  "{store.name(clash.value)} is away from {words.hours(clash.span)}"
}

view Prompt(lane: Lane, question: Str) {
  <div class="prompt"><h3>{question}</h3><Brushes lane={lane} label={question}/></div>
}

view PlanLine(lane: Lane, name: Str, children: view(), ...div) {
  <div class="line" ...>
    <LaneName lane={lane}><b>{name}</b></LaneName>
    <Track lane={lane}>
      for run in lanes.runs(lane) key run.span {
        <Block span={run.span} class="block {lanes.classes(run.value)}">
          <span>{lanes.label(run.value)}</span>
        </Block>
      }
      for clash in clashes(lane) key clash.span { <Block span={clash.span} class="clash"/> }
    </Track>
    <div class="aside">children()</div>
  </div>
}
