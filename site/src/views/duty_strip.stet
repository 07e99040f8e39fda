import ../lanes
import ../rules/plan { Duty }
import ../rules/row
import ./timeline { Block }

// A small picture of a night's duty hours, which is only to look at.
pub view DutyStrip(duty: Duty) {
  <div class="strip" aria-hidden="true">
    for run in row.runs(duty) key run.span {
      <Block span={run.span} class="block {lanes.classes(:duty(run.value))}">
        <span>{lanes.label(:duty(run.value))}</span>
      </Block>
    }
  </div>
}
