// The seven evenings, each with its kind, its turn and the duty hours that follow from them.
import fields
import locale
import extra/data_table
import ../clock
import ../findings
import ../rules/comparison { Measure }
import ../rules/plan { Adult, Duty }
import ../rules/row
import ../rules/week { Day, Routine, days }
import ../store
import ../words
import ./duty_strip { DutyStrip }

pub data Line { day: Day }

pub Line is fields.Fields

fn column(field: Str, label: Str) -> data_table.Column {
  data_table.column(field, label, has_data: false)
}

pub view Evenings() {
  live adults: List<Adult> = if findings.evening_outcomes is none { [] } else { Adult.all }
  live columns = [
    column("evening", "Evening"),
    column("kind", "Kind"),
    column("turn", "Turn"),
    column("duty", "On duty"),
  ][..] + @adults.map(adult => column(adult.name, store.name(adult)))
  live lines = List.filled_by(days, day => Line { day })
  live table = data_table.table(@lines, it => "{it.day}", @columns)

  <data_table.Table table={@table} label="The evenings of our week" cards={false} class="evenings">
    view row(index, line) {
      <data_table.TableRow
        table={@table}
        index={index}
        row={line}
        cell={Cell}
        class.marked={line.record.day == clock.fortnight.coming_evening()}
      />
    }
  </data_table.Table>
}

view Cell(line: Line, field: Text) {
  live evening = store.household.evenings[line.day]
  live name = locale.weekday_name(line.day + 1)

  match field {
    "evening" => <div class="day">
      <b>{@name}</b>
      if line.day == clock.fortnight.coming_evening() {
        " "
        <span class="badge primary">
          if clock.fortnight.tonight is none { "Next" } else { "Tonight" }
        </span>
      }
    </div>
    "kind" => <select
      aria-label="Kind: {@name}"
      value={@evening.routine}
      on.change={store.make(:set_routine(line.day, value))}
    >
      for routine in Routine.all {
        <option value={routine.name}>{words.kind(routine)}</option>
      }
    </select>
    "turn" => <select
      aria-label="Turn: {@name}"
      value={@evening.turn}
      on.change={store.make(:set_turn(line.day, value))}
    >
      <option value="">"As planned"</option>
      for adult in Adult.all {
        <option value={adult.name}>"{store.name(adult)}’s night"</option>
      }
      <option value="swapped">"Swapped"</option>
    </select>
    "duty" => {
      duty = findings.week.plan_on(@evening).duty
      <DutyStrip duty={duty}/>
      <p class="shifts">{shifts(duty)}</p>
    }
    "first" => <Slept day={line.day} adult={:first}/>
    else => <Slept day={line.day} adult={:second}/>
  }
}

view Slept(day: Day, adult: Adult) {
  outcomes = findings.evening_outcomes else return

  <div class="whose {adult.name}">{store.name(adult)}</div>
  for measure in Measure.all {
    <div class="slept {adult.name}">
      <b>{words.length(outcomes[day].minutes(adult, measure))}</b>
      " {words.measured(measure)}"
    </div>
  }
}

// Such as "Sam until 11 pm, Maya until 4 am, then nobody". A plan may have holes, so it tells all.
fn shifts(duty: Duty) -> Text {
  runs = row.runs(duty)
  var told = List<Text>()
  for i, run in runs {
    who: Text = run.value.map(store.name) else if i == 0 { "Nobody" } else { "nobody" }
    if runs.size == 1 { return "{who} all night" }
    told.push(
      if i + 1 < runs.size { "{who} until {words.clock(run.span.to)}" } else { "then {who}" }
    )
  }

  told.join(", ")
}
