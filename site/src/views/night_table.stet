// The figures that the averages are made from, a row for each compared night.
import fields
import time { Date }
import extra/data_table
import ../clock
import ../rules/comparison
import ../rules/night { Night }
import ../rules/row { quarter_minutes }
import ../store
import ../words

// Each figure is in minutes.
pub data Figures {
  date: Date,
  first_longest: Int,
  first_total: Int,
  second_longest: Int,
  second_total: Int,
  uncovered: Int,
}

pub Figures is fields.Fields

fn figures_for(date: Date) -> Figures? {
  night: Night = try store.household.finished_night(date)
  replayed = comparison.replay(night, store.plan, store.family.settling)
  Figures {
    date,
    first_longest: replayed.minutes(:first, :longest),
    first_total: replayed.minutes(:first, :total),
    second_longest: replayed.minutes(:second, :longest),
    second_total: replayed.minutes(:second, :total),
    uncovered: replayed.uncovered() * quarter_minutes,
  }
}

pub view NightTable() {
  live columns = [
    data_table.column("date", "Night"),
    data_table.column("first_longest", "{store.name(:first)} unbroken", cell_class: "first"),
    data_table.column("second_longest", "{store.name(:second)} unbroken", cell_class: "second"),
    data_table.column("first_total", "{store.name(:first)} in all", cell_class: "first"),
    data_table.column("second_total", "{store.name(:second)} in all", cell_class: "second"),
    data_table.column("uncovered", "Uncovered"),
  ]
  live rows = clock.fortnight.ended().filter_map(figures_for)
  live table = data_table.table(@rows, it => "{it.date}", @columns, default_sort: "date")

  <section id="night-table" aria-labelledby="table-title">
    <header><h2 id="table-title">"Night by night"</h2></header>
    <data_table.Table
      table={@table}
      label="Sleep on each compared night"
      cards={false}
      class="pin-first"
    >
      view cell(night, field) {
        match field {
          "date" => "{words.day(night.date)}"
          "first_longest" => "{words.length(night.first_longest)}"
          "first_total" => "{words.length(night.first_total)}"
          "second_longest" => "{words.length(night.second_longest)}"
          "second_total" => "{words.length(night.second_total)}"
          else => if night.uncovered > 0 {
            <b class="danger">{words.length(night.uncovered)}</b>
          } else {
            "None"
          }
        }
      }
    </data_table.Table>
  </section>
}
