// The pieces that every row is drawn with, so that they all line up with the hours.
import ../rules/row { Span, night_minutes, quarter_minutes, quarters }
import ../words

// How far across a row a minute of the night is.
pub fn percent(minute: Int) -> F64 { F64(minute) * 100.0 / F64(night_minutes) }

// Something that lasts from one minute of the night to another.
pub view Bar(from: Int, to: Int, children: view(), ...span) {
  <span style.left="{percent(from)}%" style.width="{percent(to - from)}%" ...>children()</span>
}

pub view Block(span: Span, children: view(), ...span) {
  <Bar from={span.from * quarter_minutes} to={span.to * quarter_minutes} ...>children()</Bar>
}

pub view Hours() {
  <div class="hours" aria-hidden="true">
    for quarter in 0..=quarters by 4 {
      <span style.left="{percent(quarter * quarter_minutes)}%">
        {if quarter == 20 { "12 am" } else { words.clock(quarter) }}
      </span>
    }
  </div>
}
