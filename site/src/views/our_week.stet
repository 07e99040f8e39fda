// The whole week, in which one adult's bad nights may be made up for by their good ones.
import ../findings
import ../rules/comparison { Comparison, Measure }
import ../rules/week
import ./evenings { Evenings }
import ./verdict { Bars, Uncovered }
import ./week_cards { WeekCards }

pub view OurWeek() {
  <section id="week" aria-labelledby="week-title">
    <header>
      <hgroup>
        <h2 id="week-title">"Our week"</h2>
        <p>
          "Each evening follows its plan. On someone’s own night, they’re on duty whenever they’re "
          "at home. On a swapped evening, you take each other’s shifts while you’re at home."
        </p>
      </hgroup>
    </header>
    if findings.week_outcome is some(now) {
      <Average now={now}/>
    } else {
      <p class="basis">
        "You can set the evenings now. Their figures come once a night is compared."
      </p>
    }
    <Evenings/>
    if findings.week_outcome is some(now) { <WeekCards now={now}/> }
  </section>
}

view Average(now: Comparison) {
  compared = findings.compared.with_noun("compared night", "compared nights")

  <h3 class="headline" aria-live="polite">{verdict.week_headline(now)}</h3>
  <p class="basis">"An average night, from all seven evenings over {compared}."</p>
  <div class="measures">
    for measure in Measure.all {
      <Bars outcome={now} measure={measure}/>
    }
  </div>
  if now.uncovered > 0 {
    <Uncovered minutes={week.uncovered_minutes(now)} period="in an average week"/>
  }
}
