// The duty hours for each plan that would make the whole week fairer.
import ../findings
import ../rules/comparison { Comparison }
import ../rules/fairer_week { Card }
import ../rules/ranking { worthwhile_minutes }
import ../store
import ../words
import ./advice { Gains }
import ./duty_strip { DutyStrip }

pub view WeekCards(now: Comparison) {
  <div id="fairer-week" role="group" aria-labelledby="fairer-week-title">
    <hgroup>
      <h3 id="fairer-week-title" tabindex="-1">"A fairer week"</h3>
      <p>
        if findings.cards.is_empty() {
          "No duty hours that were tried, for either plan, make the week fairer by "
          "{worthwhile_minutes} minutes a night. Changing whose night it is may still help."
        } else {
          "By {words.measure(findings.goal).lower_ascii()}. The figures are an average night of "
          "the whole week, with your turns as they are."
        }
      </p>
    </hgroup>
    for card in findings.cards key card.routine { <WeekCard card={card} now={now}/> }
  </div>
}

view WeekCard(card: Card, now: Comparison) {
  title = "{words.routine(card.routine)}: {advice.describe(card.duty)}"

  <article class="week-card">
    <header>
      <h4>{title}</h4>
      <button class="small" aria-label="Use this for {title}" on.click={take_card(card)}>
        "Use this"
      </button>
    </header>
    <DutyStrip duty={card.duty}/>
    <Gains before={now} after={card.week_outcome}/>
  </article>
}

fn take_card(card: Card) {
  store.make(:take_card(card.routine, card.rota))
  store.offer_undo("{words.routine(card.routine)} have new duty hours.")
  Window.focus("fairer-week-title")  // The card goes, with its button.
}
