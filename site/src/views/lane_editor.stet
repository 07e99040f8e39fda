// A row in words, and a form to paint it by. It's for a keyboard, a screen reader or a small
// screen.
import icons { Icon }
import time { Date }
import widgets/dialog
import ../clock
import ../lanes { Lane }
import ../painting
import ../rules/household { Change }
import ../rules/night { Night }
import ../rules/plan { Care }
import ../rules/row { Quarter, Span, quarters }
import ../store
import ../words
import ./track { Brushes }

var editing: Lane? = none

fn name_id(date: Date) -> HtmlName { "night-{date}" }

// Gives the focus to a night's name, or to the earliest if that night is now too old to be shown.
pub fn focus_night(date: Date) { Window.focus(name_id(max(date, clock.fortnight.ended()[0]))) }

// The browser can't give the focus back to a night whose row was redrawn at 9 am.
fn close() {
  if @editing is some(:night(date)) { focus_night(date) }
  @editing = none
}

// A row's name, which opens its editor.
pub view LaneName(lane: Lane, children: view()) {
  <button
    id={if lane is :night(date) { name_id(date) } else { none }}
    class="plain name"
    aria-label="Edit: {lanes.title(lane)}"
    on.click={@editing = lane}
  >
    children()
  </button>
}

pub view LaneEditor(...dialog) {
  if @editing is some(lane) {
    <dialog.Dialog class="lane-editor" aria-labelledby="lane-title" on.close={close()} ...>
      <h2 id="lane-title" tabindex="-1" autofocus>{lanes.title(lane)}</h2>
      if lane is :night(date) { <Story date={date}/> } else { <Schedule lane={lane}/> }
      <PaintForm lane={lane}/>
      if lane is :night(date) { <Mark date={date}/> }
      <footer>
        if lane is :night(date) { <WholeNight date={date}/> }
        <button class="end" on.click={close()}>"Done"</button>
      </footer>
    </dialog.Dialog>
  }
}

view Schedule(lane: Lane) {
  <ul class="entries">
    for run in lanes.runs(lane) key run.span {
      <li>
        <i class={lanes.classes(run.value)}></i>
        <span>{words.hours(run.span)}</span>
        <b>{lanes.label(run.value)}</b>
      </li>
    }
  </ul>
}

// Each waking of a night, and who takes it under the plan.
view Story(date: Date) {
  live night: Night? = store.household.nights.get(date)

  <ul class="entries" tabindex="-1">
    if @night is some(night) {
      care = store.plan.care_through(night)
      for run in row.runs(List.filled_by(quarters, at => (night.baby[at], care[at]))) key run.span {
        (baby, carer) = run.value
        if baby is :asleep { continue }
        <li>
          <i class={lanes.classes(:baby(date, baby))}></i>
          <span>"{words.hours(run.span)}, {baby.name}"</span>
          <Carer care={carer}/>
          <button
            class="ghost icon small"
            aria-label="Rub out {words.hours(run.span)}"
            on.click={store.make(:paint(run.span, :baby(date, :asleep)))}
          >
            <Icon name={icons.x}/>
          </button>
        </li>
      }
      if night.is_peaceful() { <li>"{store.family.baby} slept through."</li> }
    } else {
      <li>"This night isn’t recorded, so it’s left out of the comparison."</li>
    }
  </ul>
}

view Carer(care: Care) {
  if care is :given(adult) {
    <b class={adult.name}>{store.name(adult)}</b>
  } else {
    <b class="danger">"Uncovered"</b>
  }
}

// It keeps a length and not an end, so that no choice of times can run backwards.
view PaintForm(lane: Lane) {
  var from: Quarter = 20
  var length = 2
  live span = Span { from: @from, to: min(@from + @length, quarters) }

  <form on.submit={store.make(:paint(@span, painting.brush(lane)))}>
    <Brushes lane={lane} label="What to paint"/>
    <label>
      "From"
      <select value={edit @from}>
        for quarter in 0..quarters { <option value={quarter}>{words.clock(quarter)}</option> }
      </select>
    </label>
    <label>
      "Until"
      <select value={@span.to} on.change={@length = value - @from}>
        for quarter in @from + 1..=quarters {
          <option value={quarter}>{words.clock(quarter)}</option>
        }
      </select>
    </label>
    <button class="primary">"Paint"</button>
  </form>
}

// It has a button for each answer, so that a double click can't take the first one back. They're
// there even for a blank night, or they'd appear under a finger that has just pressed "Paint".
view Mark(date: Date) {
  live is_unfinished = store.household.is_unfinished(date)
  live has_waking = store.household.has_waking(date)

  <div class="mark">
    <div class="segmented" role="group" aria-label="Whether the night is finished">
      <button
        aria-pressed={@is_unfinished}
        aria-disabled={not @has_waking}
        on.click={store.make(:mark_unfinished(date))}
      >
        "Unfinished"
      </button>
      <button
        aria-pressed={@has_waking and not @is_unfinished}
        aria-disabled={not @has_waking}
        on.click={store.make(:mark_finished(date))}
      >
        "That’s the whole night"
      </button>
    </div>
    <small>"An unfinished night keeps its painting, but isn’t compared."</small>
  </div>
}

view WholeNight(date: Date) {
  live night: Night? = store.household.nights.get(date)
  live is_slept_through = @night == Night.slept_through()

  // Nobody can know yet that the baby will sleep through tonight.
  if date != clock.fortnight.tonight {
    <button
      class="ghost"
      aria-disabled={@is_slept_through}
      on.click={
        if not @is_slept_through {
          replace_night(:mark_slept_through(date), "Marked as slept through.")
        }
      }
    >
      <Icon name={icons.moon}/>
      "Slept through"
    </button>
  }
  <button
    class="ghost"
    aria-disabled={@night is none}
    on.click={if @night is not none { replace_night(:forget_night(date), "The night is erased.") }}
  >
    "Erase this night"
  </button>
}

fn replace_night(change: Change, news: Text) {
  store.make(change)
  store.offer_undo(news)
  close()
}
