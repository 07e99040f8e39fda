// Who the family are, and how long each adult takes to fall asleep again.
import icons { Icon }
import unicode
import widgets/dialog
import ../replacing
import ../rules/household { Family, Household }
import ../rules/plan { Adult, Pair }
import ../rules/sleep { Settling }
import ../store

const settling_choices: List<Settling> = [0, 5, 10, 15, 20, 25, 30, 40, 45, 60, 75, 90, 120]

const strangers = Family {
  baby: "",
  names: Pair { first: "", second: "" },
  settling: Pair { first: 15, second: 15 },
}

type Purpose = start | amend

var purpose: Purpose? = none

pub fn amend_family() { @purpose = :amend }

pub view ExampleBanner() {
  if store.household.is_example {
    <aside class="banner">
      <p>
        <b>"This is an example family."</b>
        " Try anything on it. Your own nights start from a blank page."
      </p>
      <button class="primary" on.click={@purpose = :start}>
        "Start with our own nights"
        <Icon name={icons.arrow_right}/>
      </button>
    </aside>
  }
}

pub view FamilyDialog() {
  if @purpose is some(purpose) {
    <dialog.AlertDialog aria-labelledby="family-title" on.close={@purpose = none}>
      <h2 id="family-title">"Who’s up at night?"</h2>
      <FamilyForm initial={if purpose is :start { strangers } else { store.family }}/>
    </dialog.AlertDialog>
  }
}

view FamilyForm(initial: Family) {
  var draft = copy initial
  live family = tidied(@draft)
  live are_namesakes =
    unicode.name_key(@family.names.first) == unicode.name_key(@family.names.second)

  <form class="family" on.submit={if not @are_namesakes { save(@family) }}>
    <label>"Baby’s name" <input maxlength="20" placeholder="Baby" value={edit @draft.baby}/></label>
    <AdultFields
      adult={:first}
      name={edit @draft.names.first}
      settling={edit @draft.settling.first}
    />
    <AdultFields
      adult={:second}
      name={edit @draft.names.second}
      settling={edit @draft.settling.second}
    />
    if @are_namesakes {
      <p class="danger" role="alert">"Give the two of you different names."</p>
    }
    <footer>
      <button type="button" class="ghost" on.click={@purpose = none}>"Cancel"</button>
      <button class="primary" disabled={@are_namesakes}>
        if @purpose == :start { "Start painting" } else { "Save" }
      </button>
    </footer>
  </form>
}

view AdultFields(adult: Adult, edit name: Text, edit settling: Settling) {
  <fieldset class={adult.name} aria-label={stand_in_name(adult)}>
    <label>
      "{stand_in_name(adult)}’s name"
      <input maxlength="20" placeholder={stand_in_name(adult)} value={edit @name}/>
    </label>
    <label>
      "Falls asleep again in"
      <select value={edit @settling}>
        for minutes in settling_choices { <option value={minutes}>"{minutes} minutes"</option> }
      </select>
    </label>
  </fieldset>
}

table stand_in_name(adult: Adult) -> Str {
  :first  => "Parent 1"
  :second => "Parent 2"
}

// Nobody has to give a name.
fn tidied(draft: Family) -> Family {
  names = Pair {
    first: name_or(draft.names.first, stand_in_name(:first)),
    second: name_or(draft.names.second, stand_in_name(:second)),
  }

  Family { ..draft, baby: name_or(draft.baby, "Baby"), names }
}

fn name_or(typed: Str, stand_in: Str) -> Text {
  name = unicode.trim(typed)
  if name.is_empty() { stand_in } else { name }
}

action save(family: Family) {
  skip if running

  if @purpose == :start {
    if not await replacing.may_replace("Start from a blank page?") { return }
    store.replace_all(Household(family))
    Window.focus("nights-title")  // The button that opened this form goes with the example.
  } else {
    store.make(:set_family(family))
  }

  @purpose = none
}
