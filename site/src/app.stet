import icons { Icon }
import widgets/dialog
import widgets/shortcuts
import widgets/toasts
import widgets/tooltips
import ./findings
import ./painting
import ./presses
import ./replacing
import ./store
import ./views/advice { Advice }
import ./views/curves { Curves }
import ./views/family_form { ExampleBanner, FamilyDialog }
import ./views/keeping { Keeping, UnreadableNotice }
import ./views/lane_editor { LaneEditor }
import ./views/night_table { NightTable }
import ./views/nights { Nights }
import ./views/our_week { OurWeek }
import ./views/plan_board { PlanBoard }
import ./views/toolbar { Toolbar }
import ./views/verdict { Glance, Verdict }

// What a family paints is sent nowhere.
claim never uses network

// The rules' claims are about Household.apply, which `make` calls. So no handler may save in any
// other way, except to bring back a whole household or to erase it.
claim never uses Storage.set except [
  store.make,
  store.replace_all,
  store.step_back,
  store.step_forward,
  store.erase,
]

// Nothing that a family has made is replaced unless they agree.
claim before store.replace_all(_) {
  dialog.confirm returned true or replacing.is_untouched() returned true
}

claim before store.erase() { dialog.confirm returned true }

type Action = undo | redo | cancel_stroke

// A row's editor has just these, since Escape closes it.
live history_commands = [
  shortcuts.Command { id: Action.undo, label: "Undo", keys: "mod+z" },
  shortcuts.Command { id: Action.redo, label: "Redo", keys: "mod+shift+z" },
]

live commands = @history_commands[..]
  + [shortcuts.Command { id: Action.cancel_stroke, label: "Abandon the stroke", keys: "escape" }]

fn run(action: Action) {
  match action {
    :undo => store.step_back()
    :redo => store.step_forward()
    :cancel_stroke => painting.cancel()
  }
}

view Page() {
  var listener = shortcuts.Listener()

  <presses.Surface
    class="page dark"
    on.keydown={if @listener.press(event, @commands) is some(id) { run(id) }}
  >
    <header class="masthead">
      <Icon name={icons.moon_star}/>
      <hgroup>
        <h1>"Sharing the Night Shift"</h1>
        <p>"Paint the baby’s nights, see who gets unbroken sleep, and find a fairer handover."</p>
      </hgroup>
      <Toolbar/>
    </header>
    <UnreadableNotice/>
    <ExampleBanner/>
    <main>
      <div class="board"><Nights/><PlanBoard/><Glance/></div>
      <div class="findings">
        <Verdict/>
        if findings.outcome is some(now) { <Advice now={now}/> }
      </div>
      <div class="board">
        <OurWeek/>
        if findings.outcome is some(now) { <Curves now={now}/><NightTable/> }
      </div>
    </main>
    <Keeping/>
    // A key press never leaves a dialog.
    <LaneEditor on.keydown={if @listener.press(event, @history_commands) is some(id) { run(id) }}/>
    <FamilyDialog/>
    <dialog.ConfirmDialog/>
    <tooltips.Tooltips/>
    <toasts.ToastList/>
  </presses.Surface>
}
