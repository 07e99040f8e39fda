import icons { Icon }
import ./painting
import ./views/nights { Nights }
import ./views/plan_board { PlanBoard }

view Page() {
  <div class="page dark" on.keydown.escape={painting.cancel()}>
    <header class="masthead">
      <Icon name={icons.moon_star}/>
      <hgroup>
        <h1>"Sharing the Night Shift"</h1>
        <p>"Paint the baby’s nights, see who gets unbroken sleep, and find a fairer handover."</p>
      </hgroup>
    </header>
    <main>
      <div class="board"><Nights/><PlanBoard/></div>
    </main>
  </div>
}
