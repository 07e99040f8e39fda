import icons { Icon }
import ../store
import ./family_form

// A button that a press can leave with nothing to do has aria-disabled, since `disabled` would take
// the focus from it.
pub view Toolbar() {
  <div class="toolbar">
    <button
      class="ghost icon"
      aria-label="Undo"
      data-tip="Undo"
      aria-disabled={not store.can_undo}
      on.click={store.step_back()}
    >
      <Icon name={icons.undo_2}/>
    </button>
    <button
      class="ghost icon"
      aria-label="Redo"
      data-tip="Redo"
      aria-disabled={not store.can_redo}
      on.click={store.step_forward()}
    >
      <Icon name={icons.redo_2}/>
    </button>
    <button class="ghost" on.click={family_form.amend_family()}>
      <Icon name={icons.users}/>"Family"
    </button>
  </div>
}
