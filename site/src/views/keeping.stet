// Saving a copy, opening one on another device, and erasing it all.
import browser
import icons { Icon }
import json
import uploads
import widgets/toasts
import ../clock
import ../replacing
import ../rules/household { Household }
import ../store

// A browser couldn't keep more than this, so a larger file isn't worth reading.
const max_file_bytes = 5_000_000

pub view Keeping() {
  <footer id="keeping" class="keeping">
    <p>"Your nights stay in this browser, and are sent nowhere. To share them, save a copy."</p>
    <button class="ghost" on.click={save_copy()}><Icon name={icons.download}/>"Save a copy"</button>
    <uploads.FileButton
      class="ghost"
      accept=".json"
      multiple={false}
      on.files={for file in value { open_copy(file) }}
    >
      <Icon name={icons.folder_open}/>
      "Open a copy"
    </uploads.FileButton>
    <button class="ghost" on.click={erase()}>
      <Icon name={icons.eraser}/>
      "Erase everything"
    </button>
  </footer>
}

pub view UnreadableNotice() {
  if store.is_unreadable {
    <p class="alert warning" role="alert">
      "What was saved in this browser couldn’t be read, so the example is shown in its place."
    </p>
  }
}

fn save_copy() {
  name = "night-shift-{clock.fortnight.last_night}.json"
  Files.download(File([json.encode(store.household)], name))
}

action open_copy(file: File) {
  skip if running

  text = if Files.size(file) <= max_file_bytes { await Files.read_text(file) } else { none }
  opened = json.try_decode<Household>(text else "") else {
    toasts.show("That file isn’t a copy from this page, so nothing has changed.", kind: :error)
    return
  }

  if await replacing.may_replace("Open this copy?") {
    store.replace_all(opened)
    stay_in_view()
  }
}

action erase() {
  skip if running

  if await replacing.agrees_to_lose_all("Erase everything?", "Erase") {
    store.erase()
    stay_in_view()
  }
}

// Another household can make the page longer, and push the button that has the focus out of sight.
fn stay_in_view() { Window.scroll_into_view("keeping") }
