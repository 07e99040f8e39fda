// What a press on a row does, in order:
// 1. styles/presses.css lets it reach the row's track, and leaves a finger free to scroll.
// 2. `press` finds the row, and drops a press that's stray (stray.stet) or on a stale row.
// 3. Any other press begins a stroke (painting.stet), which is painted when it's let go.
import browser
import ./clock
import ./lanes { Lane }
import ./painting
import ./rules/row { Quarter, quarters }
import ./stray { is_stray }

type Row { lane: Lane, track: Element }

var rows = List<Row>()

// Whether the latest press was by a finger or a pen, and landed on a row.
var is_row_touched = false

// The whole page listens for presses, since the browser hands a touch to any button that's near it.
// A stroke that's let go where no track finishes it is abandoned.
pub view Surface(children: view(), ...div) {
  <div
    on.pointerdown={press(event)}
    on.pointerup={painting.let_go(event.id)}
    on.pointercancel={painting.let_go(event.id)}
    ...
  >
    children()
  </div>
}

// Each track calls this as it appears.
pub fn add_row(lane: Lane, track: Element) {
  @rows.retain(row => row.track.is_connected)
  @rows.push(Row { lane, track })
  track.on_pointermove(it => painting.extend(it.pointer_id, quarter_under(it.client_x, track)))
  track.on_pointerup(it => painting.finish(it.pointer_id))
}

fn press(event: PointerEvent) {
  // A touch goes by where it landed, and any other press by where the browser sent it.
  touched = if event.touch or event.pen {
    row_of(document.element_from_point(event.client_x, event.client_y))
  } else {
    none
  }

  @is_row_touched = touched is not none
  row = touched else row_of(browser.event_of(event.handle)?.target_element) else return

  // The track hears the rest of the drag, wherever that goes.
  row.track.set_pointer_capture(event.id)
  if event.button != 0 or is_stray(event) { return }

  // A device may resume without telling the page, and this row may then not be the night it says.
  if clock.is_behind() {
    clock.catch_up()
  } else {
    painting.begin(row.lane, event.id, quarter_under(event.client_x, row.track))
  }
}

fn row_of(element: Element?) -> Row? { @rows.first_where(row => row.track == element) }

// A touch on a row makes no click, which could press a button that's near it, or one that the paint
// has brought up.
task drop_clicks {
  window.on_touchend(event => {
    if @is_row_touched and event.cancelable { event.prevent_default() }
  })
}

fn quarter_under(client_x: F64, track: Element) -> Quarter {
  box = track.get_bounding_client_rect()
  quarter_at(client_x - box.x, box.width)
}

// A drag that runs off either end of the track stays on its last quarter hour.
pub fn quarter_at(x: F64, width: F64) -> Quarter {
  (x / width * F64(quarters)).floor().to_int_clamped(0, quarters - 1)
}
