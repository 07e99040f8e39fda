// Tells a stray press on a row from a meant one, for presses.stet. A press is stray if the page
// moved under it less than half a second before: it scrolled, or a button that had been pressed
// there went away.
import browser

const limit_ms = 500.0

pub fn is_stray(press: PointerEvent) -> Bool { stops_a_scroll(press) or repeats_a_click(press) }

// This is the clock of a press's `time_stamp`.
fn now() -> F64 { window.performance.now() }

// A press is judged by when it was made, since a busy page may hear of it much later.
fn is_soon_after(press: PointerEvent, time: F64) -> Bool { press.time_stamp - time < limit_ms }

// Only a finger or a pen flings the page, and has to touch it to stop it. Scrolling isn't watched
// without one, which also keeps the other page tests out of Chromium.
var can_fling = Window.matches_media("(any-pointer: coarse)")
var last_scroll: F64? = none

fn stops_a_scroll(press: PointerEvent) -> Bool {
  scrolled = @last_scroll else return false
  (press.touch or press.pen) and is_soon_after(press, scrolled)
}

task watch_pointers {
  window.on_pointerdown(event => {
    if event.pointer_type != "mouse" { @can_fling = true }
  })
}

task watch_scrolling {
  run while @can_fling

  window.on_scroll(_ => @last_scroll = now())

  // A page that's zoomed in glides within its window.
  window.visual_viewport?.on_scroll(_ => @last_scroll = now())
}

// A dialog counts as one, since a press outside it can close it.
const buttons = "button, a, dialog"

// How far a sleepy thumb may slip between the halves of a double press.
const slip_pixels = 100.0

type Click { event: browser.PointerEvent, button: Element, time: F64 }

var last_click: Click? = none

// A button that stays where it is, as a brush does, doesn't hold up the next stroke.
fn repeats_a_click(press: PointerEvent) -> Bool {
  click = @last_click else return false
  (x, y) = (click.event.client_x, click.event.client_y)
  is_soon_after(press, click.time)
    and (press.client_x - x).hypot(press.client_y - y) <= slip_pixels
    and document.element_from_point(x, y)?.closest(buttons) != click.button
}

// It listens on the way down, while the button is still there.
task watch_clicks { window.on_click(event => note_click(event), capture: true) }

action note_click(event: browser.PointerEvent) {
  overlap if running

  button = event.target_element?.closest(buttons) else return
  if event.detail == 0 { return }  // It was made by a key.
  @last_click = Click { event, button, time: now() }

  // The button goes once its work is done, which on a slow device is a good while later.
  await sleep(0s)
  if edit @last_click is some(click) { click.time = now() }
}
