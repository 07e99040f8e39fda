// Tells a stray press on a row from a meant one. A press is stray if the page moved under it less
// than half a second before.
import browser

const limit_ms = 500.0

// A press is judged by when it was made, since a busy page may hear of it much later.
pub fn is_stray(press: PointerEvent) -> Bool {
  scrolled = @last_scroll else return false
  (press.touch or press.pen) and press.time_stamp - scrolled < limit_ms
}

// Only a finger or a pen flings the page, and has to touch it to stop it. Scrolling isn't watched
// without one, which also keeps the other page tests out of Chromium.
var can_fling = Window.matches_media("(any-pointer: coarse)")
var last_scroll: F64? = none

task watch_pointers {
  window.on_pointerdown(event => {
    if event.pointer_type != "mouse" { @can_fling = true }
  })
}

task watch_scrolling {
  run while @can_fling

  window.on_scroll(_ => @last_scroll = window.performance.now())

  // A page that's zoomed in glides within its window.
  window.visual_viewport?.on_scroll(_ => @last_scroll = window.performance.now())
}
