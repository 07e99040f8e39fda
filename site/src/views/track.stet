// A row that takes paint, and the brushes to paint it with.
import browser
import ../clock
import ../lanes { Lane }
import ../painting
import ../rules/row { Quarter, Span, quarters }
import ../store
import ../stray { is_stray }
import ../words
import ./timeline { Block }

pub view Track(lane: Lane, children: view()) {
  var hovered: Quarter? = none
  var is_touched = false

  fn press(event: PointerEvent) {
    if event.button != 0 or is_stray(event) { return }

    // A device may resume without telling the page, and this row may then not be the night it says.
    if clock.is_behind() {
      clock.catch_up()
      return
    }

    painting.begin(lane, event.id, quarter_under(event))
  }

  fn move(event: PointerEvent) {
    painting.extend(event.id, quarter_under(event))
    @hovered = if event.touch { none } else { quarter_under(event) }
  }

  // The browser hands a touch to any button that's near it. The track takes back those that landed
  // on it, and drops their clicks, which could also press a button that the paint had brought up.
  fn keep_touches(track: HTMLElement) {
    window.on_pointerdown(event => {
      @is_touched = event.pointer_type != "mouse"
        and document.element_from_point(event.client_x, event.client_y) == track
      if @is_touched and event.target_element != track {
        track.set_pointer_capture(event.pointer_id)
        press(as_touch_on(track, event))
      }
    })

    window.on_touchend(event => {
      if @is_touched and event.cancelable { event.prevent_default() }
    })
  }

  <div
    class="track"
    on.mount={keep_touches(element)}
    on.pointerdown={press(event)}
    on.pointermove={move(event)}
    on.pointerup={painting.finish(event.id)}
    on.pointerleave={@hovered = none}
  >
    children()
    if painting.stroke is some(stroke) {
      if stroke.lane == lane {
        <Block span={stroke.span()} class="wet {lanes.classes(painting.brush(lane))}"/>
        <Readout span={stroke.span()}>{words.hours(stroke.span())}</Readout>
      }
    } else if @hovered is some(quarter) {
      <Block span={Span.between(quarter, quarter)} class="nib"/>
      <Readout span={Span.between(quarter, quarter)}>{words.clock(quarter)}</Readout>
    }
  </div>
}

// What the track's own handler would have been given.
fn as_touch_on(track: Element, event: browser.PointerEvent) -> PointerEvent {
  box = track.get_bounding_client_rect()
  PointerEvent {
    x: event.client_x - box.x,
    width: box.width,
    client_x: event.client_x,
    client_y: event.client_y,
    id: event.pointer_id,
    touch: true,
    time_stamp: event.time_stamp,
  }
}

// A drag that runs off either end of the track stays on its last quarter hour.
fn quarter_under(event: PointerEvent) -> Quarter {
  (event.x / event.width * F64(quarters)).floor().to_int_clamped(0, quarters - 1)
}

// It slides along its own width as it crosses the track, so that it never sticks out at an end.
view Readout(span: Span, children: view()) {
  across = F64(span.from + span.to) * 50.0 / F64(quarters)

  <span class="readout" style.left="{across}%" style.translate="{-across}%">children()</span>
}

pub view Brushes(lane: Lane, label: Str) {
  <div class="brushes" role="group" aria-label={label}>
    for i, ink in lane.inks() key i {
      <button
        type="button"
        class="plain"
        aria-pressed={ink == painting.brush(lane)}
        on.click={painting.choose_brush(lane, i)}
      >
        <i class={lanes.classes(ink)}></i>
        {lanes.label(ink)}
      </button>
    }
  </div>
}
