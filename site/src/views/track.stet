// Draws a row that takes paint, and its brushes. presses.stet says what a press on it does.
import browser
import ../lanes { Lane }
import ../painting
import ../presses
import ../rules/row { Quarter, Span, quarters }
import ../words
import ./timeline { Block }

pub view Track(lane: Lane, children: view()) {
  var hovered: Quarter? = none

  <div
    class="track"
    on.mount={presses.add_row(lane, element)}
    on.pointermove={
      @hovered = if event.touch { none } else { presses.quarter_at(event.x, event.width) }
    }
    on.pointerleave={@hovered = none}
  >
    children()
    if painting.stroke is some(stroke) {
      if stroke.lane == lane {
        <Block span={stroke.span()} class="wet {lanes.classes(painting.brush(lane))}"/>
        <Readout span={stroke.span()}>{words.hours(stroke.span())}</Readout>
      }
    } else if @hovered is some(quarter) {
      <Block span={Span.between(quarter, quarter)} class="nib"/>
      <Readout span={Span.between(quarter, quarter)}>{words.clock(quarter)}</Readout>
    }
  </div>
}

// It slides along its own width as it crosses the track, so that it never sticks out at an end.
view Readout(span: Span, children: view()) {
  across = F64(span.from + span.to) * 50.0 / F64(quarters)

  <span class="readout" style.left="{across}%" style.translate="{-across}%">children()</span>
}

pub view Brushes(lane: Lane, label: Str) {
  <div class="brushes" role="group" aria-label={label}>
    for i, ink in lane.inks() key i {
      <button
        type="button"
        class="plain"
        aria-pressed={ink == painting.brush(lane)}
        on.click={painting.choose_brush(lane, i)}
      >
        <i class={lanes.classes(ink)}></i>
        {lanes.label(ink)}
      </button>
    }
  </div>
}
