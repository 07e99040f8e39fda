// The brushes, and the stroke that's being painted. Nothing changes until a stroke is finished.
// presses.stet says which presses make one.
import ./lanes { Lane }
import ./rules/household { Ink }
import ./rules/row { Quarter, Span }
import ./store

// Lanes of one kind share a brush, which is known by its place among their inks.
type Palette = baby | duty | place | feeds

var brushes = Map<Palette, Int>()

fn palette_of(lane: Lane) -> Palette {
  match lane {
    :night(_) => :baby
    :duty => :duty
    :place(_) => :place
    :feeds => :feeds
  }
}

pub fn brush(lane: Lane) -> Ink { lane.inks()[@brushes.get(palette_of(lane)) else 0] }

pub fn choose_brush(lane: Lane, index: Int) { @brushes[palette_of(lane)] = index }

// `pointer` tells the finger that's painting from any other that's on the screen.
pub data Stroke { lane: Lane, pointer: Int, start: Quarter, end: Quarter }

pub fn Stroke.span(self) -> Span { Span.between(@start, @end) }

pub var stroke: Stroke? = none

pub fn begin(lane: Lane, pointer: Int, at: Quarter) {
  if @stroke is some(stroke) and stroke.pointer != pointer { return }
  @stroke = Stroke { lane, pointer, start: at, end: at }
}

pub fn extend(pointer: Int, to: Quarter) {
  if edit @stroke is some(stroke) and stroke.pointer == pointer { stroke.end = to }
}

pub fn finish(pointer: Int) {
  done = copy @stroke else return
  if done.pointer != pointer { return }
  @stroke = none
  store.make(:paint(done.span(), brush(done.lane)))
}

pub fn cancel() { @stroke = none }

// Abandons the stroke if it's this pointer's, so that it can't be left in the way of the next.
pub fn let_go(pointer: Int) {
  if @stroke?.pointer == pointer { cancel() }
}

// A button that's let go in another window is never reported.
task cancel_on_leaving {
  loop {
    await Window.wait_for(["blur"])
    cancel()
  }
}
