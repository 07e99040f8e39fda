// The household as it's saved in this browser. Each change to it is a step that can be undone.
import browser
import storage
import extra/undo
import widgets/toasts
import ./clock
import ./rules/example
import ./rules/household { Change, Household }
import ./rules/plan { Adult }

const saved_key = "household"

var history = undo.History<Household>.new(max_steps: 100)

// Undo would erase what another tab has just saved, so that clears the history.
live saved =
  storage.slot(saved_key, example.household(clock.fortnight), on.outside_change: forget_history())

pub live household = @saved.value
pub live is_unreadable = @saved.is_unreadable
pub live family = @household.family
pub live plan = @household.plan

pub fn name(adult: Adult) -> Text { @family.names.of(adult) }

pub live can_undo = @history.can_undo()
pub live can_redo = @history.can_redo()

// A tab that's frozen misses what the others save. So whatever replaces the whole household starts
// from this, which also clears a history that's out of date.
pub fn newest() -> Household {
  @saved.read_again()
  @household
}

pub fn make(change: Change) {
  tonight = clock.fortnight.tonight
  before = @saved.change(it => {
    earlier = copy it
    it.apply(change, tonight)
    earlier
  })

  if before != @household { remember(before) }
}

// Neither this nor `erase` may be called without the questions in replacing.stet, as app.stet
// claims.
pub fn replace_all(household: Household) {
  remember(newest())
  @saved.set(household)
}

pub fn erase() {
  replace_all(example.household(clock.fortnight))

  // The example isn't saved in a full browser, or over unreadable text that it already stands for.
  if @saved.has_failed or @saved.is_unreadable { _ = Storage.set(:local, saved_key, none) }

  // The slot keeps any text that it couldn't read, or that lost a field, under a key of its own.
  for key in Storage.keys(:local) {
    if key.starts_with("{saved_key}.") { _ = Storage.set(:local, key, none) }
  }
}

fn remember(before: Household) {
  offer_undo.stop()
  @history.record(before)
}

fn forget_history() {
  offer_undo.stop()
  @history.clear()
}

// Any later change takes the offer away, so that its button can't undo something else.
pub action offer_undo(news: Text) {
  restart if running

  if await toasts.show_with_button(news, "Undo that") { step_back() }
}

pub fn step_back() {
  var shown = newest()
  if @history.undo(edit shown) { @saved.set(shown) }
  offer_undo.stop()
}

pub fn step_forward() {
  var shown = newest()
  if @history.redo(edit shown) { @saved.set(shown) }
}

// While the device is suspended, timers stand still and other tabs' saves go unheard.
task notice_resuming {
  document.on_visibilitychange(_ => resume())
  window.on_pageshow(_ => resume())
  window.on_focus(_ => resume())
}

fn resume() {
  clock.catch_up()
  @saved.read_again()
}
