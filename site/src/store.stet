// The household as it's saved in this browser, its undo history, and which nights are in view.
import browser
import locale
import storage
import time
import extra/undo
import widgets/dialog
import widgets/toasts
import ./rules/calendar { Fortnight }
import ./rules/example
import ./rules/household { Change, Household }
import ./rules/plan { Adult }

const saved_key = "household"

pub var fortnight = fortnight_now()

var history = undo.History<Household>.new(max_steps: 100)

// Undo would erase what another tab has just saved, so that clears the history.
live saved =
  storage.slot(saved_key, example.household(@fortnight), on.outside_change: forget_history())

pub live household = @saved.value
pub live is_unreadable = @saved.is_unreadable
pub live family = @household.family
pub live plan = @household.plan

pub fn name(adult: Adult) -> Text { @family.names.of(adult) }

pub live can_undo = @history.can_undo()
pub live can_redo = @history.can_redo()

// A tab that's frozen misses what the others save. So whatever replaces the whole household starts
// from this, which also clears a history that's out of date.
fn newest() -> Household {
  @saved.read_again()
  @household
}

pub fn make(change: Change) {
  tonight = @fortnight.tonight
  before = @saved.change(it => {
    earlier = copy it
    it.apply(change, tonight)
    earlier
  })

  if before != @household { remember(before) }
}

// Whether there's just the example, as a first visit shows it. Anything else is somebody's work.
pub fn is_untouched() -> Bool { newest() == example.household(@fortnight) }

// Whether the household may be replaced. It asks, unless there's nothing to lose.
pub fn may_replace(question: Str) -> Bool {
  is_untouched() or await agrees_to_lose_all(question, "Replace")
}

pub fn agrees_to_lose_all(question: Str, accept: Str) -> Bool {
  detail = "{@family.baby}’s nights and your plans will be gone from this browser."
  await dialog.confirm(question, detail: detail, accept: accept, is_destructive: true)
}

pub fn replace_all(household: Household) {
  remember(newest())
  @saved.set(household)
}

pub fn erase() {
  replace_all(example.household(@fortnight))

  // The example isn't saved in a full browser, or over unreadable text that it already stands for.
  if @saved.has_failed or @saved.is_unreadable { _ = Storage.set(:local, saved_key, none) }

  // The slot keeps any text that it couldn't read, or that lost a field, under a key of its own.
  for key in Storage.keys(:local) {
    if key.starts_with("{saved_key}.") { _ = Storage.set(:local, key, none) }
  }
}

fn remember(before: Household) {
  offer_undo.stop()
  @history.record(before)
}

fn forget_history() {
  offer_undo.stop()
  @history.clear()
}

// Any later change takes the offer away, so that its button can't undo something else.
pub action offer_undo(news: Text) {
  restart if running

  if await toasts.show_with_button(news, "Undo that") { step_back() }
}

pub fn step_back() {
  var shown = newest()
  if @history.undo(edit shown) { @saved.set(shown) }
  offer_undo.stop()
}

pub fn step_forward() {
  var shown = newest()
  if @history.redo(edit shown) { @saved.set(shown) }
}

fn fortnight_now() -> Fortnight {
  now = Clock.now()
  on_the_wall = now + (locale.utc_offset(now) else 0s)
  Fortnight.at(time.date(on_the_wall), time.time_of_day(on_the_wall).hour)
}

// Reads the clock, and returns whether the page was showing the wrong nights.
pub fn catch_up() -> Bool {
  now = fortnight_now()
  was_behind = now != @fortnight
  @fortnight = now
  was_behind
}

// A page like this one is left open by the bed, so it has to notice the nights go by. They turn on
// the minute.
task follow_the_clock {
  loop {
    await sleep(1m - Duration.from_ms(Clock.now().ms().floor_mod(60_000)))
    _ = catch_up()
  }
}

// While the device sleeps, timers stand still and other tabs' saves go unheard.
task notice_waking {
  document.on_visibilitychange(_ => wake())
  window.on_pageshow(_ => wake())
  window.on_focus(_ => wake())
}

fn wake() {
  _ = catch_up()
  @saved.read_again()
}
