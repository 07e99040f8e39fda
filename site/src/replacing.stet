// The questions that are asked before the whole household is replaced or erased.
import widgets/dialog
import ./clock
import ./rules/example
import ./store

// Whether there's just the example, as a first visit shows it. Anything else is somebody's work.
pub fn is_untouched() -> Bool { store.newest() == example.household(clock.fortnight) }

// Whether the household may be replaced. It asks, unless there's nothing to lose.
pub fn may_replace(question: Str) -> Bool {
  is_untouched() or await agrees_to_lose_all(question, "Replace")
}

pub fn agrees_to_lose_all(question: Str, accept: Str) -> Bool {
  detail = "{store.family.baby}’s nights and your plans will be gone from this browser."
  await dialog.confirm(question, detail: detail, accept: accept, is_destructive: true)
}
