// How times, dates and lengths of sleep are written.
import locale
import time { Date }
import ./rules/comparison { Measure }
import ./rules/row { Span, quarter_minutes }
import ./rules/week { Routine }

// The time at which a quarter hour begins, such as "1:15 am".
pub fn clock(quarter: Int) -> Text {
  since_noon = 7 * 60 + quarter * quarter_minutes
  if since_noon == 12 * 60 { return "midnight" }

  (hour, minute) = (since_noon / 60, since_noon % 60)
  minutes = if minute == 0 { "" } else { ":{minute.zero_pad(2)}" }
  "{(hour - 1) % 12 + 1}{minutes} {if hour < 12 { "pm" } else { "am" }}"
}

pub fn hours(span: Span) -> Text { "{clock(span.from)} to {clock(span.to)}" }

pub fn length(minutes: Int) -> Text {
  if minutes < 60 { return "{minutes}m" }
  if minutes % 60 == 0 { return "{minutes / 60}h" }
  "{minutes / 60}h {(minutes % 60).zero_pad(2)}m"
}

pub fn difference(minutes: Int) -> Text {
  if minutes == 0 { return "no change" }
  "{if minutes > 0 { "+" } else { "−" }}{length(minutes.abs())}"
}

pub fn weekday(date: Date) -> Text { locale.date(date, :short_weekday) }

pub fn day(date: Date) -> Text { "{weekday(date)}, {locale.date(date, :month_and_day)}" }

expect [0, 19, 20, 21, 24, 56].map(clock)
  == ["7 pm", "11:45 pm", "midnight", "12:15 am", "1 am", "9 am"]

expect [0, 59, 60, 65, 615].map(length) == ["0m", "59m", "1h", "1h 05m", "10h 15m"]

pub table measure(of: Measure) -> Str {
  :longest => "Longest stretch"
  :total   => "Total sleep"
}

// What follows a figure, as in "4h unbroken".
pub table measured(by: Measure) -> Str {
  :longest => "unbroken"
  :total   => "in all"
}

pub table routine(of: Routine) -> Str {
  :work_nights => "Work nights"
  :nights_off  => "Nights off"
}

pub table kind(of: Routine) -> Str {
  :work_nights => "Work night"
  :nights_off  => "Night off"
}
