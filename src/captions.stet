// The words in the movie. An empty caption isn't shown.
import time
import ./growth { Child, Stature }
import ./heights { Height, Units }
import ./timeline { Alignment }
import ./typical

// In whole units, since tenths would go by too fast to read.
pub fn height(stature: Stature, units: Units) -> Text {
  match stature {
    :unborn => ""
    :measured(measured) => whole_height(measured, units)
    :guessed(guessed) => "{whole_height(guessed, units)}? (a guess)"
  }
}

fn whole_height(length: Height, units: Units) -> Text {
  count = (length + units.length / 2) / units.length
  if units is :cm { "{count} cm" } else { "{count / 12} ft {count % 12} in" }
}

// It changes on the child's real birthday.
pub fn age(child: Child, days: Int) -> Text {
  if days < 0 { return "" }
  born = child.date_at(0)
  today = child.date_at(days)
  is_before_birthday = (today.month, today.day) < (born.month, born.day)
  years = today.year - born.year - if is_before_birthday { 1 } else { 0 }
  if years == 0 { "baby" } else { "age {years}" }
}

pub fn month(date: time.Date) -> Text { time.month_names[date.month - 1] }

// An age that everyone shares has no calendar, so it's counted in average months.
pub fn shared_years(days: Int) -> Text { "Age {typical.whole_months(days) / 12}" }

pub fn shared_months(days: Int) -> Text {
  "and {(typical.whole_months(days) % 12).with_noun("month", "months")}"
}

pub fn overtaking(passer: Str, passed: Str, is_guess: Bool, alignment: Alignment) -> Text {
  event = "{passer} overtakes {passed}{if alignment is :age { " at this age" } else { "" }}"
  if is_guess { "{event}? (a guess)" } else { "{event}!" }
}
