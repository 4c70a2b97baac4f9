// Dates, as people write them on a doorframe, and the days that each may stand for.
import time

// The first two are exact. A loose date keeps its words, since it's only ever shown as written.
pub type MarkDate = on(time.Date) | birthday(years: u32) | loose(words: Text, stretch: Stretch)

// `until` is the first age, in months, that's past the stretch.
pub type Stretch = calendar(first: time.Date, last: time.Date) | months_old(from: Int, until: Int)

// Some days in a row, inclusive. Each is given by the child's age, which is negative before birth.
pub data Period { first: Int, last: Int }

pub fn Period.has(self, age: Int) -> Bool { @first <= age <= @last }

// Of two middle days, it's the earlier.
pub fn Period.middle(self) -> Int { @first + (@last - @first) / 2 }

pub fn MarkDate.loose_words(self) -> Text? {
  if self is :loose(words, _) { words } else { none }
}

// This includes any days before birth or in the future.
pub fn MarkDate.period(self, born: time.DayNumber) -> Period {
  match self {
    :on(date) => one_day(date.day_number() - born)
    :birthday(years) => one_day(age_at(12 * Int(years), born))
    :loose(_, :calendar(first, last)) => Period {
      first: first.day_number() - born,
      last: last.day_number() - born,
    }
    :loose(_, :months_old(from, until)) => Period {
      first: age_at(from, born),
      last: age_at(until, born) - 1,
    }
  }
}

pub fn one_day(age: Int) -> Period { Period { first: age, last: age } }

const last_date = time.Date { year: 9999, month: 12, day: 31 }

// A child's age in days when they reach that many months. If that month lacks the day of birth,
// they reach it on the 1st of the next. The calendar ends, so all later ages share the day after.
fn age_at(months: Int, born: time.DayNumber) -> Int {
  birth = time.Date.from_day_number(born)
  date = birth.plus_months(months) else return last_date.day_number() + 1 - born
  date.day_number() - born + if date.day < birth.day { 1 } else { 0 }
}

pub fn parse(text: Str) -> MarkDate? {
  if parse_full(text) is some(date) { return :on(date) }
  plain = text.lower_ascii().replace("½", " 1/2")
  words = plain.words().list()
  if words is [ordinal, "birthday"] { return :birthday(try parse_ordinal(ordinal)) }
  :loose(text, try (parse_age(words) else parse_calendar(words)))
}

// 5/3/2019 is refused, since it's in March for some families and in May for others.
pub fn parse_full(text: Str) -> time.Date? {
  [day, month, year] = text.words().list() else return time.Date.parse(text)
  if year.size != 4 { return none }
  time.Date.of(try year.to_int(), try parse_month(month), try day.to_int())
}

fn parse_age(words: [Str]) -> Stretch? {
  (years, months, length) = match words {
    ["age", count] | [count, "year" | "years"] => (count, "0", 12)
    ["age", count, "1/2"] => (count, "6", 6)
    [count, "month" | "months"] => ("0", count, 1)
    [count, "year" | "years", extra, "month" | "months"] => (count, extra, 1)
    else => return none
  }

  from = 12 * Int(try parse_count(years)) + Int(try parse_count(months))
  :months_old(from, from + length)
}

fn parse_calendar(words: [Str]) -> Stretch? {
  match words {
    [month, year] => months_of(year, try parse_month(month), try parse_month(month))
    [word] => if time.YearMonth.parse(word) is some(month) {
      :calendar(month.first_day(), month.last_day())
    } else {
      months_of(word, 1, 12)
    }
    else => none
  }
}

fn months_of(written_year: Str, first: time.Month, last: time.Month) -> Stretch? {
  if written_year.size != 4 { return none }
  year = try time.Year.of(try written_year.parse_digits(10))
  :calendar(
    time.YearMonth { year, month: first }.first_day(),
    time.YearMonth { year, month: last }.last_day(),
  )
}

fn parse_month(word: Str) -> time.Month? {
  if word.size < 3 { return none }
  1 + try time.month_names.find_where(name => name.lower_ascii().starts_with(word.lower_ascii()))
}

fn parse_ordinal(word: Str) -> u32? {
  ending = try ["st", "nd", "rd", "th"].first_where(each => word.ends_with(each))
  parse_count(word.trim_suffix(ending))
}

fn parse_count(word: Str) -> u32? { u32.of(try word.parse_digits(10)) }
