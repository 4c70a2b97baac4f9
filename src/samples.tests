// Families and helpers for the other modules' tests.
import time
import ./entries
import ./family { Family }
import ./heights { Units }
import ./typical

pub const today = time.Date { year: 2027, month: 1, day: 8 }

pub fn date_of(text: Str) -> time.Date { time.Date.parse(text) else panic("{text} isn't a date") }

// A height in micrometers as the report should show it, worked out without heights.stet.
pub fn in_words(height: Int, units: Units) -> Text {
  "{rounded(height, units).to_fixed(1)} {if units is :cm { "cm" } else { "in" }}"
}

pub fn rounded(height: Int, units: Units) -> F64 {
  (F64(height) / if units is :cm { 1_000.0 } else { 2_540.0 }).round() / 10.0
}

pub fn family_of(text: Str) -> Family { family.review(entries.parse(text, :cm), today) }

// A report up to the marks that are used but far from usual, which are quoted as set-aside lines
// are.
pub fn without_outliers(report: Str) -> Text {
  report.cut_text("\nUsed, but far from the usual height:\n").0
}

// A generated line of a list. There are few names and dates, so that they often meet, and most
// heights are near enough to be believed.
pub type Line = born(Name, Step) | mark(Name, Step, u8) | loose(Name, Step, u8, Form) | smudge(Text)
pub type Form = month | year | age
pub type Name = ann | ben | cy
pub type Step = Int where 0 <= it <= 40

pub fn list_of(lines: [Line]) -> Text {
  var text = "ann, 2018-01-01, born\nben, 2019-01-01, born\n"
  for line in lines {
    text += match line {
      :born(name, step) => "{name.name}, {date_at(step)}, born\n"
      :mark(name, step, extra) => "{name.name}, {date_at(step)}, {50 + 2 * step + extra % 32}\n"
      :loose(name, step, extra, form) =>
        "{name.name}, {loose_date_at(step, form)}, {50 + 2 * step + extra % 32}\n"
      :smudge(smudge) => "{smudge}\n"
    }
  }

  text
}

fn date_at(step: Step) -> time.Date {
  time.Date { year: 2018 + step / 4, month: 1 + step % 4 * 3, day: 1 }
}

fn loose_date_at(step: Step, form: Form) -> Text {
  match form {
    :month => "{date_at(step).year_month()}"
    :year => "{date_at(step).year}"
    :age => "age {step / 4}"
  }
}

// A generated child, born within six years of the others and measured at any age up to 44. Each
// mark is within 8% of a typical height, so that most are believed and children often overtake.
pub data Kid { born: u8, first: (u8, u8), others: OtherMarks }
pub type OtherMarks = List<(u8, u8)> where it.size <= 5
pub type Kids = List<Kid> where 1 <= it.size <= 3

pub fn list_of_kids(kids: [Kid]) -> Text {
  var text = ""
  for index, kid in kids {
    name = ["Ann", "Ben", "Cy"][index]
    born = time.Date { year: 1975, month: 1, day: 1 }.day_number() + 8 * Int(kid.born)
    text.add("{name}, {time.Date.from_day_number(born)}, born\n")
    for (step, spread) in kid.others + [kid.first] {
      age = Int(step) * Int(step) / 4
      millimeters = typical.height(age) * (92 + spread % 17) / 100_000
      text.add("{name}, {time.Date.from_day_number(born + age)}, {millimeters} mm\n")
    }
  }

  text
}

// Generated children who are measured every month from the age of 11. Each month has a gain, in
// units of 7 mm, and whether the mark has only its month.
pub type Gain = Int where 0 <= it <= 3
pub type MonthlyGains = List<(Gain, Bool)> where 1 <= it.size <= 16
pub type Crowd = List<MonthlyGains> where 1 <= it.size <= 3

pub fn list_of_crowd(crowd: [MonthlyGains]) -> Text {
  var text = ""
  for place, gains in crowd {
    text.add("Child {place}, 2009-01-01, born\n")
    var millimeters = 1400
    for index, (gain, is_loose) in gains {
      date = time.Date { year: 2020 + index / 12, month: 1 + index % 12, day: 1 }
      written = if is_loose { "{date.year_month()}" } else { "{date}" }
      millimeters += 7 * gain
      text.add("Child {place}, {written}, {millimeters} mm\n")
    }
  }

  text
}

// Ben is two years younger than Ann. He passes her in 2024, and age for age, as a toddler.
pub const siblings = """
  Ann, 2010-01-01, born
  Ann, 2011-01-01, 76
  Ann, 2015-01-01, 108
  Ann, 2023-01-01, 152
  Ann, 2025-01-01, 156
  Ben, 2012-01-01, born
  Ben, 2013-01-01, 74
  Ben, 2017-01-01, 111
  Ben, 2023-01-01, 148
  Ben, 2024-12-01, 160
  """

// Maya, measured every three months from the age of 2 to 13.
pub fn quarterly() -> Text {
  heights = """
    86.8 89.1 91.3 93.4 95.3 97.2 99.1 100.8 102.5 104.2 105.9 107.6 109.2 110.8 112.4
    113.9 115.4 116.9 118.4 119.9 121.3 122.8 124.2 125.6 127.0 128.4 129.8 131.2 132.6 134.0
    135.4 136.8 138.2 139.7 141.1 142.6 144.0 145.6 147.1 148.7 150.2 151.7 153.3 154.8 156.2
    """
  var text = "Maya, 2010-03-14, born\n"
  for index, height in heights.words().list() {
    date = time.Date { year: 2012 + index / 4, month: 3 + index % 4 * 3, day: 14 }
    text.add("Maya, {date}, {height}\n")
  }

  text
}
