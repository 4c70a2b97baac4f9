// Checks each reason in the report against a list of full dates, by a model of what could truly be
// said of each line.
import time
import ./heights { Units }
import ./report
import ./samples { Name, date_of, family_of, in_words, rounded }
import ./typical

// A line of a list, which is a `born` line if it has no height. Heights are in micrometers.
data Row { line: Int, name: Name, date: time.Date, height: Int? }

// They're in clusters a day apart: around a birth, a fifth birthday and today.
const dates = [
  "1900-01-01", "2015-05-31", "2015-06-01", "2015-06-02", "2020-05-31", "2020-06-01", "2020-06-02",
  "2020-07-01", "2024-06-01", "2027-01-08", "2027-01-09",
]

const millimeters = [280, 500, 1089, 1090, 1190, 1480]

type DateIndex = Int where 0 <= it < dates.size
type HeightIndex = Int where 0 <= it < millimeters.size
type Choice = born(Name, DateIndex) | mark(Name, DateIndex, HeightIndex)

fn row_of(line: Int, choice: Choice) -> Row {
  match choice {
    :born(name, at) => Row { line, name, date: date_of(dates[at]), height: none }
    :mark(name, at, height) => Row {
      line,
      name,
      date: date_of(dates[at]),
      height: millimeters[height] * 1_000,
    }
  }
}

// All that could truly be said of `row`, from one child's lines and those of their marks that are
// used.
fn true_reasons(row: Row, rows: [Row], used: [Row], units: Units) -> List<Text> {
  births = rows.filter(other => other.height is none).map(other => other.date)
  born = births.first() else return [
    "this name has no birth date: check it, or add a line like `Ann, 2015-06-01, born`",
  ]

  if births.any(date => date != born) { return ["this name has more than one birth date"] }
  height = row.height else {
    return if used.is_empty() { ["this name has no marks that can be used"] } else { [] }
  }

  age = time.days_between(born, row.date)
  if age < 0 { return ["dated before their birth on {born}"] }
  var reasons = used.map(other => true_comparison(row, other, born, units))
  if time.days_between(samples.today, row.date) > 0 { reasons.push("dated in the future") }
  if row.date.year - born.year > 125 {
    reasons.push("dated more than a lifetime after their birth")
  }

  usual = typical.height(age)
  if (height - usual).abs() * 100 > usual * 45 {
    reasons.push(
      "too far from the usual {in_words(usual, units)} at that age: check the units and the year"
    )
  }

  reasons
}

fn true_comparison(row: Row, other: Row, born: time.Date, units: Units) -> Text {
  says = "line {other.line} says {in_words(height_of(other), units)}"
  if row.date == other.date {
    return if row.height == other.height {
      "repeats line {other.line}"
    } else {
      "{says} on the same day"
    }
  }

  (first, second, direction) = if "{other.date}" < "{row.date}" {
    (other, row, "earlier")
  } else {
    (row, other, "later")
  }

  days = time.days_between(first.date, second.date)
  gain = height_of(second) - height_of(first)
  usual_gain = typical.height(time.days_between(born, second.date))
    - typical.height(time.days_between(born, first.date))
  fault = if gain < 0 {
    "they'd have shrunk"
  } else if gain > usual_gain {
    "too much growth"
  } else {
    "too little growth"
  }

  "{fault}, as {says} {days.with_commas()} {if days == 1 { "day" } else { "days" }} {direction}"
}

fn height_of(mark: Row) -> Int { mark.height else panic("it's a mark") }

// A suggested height lies between those of the marks that were used before and after that date.
fn is_fair_suggestion(suggested: F64, row: Row, used: [Row], units: Units) -> Bool {
  before = used.filter(other => time.days_between(other.date, row.date) >= 0)
  after = used.filter(other => time.days_between(other.date, row.date) <= 0)
  least = before.map(other => height_of(other)).max() else return false
  most = after.map(other => height_of(other)).min() else return false
  rounded(least, units) <= suggested <= rounded(most, units)
}

// Judges the report by its words and the list alone. Ann is born on 2015-06-01.
fn expect_true_reasons(choices: [Choice], units: Units) {
  all_choices: List<Choice> = [Choice.born(:ann, 2)] + choices
  rows = List.filled_by(all_choices.size, at => row_of(at + 1, all_choices[at]))
  list = rows.map(row => {
    value = if row.height is some(height) { "{height / 1_000} mm" } else { "born" }
    "{row.name.name}, {row.date}, {value}"
  })

  before_outliers = samples.without_outliers(report.write(family_of(list.join("\n")), units))
  printed = before_outliers.lines().map(line => copy line)
  notices = rows.map(row => printed.find("  line {row.line}: {list[row.line - 1]}"))
  for row in rows {
    at = notices[row.line - 1] else continue
    own = rows.filter(other => other.name == row.name)
    used = own.filter(other => other.height is not none and notices[other.line - 1] is none)
    (reason, rest) = printed[at + 1].trim().cut_text(" (the other marks suggest ")
    expect true_reasons(row, own, used, units).has(reason)
    if rest is some(words) {
      suggested = words.cut(' ').0.to_float() else panic("a suggestion is a height")
      expect is_fair_suggestion(suggested, row, used, units)
    }
  }
}

test "each reason is true of its line, for any two marks" {
  (first_date, second_date, units) = (each(0..dates.size), each(0..dates.size), each(Units.all))
  for first in 0..millimeters.size {
    for second in 0..millimeters.size {
      expect_true_reasons([:mark(:ann, first_date, first), :mark(:ann, second_date, second)], units)
    }
  }
}

test "each reason is true of its line, in any list" (choices: List<Choice>, units: Units) {
  expect_true_reasons(choices, units)
}
