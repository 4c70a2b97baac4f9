import time
import ./samples { Line, date_of, family_of, in_words }

const ann = """
  Ann, 2015-06-01, born
  Ann, 2020-06-01, 110
  Ann, 2021-06-01, 116
  Ann, 2022-06-01, 122
  """

// The reason that the report gives when these lines are added to Ann's. Just the last of them has
// to be set aside, and the report has to end with it.
fn explanation(lines: Str) -> Text {
  list = "{ann}\n{lines}"
  printed = write(family_of(list), :cm)
  entry = printed.cut_text("\nSet aside 1 line, to check before you paint:\n").1
    else panic("one line is set aside")
  [quoted, reason] = entry.lines() else panic("{entry} isn't one entry")
  expect quoted.starts_with("  line {list.lines().size}: ")
  reason.trim()
}

// A mark that's used. Its height is in micrometers, and its day is either written or chosen.
data UsedLine { number: Int, text: Text, name: Text, height: Int, day: Text, is_chosen: Bool }

// A generated list, without the smudges that `used_lines` couldn't take apart.
fn readable_list(lines: [Line]) -> Text {
  samples.list_of(lines.filter(line => line is not :smudge(_)))
}

// The marks that a report doesn't set aside. This goes by the words of the list and the report
// alone, so that the report's last two sections can be judged by it.
fn used_lines(list: Str, printed: Str) -> List<UsedLine> {
  start = samples.without_outliers(printed)
  var used = List<UsedLine>()
  for index, text in list.lines() {
    number = index + 1
    [name, date, value] = text.split_text(", ").list() else panic("it has three columns")
    if value == "born" or start.contains("  line {number}: {text}\n") { continue }
    height = 10_000 * (value.to_int() else panic("it's in whole centimeters"))
    chosen = start.cut_text("  line {number}: {date}, taken as ").1
    day = (chosen else date)[..10]
    used.push(UsedLine { number, text, name, height, day, is_chosen: chosen is not none })
  }

  used
}

// The summary.

expect write(family_of(ann), :cm)
  == "Ann: used 3 marks, from 2020-06-01 to 2022-06-01\n\nNothing was set aside.\n"

// The lines that are set aside.

test "each kind of disagreement names the other line" {
  expect explanation("Ann, 2021-06-01, 116") == "repeats line 3"
  expect explanation("Ann, 2021-06-01, 119") == "line 3 says 116.0 cm on the same day"
  expect explanation("Ann, 2022-05-31, 123")
    == "they'd have shrunk, as line 4 says 122.0 cm 1 day later (the other marks suggest 122.0 cm)"
  expect explanation("Ann, 2022-07-01, 132")
    == "too much growth, as line 4 says 122.0 cm 30 days earlier"
  expect explanation("Ann, 2026-06-01, 123")
    == "too little growth, as line 4 says 122.0 cm 1,461 days earlier"
}

test "each other reason has its own words" {
  expect explanation("Ann, 2023-06-01").starts_with("expected a name, a date and a height")
  expect explanation(", 2023-06-01, 128") == "there's no name"
  expect explanation("#Ann, 2023-06-01, 128").starts_with("a name can't start with #")
  expect explanation("Ann, 1/6/2023, 128").starts_with("can't read the date")
  expect explanation("Ann, 2023-06-01, tall").starts_with("can't read the height")
  expect explanation("Anne, 2023-06-01, 128").starts_with("this name has no birth date")
  expect explanation("Ben, 2023-06-01, born") == "this name has no marks that can be used"
  expect explanation("Ann, 2014-06-01, 50") == "dated before their birth on 2015-06-01"
  expect explanation("Ann, 2033-06-01, 165") == "dated in the future"
  expect explanation("Ann, 2023-06-01, 50")
    == "too far from the usual 127.0 cm at that age: check the units and the year"
  expect write(family_of("{ann}\nAnn, 2016-06-01, born"), :cm).count("more than one birth") == 5
  expect write(family_of("Al, 1800-01-01, born\nAl, 2000-01-01, 170"), :cm)
    .contains("  line 2: Al, 2000-01-01, 170\n    dated more than a lifetime after their birth\n")
}

test "only an exact date gets a suggested height" {
  usual = "too far from the usual 115.4 cm at that age: check the units and the year"
  expect explanation("Ann, 6th birthday, 45") == "{usual} (the other marks suggest 116.0 cm)"
  expect explanation("Ann, Jun 2021, 45").ends_with("check the units and the year")
  expect explanation("Ann, Jun 2021, 140") == "no day in that period fits the other marks"
}

test "an exact mark that doesn't fit a loose one keeps any suggestion" {
  expect explanation("Ann, Jul 2021, 116\nAnn, Aug 2021, 116\nAnn, 2021-08-01, 121")
    == "doesn't fit line 5, which says 116.0 cm for Jul 2021 (the other marks suggest 116.0 cm)"
  expect explanation("Ann, Jul 2021, 116\nAnn, Aug 2021, 116\nAnn, 2021-07-16, 121")
    == "doesn't fit line 5, which says 116.0 cm for Jul 2021"
}

// Lines 2 and 3 only fit once line 6 has moved, and then line 2 takes today, its only day.
test "an exact mark isn't said to repeat a loose one, even with the same period and height" {
  list = """
    Al, 2016-01-08, born
    Al, age 11, 148
    Al, 2027-01-08, 148
    Al, 2026-12-18, 142.5
    Al, 2026-12-19, 144
    Al, Dec 2026, 146
    """
  expect write(family_of(list), :cm).ends_with(
    "  line 3: Al, 2027-01-08, 148\n    doesn't fit line 2, which says 148.0 cm for age 11\n"
  )
}

expect write(family_of("{ann}\nAnn, 2022-07-01, 132"), :inches).contains("says 48.0 in")
expect not write(family_of("\u{1b}[2J"), :cm).has('\u{1b}')

test "every line that's set aside is printed with a reason" (lines: List<Line>) {
  household = family_of(samples.list_of(lines))
  printed = write(household, :cm).lines().map(line => copy line)
  for listed in household.set_aside {
    at = printed.find_where(line => line.starts_with("  line {listed.entry.line}: "))
      else panic("line {listed.entry.line} isn't in the report")
    expect printed[at + 1].starts_with("    ") and not printed[at + 1].is_blank()
  }
}

test "the marks of a child called #2 don't vanish" {
  printed = write(family_of("{ann}\n#2, 2017-06-01, born\n#2, 2020-06-01, 95"), :cm)
  expect printed.contains("line 5: #2, 2017-06-01, born") and printed.contains("line 6: #2, ")
}

test "a spreadsheet's cell may have a comma in it" {
  expect write(family_of("Al, Jr.\t2015-06-01\tborn\nAl, Jr.\t2020-06-01\t110"), :cm)
    == "Al, Jr.: used 1 mark, on 2020-06-01\n\nNothing was set aside.\n"
  expect explanation("Ann\tJun 1, 2023\t128").starts_with("can't read the date")
  expect explanation("Ann\t2023-06-01\t128,5").starts_with("can't read the height")
}

test "a line that lacks a comma isn't quoted with one" {
  expect not write(family_of("Ann\t2023-06-01, 128"), :cm).contains("Ann, 2023-06-01, 128")
}

// The days that are chosen for loose marks.

test "chosen days are in the order of the list, whoever's they are" {
  list = "Ben, 2017-06-01, born\nBen, AGE\t3, 99\n{ann}\nAnn, 2019, 103\nBen, 2018-06, 75"
  expect write(family_of(list), :cm).lines().map(line => copy line) == [
    "Ann: used 4 marks, from about 2019-07-02 to 2022-06-01",
    "Ben: used 2 marks, from about 2018-06-15 to about 2020-11-30",
    "",
    "Chose a day for 3 marks:",
    "  line 2: AGE  3, taken as 2020-11-30",
    "  line 7: 2019, taken as 2019-07-02",
    "  line 8: 2018-06, taken as 2018-06-15",
    "",
    "Nothing was set aside.",
  ]
}

// Ann's dates around her fifth birthday, each with the first and last days that it stands for.
const periods: List<(Str, Str, Str)> = [
  ("2020", "2020-01-01", "2020-12-31"),
  ("age 4½", "2019-12-01", "2020-05-31"),
  ("age 5", "2020-06-01", "2021-05-31"),
  ("May 2020", "2020-05-01", "2020-05-31"),
  ("2020-06", "2020-06-01", "2020-06-30"),
  ("60 months", "2020-06-01", "2020-06-30"),
  ("5th birthday", "2020-06-01", "2020-06-01"),
  ("2020-06-15", "2020-06-15", "2020-06-15"),
  ("2020-07-01", "2020-07-01", "2020-07-01"),
]

type PeriodIndex = Int where 0 <= it < periods.size
type HeightStep = Int where 0 <= it <= 7
type Picks = List<(PeriodIndex, HeightStep)> where 1 <= it.size <= 10

// Whether a list whose dates are all exact loses none of its marks.
fn keeps_all(marks: [(time.Date, Int)]) -> Bool {
  lines = marks.map(((date, height)) => "\nAnn, {date}, {height}")
  family_of("Ann, 2015-06-01, born{lines.join("")}").set_aside.is_empty()
}

test "a chosen day is in its period and called one, and no mark that would fit is lost" (
  picks: Picks,
) {
  set_time_limit(120s)
  lines = picks.map(((at, level)) => "Ann, {periods[at].0}, {106 + level}")
  printed = write(family_of("{lines.join("\n")}\nAnn, 2015-06-01, born"), :cm)
  var used = List<(time.Date, Int)>(), shown = List<Text>(), left_out = List<Size>()
  for index, (at, level) in picks {
    (words, first, last) = periods[at]
    if printed.contains("  line {index + 1}: {lines[index]}\n") {
      left_out.push(index)
    } else if printed.cut_text("  line {index + 1}: {words}, taken as ").1 is some(rest) {
      expect first < last and first <= rest[..10] <= last
      used.push((date_of(rest[..10]), 106 + level))
      shown.push("about {rest[..10]}")
    } else {
      expect first == last
      used.push((date_of(first), 106 + level))
      shown.push(first)
    }
  }

  expect keeps_all(used)
  shown.sort_by(day => copy day.last_bytes(10))
  (earliest, latest) = (shown[0], shown[shown.size - 1])
  expect printed.lines()[0]
    .ends_with(if shown.size == 1 { ", on {earliest}" } else { ", from {earliest} to {latest}" })

  for index in left_out {
    (at, level) = picks[index]
    (_, first, last) = periods[at]
    reason = printed.cut_text("  line {index + 1}: {lines[index]}\n    ").1 else panic("it's there")
    if reason.strip_prefix("repeats line ") is some(rest) {
      original = (rest.cut('\n').0.to_int() else panic("it's a line")) - 1
      (other, other_level) = picks[original]
      expect not left_out.has(original)
      expect (periods[other].1, periods[other].2, other_level) == (first, last, level)
    } else {
      for date in date_of(first).through(date_of(last)) {
        expect not keeps_all(used + [(date, 106 + level)])
      }
    }
  }

  // No days are counted to a loose mark, and none is said to be on the same day.
  for index, (at, _) in picks {
    if periods[at].1 < periods[at].2 { expect not printed.contains("line {index + 1} says") }
  }
}

// The marks that are far from the usual height.

test "a mark that's far from usual is quoted safely, with the first of its child's born lines" {
  list = "A\u{1b}l\t2020-06-01\t80\na\u{1b}L, 2015-06-01, born\nA\u{1b}l, 1 Jun 2015, born"
  expect write(family_of(list), :inches).ends_with(
    "\n  line 1: A\u{fffd}l  2020-06-01  80\n"
      + "    the usual is 43.0 in at that age: check this, and the birth date on line 2\n"
  )
}

test "a mark is compared with the usual height before either is rounded" {
  (height, is_far) = each(("39.599", true), ("39.6", false), ("59.4", false), ("59.401", true))
  printed = write(family_of("Al, 2015-06-01, born\nAl, 2015-06-01, {height}"), each(Units.all))
  expect printed.contains("far from the usual") == is_far
}

test "the marks that are used but far from usual are listed, and no other line is" (
  lines: List<Line>,
  units: Units,
) {
  list = readable_list(lines)
  rows = list.lines()
  printed = write(family_of(list), units)
  var section = ""
  for used in used_lines(list, printed) {
    birth = rows.find_where(row => row.starts_with(used.name) and row.ends_with("born"))
      else panic("a mark that's used has a birth date")
    born = date_of(rows[birth][used.name.size + 2..][..10])
    usual = typical.height(time.days_between(born, date_of(used.day)))
    if (used.height - usual).abs() * 5 <= usual { continue }
    section.add("  line {used.number}: {used.text}\n")
    section.add("    the usual is {in_words(usual, units)} at that age: ")
    section.add("check this, and the birth date on line {birth + 1}\n")
  }

  heading = if section.is_empty() { "" } else { "\nUsed, but far from the usual height:\n" }
  expect printed == samples.without_outliers(printed) + heading + section
}

// The marks to pencil back.

test "a name to pencil back is as safe to print as in the summary" {
  printed = write(family_of("A\u{1b}l, 2015-06-01, born\na\u{1b}L, 2020-06-01, 110"), :cm, true)
  expect printed.starts_with("A\u{fffd}l: used")
  expect printed.ends_with("\n  110.0 cm: A\u{fffd}l, 2020-06-01\n")
}

test "each mark that isn't set aside is penciled back once, from the floor up" (
  lines: List<Line>,
  units: Units,
) {
  list = readable_list(lines)
  plain = write(family_of(list), units)
  var rows = List<(Int, Text)>()
  for used in used_lines(list, plain) {
    about = if used.is_chosen { "about " } else { "" }
    words = "  {in_words(used.height, units)}: {used.name}, {about}{used.day}\n"
    after_any_equal = rows.count(row => row.0 <= used.height)
    rows.insert(after_any_equal, (used.height, words))
  }

  heading = if rows.is_empty() { "" } else { "\nTo pencil back, from the floor up:\n" }
  expect write(family_of(list), units, put_back: true)
    == plain + heading + rows.map(row => row.1).join("")
}
