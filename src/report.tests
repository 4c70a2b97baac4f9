import ./samples { family_of }

const ann = """
  Ann, 2015-06-01, born
  Ann, 2020-06-01, 110
  Ann, 2021-06-01, 116
  Ann, 2022-06-01, 122
  """

// The explanation that the report gives when this line is added to Ann's.
fn explanation(line: Str) -> Text { write(family_of("{ann}\n{line}"), :cm).lines()[4].trim() }

expect write(family_of(ann), :cm)
  == "Ann: used 3 marks, from 2020-06-01 to 2022-06-01\n\nNothing was set aside.\n"

test "each kind of disagreement names the other line" {
  expect explanation("Ann, 2021-06-01, 116") == "repeats line 3"
  expect explanation("Ann, 2021-06-01, 119") == "line 3 says 116.0 cm on the same day"
  expect explanation("Ann, 2022-05-31, 123")
    == "they'd have shrunk, as line 4 says 122.0 cm 1 day later (the other marks suggest 122.0 cm)"
  expect explanation("Ann, 2022-07-01, 132")
    == "too much growth, as line 4 says 122.0 cm 30 days earlier"
  expect explanation("Ann, 2026-06-01, 123")
    == "too little growth, as line 4 says 122.0 cm 1,461 days earlier"
}

test "each other reason has its own words" {
  expect explanation("Ann, 2023-06-01").starts_with("expected a name, a date and a height")
  expect explanation(", 2023-06-01, 128") == "there's no name"
  expect explanation("#Ann, 2023-06-01, 128").starts_with("a name can't start with #")
  expect explanation("Ann, 1/6/2023, 128").starts_with("can't read the date")
  expect explanation("Ann, 2023-06-01, tall").starts_with("can't read the height")
  expect explanation("Anne, 2023-06-01, 128").starts_with("this name has no birth date")
  expect explanation("Ben, 2023-06-01, born") == "this name has no marks that can be used"
  expect explanation("Ann, 2014-06-01, 50") == "dated before their birth on 2015-06-01"
  expect explanation("Ann, 2033-06-01, 165") == "dated in the future"
  expect explanation("Ann, 2023-06-01, 50")
    == "too far from the usual 127.0 cm at that age: check the units and the year"
  expect write(family_of("{ann}\nAnn, 2016-06-01, born"), :cm).count("more than one birth") == 5
  expect write(family_of("Al, 1800-01-01, born\nAl, 2000-01-01, 170"), :cm)
    .contains("  line 2: Al, 2000-01-01, 170\n    dated more than a lifetime after their birth\n")
}

expect write(family_of("{ann}\nAnn, 2022-07-01, 132"), :inches).contains("says 48.0 in")
expect not write(family_of("\u{1b}[2J"), :cm).has('\u{1b}')

test "every line that's set aside is printed with a reason" (lines: List<samples.Line>) {
  household = family_of(samples.list_of(lines))
  printed = write(household, :cm).lines().map(line => copy line)
  for listed in household.set_aside {
    at = printed.find_where(line => line.starts_with("  line {listed.entry.line}: "))
      else panic("line {listed.entry.line} isn't in the report")
    expect printed[at + 1].starts_with("    ") and not printed[at + 1].is_blank()
  }
}

test "the marks of a child called #2 don't vanish" {
  printed = write(family_of("{ann}\n#2, 2017-06-01, born\n#2, 2020-06-01, 95"), :cm)
  expect printed.contains("line 5: #2, 2017-06-01, born") and printed.contains("line 6: #2, ")
}

test "a spreadsheet's cell may have a comma in it" {
  expect write(family_of("Al, Jr.\t2015-06-01\tborn\nAl, Jr.\t2020-06-01\t110"), :cm)
    == "Al, Jr.: used 1 mark, on 2020-06-01\n\nNothing was set aside.\n"
  expect explanation("Ann\tJun 1, 2023\t128").starts_with("can't read the date")
  expect explanation("Ann\t2023-06-01\t128,5").starts_with("can't read the height")
}

test "a line that lacks a comma isn't quoted with one" {
  expect not write(family_of("Ann\t2023-06-01, 128"), :cm).contains("Ann, 2023-06-01, 128")
}
