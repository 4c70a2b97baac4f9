// These tests run the real main on a simulated machine.
import server/scenarios { CommandResult, read_file, run_command, write_file }
import ./samples { Line }

const list = "Ann, 1995-06-01, born\nAnn, 2000-06-01, 110\nAnn, 2000-07-01, 131\n"

const expected_report = """
  Ann: used 1 mark, on 2000-06-01

  Set aside 1 line, to check before you paint:
    line 3: Ann, 2000-07-01, 131
      too much growth, as line 2 says 110.0 cm 30 days earlier

  """

fn with_tool(scene: fn()) {
  scenarios.run(main, autostart: false, files: [("marks", list), ("binary", [0xff])], scene)
}

test "saves the movie and prints the report, or else prints both" with scenarios {
  with_tool(() => {
    expect run_command("marks -o a.svg") == CommandResult { stdout: expected_report }
    saved = read_file("a.svg") else panic("the movie was saved")
    expect saved.starts_with("<svg ") and saved.ends_with("</svg>\n")
    expect run_command("marks") == CommandResult { stdout: saved, stderr: expected_report }
    expect run_command("marks --by age").stdout != saved
  })
}

test "each mark in any list is on the doorframe or in the report, never both" (lines: List<Line>)
    with scenarios {
  set_time_limit(120s)
  with_tool(() => {
    // A smudge may be blank, a comment or several lines, so those are all made one word.
    plain = lines.map(line => if line is :smudge(_) { Line.smudge("smudge") } else { line })
    text = samples.list_of(plain)
    write_file("marks", text)
    ran = run_command("marks")
    for index, line in text.lines() {
      is_listed =
        samples.without_outliers(ran.stderr).contains("\n  line {index + 1}: {line}\n    ")
      is_drawn = ran.stdout.contains("id='mark-{index + 1}'")
      expect if line.ends_with("born") { not is_drawn } else { is_drawn != is_listed }
    }
  })
}

test "the list is never overwritten" with scenarios {
  with_tool(() => {
    expect run_command("marks -o ./marks")
      == CommandResult { exit_code: 2, stderr: "doorframe: --out would overwrite the list\n" }
    expect read_file("marks") == list
  })
}

test "the list isn't overwritten by the movie of another list" with scenarios {
  with_tool(() => {
    write_file("hall", "Ben, 1995-06-01, born\nBen, 2000-06-01, 110\n")
    ran = run_command("hall -o marks")
    expect read_file("marks") == list and ran.exit_code == 2
  })
}

test "whatever the parent has written in a file, it's kept" (words: Text, lines: List<Line>)
    with scenarios {
  with_tool(() => {
    for written in [words, samples.list_of(lines)] {
      write_file("notes", written)
      ran = run_command("marks -o notes")

      // A movie that was cut short isn't the parent's writing.
      if written.is_empty() or written.starts_with("<svg id='movie'") {
        expect read_file("notes") == run_command("marks").stdout and ran.exit_code == 0
      } else {
        expect read_file("notes") == written and ran.exit_code == 2
      }
    }
  })
}

test "an empty file or an earlier movie is replaced" with scenarios {
  with_tool(() => {
    write_file("a.svg", "")
    for options in ["--by age", "--by date"] {
      expect run_command("marks {options} -o a.svg").exit_code == 0
      expect read_file("a.svg") == run_command("marks {options}").stdout
    }
  })
}

test "with no usable marks, there's a report but no movie" with scenarios {
  with_tool(() => {
    write_file("marks", "Ann, 2000-06-01, 110")
    ran = run_command("marks -o a.svg")
    expect ran.exit_code == 1 and ran.stdout.contains("line 1: Ann, 2000-06-01, 110")
    expect read_file("a.svg") is none
    write_file("marks", "")
    expect run_command("marks").exit_code == 1
  })
}

test "a mark isn't in the future once its day has begun anywhere" with scenarios {
  with_tool(() => {
    // The scene starts just after 09:00 UTC on 2027-03-01, and the next day first begins at 10:00.
    write_file("marks", "Ann, 2022-03-01, born\nAnn, 2027-03-02, 110")
    scenarios.move_clock(55m)
    expect run_command("marks -o a.svg").stdout.contains("dated in the future")
    scenarios.move_clock(10m)
    expect run_command("marks -o a.svg").stdout.contains("Nothing was set aside")
  })
}

test "a movie that can't be saved" with scenarios {
  with_tool(() => { expect run_command("marks -o missing/a.svg").exit_code == 3 })
}

test "a number alone is in the chosen units" with scenarios {
  with_tool(() => {
    write_file("marks", "Ann, 1995-06-01, born\nAnn, 2000-06-01, 43")
    expect run_command("marks --units inches").exit_code == 0
    expect run_command("marks").exit_code == 1
  })
}

test "the movie and the report are in the chosen units" with scenarios {
  with_tool(() => {
    write_file("marks", "Ann, 1995-06-01, born\nAnn, 2000-06-01, 43\nAnn, 2000-07-01, 52")
    ran = run_command("marks --units inches")
    expect ran.stdout.contains(">3 ft 7 in<") and ran.stderr.contains("line 2 says 43.0 in")
  })
}

test "a list that can't be read" with scenarios {
  with_tool(() => {
    expect run_command("x")
      == CommandResult { exit_code: 2, stderr: "doorframe: \"x\": no such file or folder\n" }
    expect run_command("binary")
      == CommandResult { exit_code: 2, stderr: "doorframe: the list isn't UTF-8 text\n" }
  })
}

// Checks the whole report of a run that makes a movie.
fn expect_report(marks: Str, expected: Str, options: Str = "") {
  with_tool(() => {
    write_file("marks", marks)
    expect run_command("marks {options} -o movie.svg") == CommandResult { stdout: expected }
  })
}

test "feet with a decimal point are set aside" with scenarios {
  marks = """
    Ann, 2010-03-14, born
    Ann, 2018-03-14, 4 ft 2 in
    Ann, 2019-03-14, 4.4 ft
    Ann, 2020-03-14, 4 ft 6 in
    Ann, 2021-03-14, 4.9'
    Ann, 2022-03-14, 4.5 ft 5 in
    """
  expected = """
    Ann: used 2 marks, from 2018-03-14 to 2020-03-14

    Set aside 3 lines, to check before you paint:
      line 3: Ann, 2019-03-14, 4.4 ft
        feet must be a whole number, with under 12 inches after them: write it as 5 ft 4 in
      line 5: Ann, 2021-03-14, 4.9'
        feet must be a whole number, with under 12 inches after them: write it as 5 ft 4 in
      line 6: Ann, 2022-03-14, 4.5 ft 5 in
        feet must be a whole number, with under 12 inches after them: write it as 5 ft 4 in

    """
  expect_report(marks, expected)
}

test "feet with 12 inches or more, or with centimeters, are set aside" with scenarios {
  marks = """
    Ben, 2012-09-02, born
    Ben, 2018-09-02, 3 ft 9 in
    Ben, 2019-09-02, 3' 11 7/8"
    Ben, 2019-12-25, 3 ft 12 in
    Ben, 2020-09-02, 3 ft 15 in
    Ben, 2021-09-02, 4 ft 10 cm
    Ben, 2022-09-02, 54.5 in
    """
  expected = """
    Ben: used 3 marks, from 2018-09-02 to 2022-09-02

    Set aside 3 lines, to check before you paint:
      line 4: Ben, 2019-12-25, 3 ft 12 in
        feet must be a whole number, with under 12 inches after them: write it as 5 ft 4 in
      line 5: Ben, 2020-09-02, 3 ft 15 in
        feet must be a whole number, with under 12 inches after them: write it as 5 ft 4 in
      line 6: Ben, 2021-09-02, 4 ft 10 cm
        can't read the height: write it as 104.5 cm, 41 1/8 in or 3 ft 5 in

    """
  expect_report(marks, expected)
}

test "whole feet, and decimals of other units, are used" with scenarios {
  marks = """
    Cy, 2012-09-02, born
    Cy, 2019-09-02, 4 feet
    Cy, 2019-12-25, 4' 1/2
    Cy, 2020-09-02, 4 ft 2.5 in
    Cy, 2021-09-02, 1.34 m
    Cy, 2022-09-02, 55.25
    """
  expected = """
    Cy: used 5 marks, from 2019-09-02 to 2022-09-02

    Nothing was set aside.

    """
  expect_report(marks, expected, "--units inches")
}

test "-o /dev/stdout prints what's printed without -o" with scenarios {
  with_tool(() => {
    expect run_command("marks -o {each("/dev/stdout", "/dev/fd/1")}") == run_command("marks")
  })
}

test "with -o /dev/stdout and no movie, the report still goes to standard error" with scenarios {
  with_tool(() => {
    write_file("marks", "Di, 2020-06-01, 110\n")
    ran = run_command("marks -o /dev/stdout")
    expect ran.exit_code == 1 and ran.stdout == "" and ran.stderr.contains("no birth date")
  })
}

test "of two heights on one day, the one that's closer to typical is used" with scenarios {
  expected = """
    Ed: used 1 mark, on 2020-06-01

    Set aside 1 line, to check before you paint:
      line 2: Ed, 2020-06-01, 120
        line 3 says 110.0 cm on the same day

    """
  expect_report("Ed, 2015-06-01, born\nEd, 2020-06-01, 120\nEd, 2020-06-01, 110\n", expected)
}

test "a height that can't be right is compared with the usual one" with scenarios {
  expected = """
    Flo: used 1 mark, on 2021-01-01

    Set aside 1 line, to check before you paint:
      line 2: Flo, 2020-09-30, 28
        too far from the usual 71.1 cm at that age: check the units and the year

    """
  expect_report("Flo, 2020-01-01, born\nFlo, 2020-09-30, 28\nFlo, 2021-01-01, 75\n", expected)
}

test "a mark from the day before is said to be earlier" with scenarios {
  expected = """
    Gus: used 1 mark, on 2020-06-01

    Set aside 1 line, to check before you paint:
      line 3: Gus, 2020-06-02, 119
        too much growth, as line 2 says 109.0 cm 1 day earlier

    """
  expect_report("Gus, 2015-06-01, born\nGus, 2020-06-01, 109\nGus, 2020-06-02, 119\n", expected)
}

test "a dot straight after ft is set aside" with scenarios {
  marks = """
    Ivy, 2010-01-01, born
    Ivy, 2018-01-01, 4 ft.2 in
    Ivy, 2019-01-01, 4 ft 4.5 in
    """
  expected = """
    Ivy: used 1 mark, on 2019-01-01

    Set aside 1 line, to check before you paint:
      line 2: Ivy, 2018-01-01, 4 ft.2 in
        can't read the height: write it as 104.5 cm, 41 1/8 in or 3 ft 5 in

    """
  expect_report(marks, expected)
}

test "each kind of loose date is taken as its middle day" with scenarios {
  marks = """
    Maya, 2010-03-14, born
    Maya, 18 months, 81
    Maya, age 2, 90
    Maya, 3rd birthday, 95
    Maya, Aug 2014, 104
    Maya, age 5½, 112
    Maya, 2016, 116
    Maya, 2018-03, 125.5
    Maya, 9 years 3 months, 132.5
    Maya, 11 Apr 2020, 137.5
    """
  expected = """
    Maya: used 9 marks, from about 2011-09-28 to 2020-04-11

    Chose a day for 7 marks:
      line 2: 18 months, taken as 2011-09-28
      line 3: age 2, taken as 2012-09-12
      line 5: Aug 2014, taken as 2014-08-16
      line 6: age 5½, taken as 2015-12-13
      line 7: 2016, taken as 2016-07-01
      line 8: 2018-03, taken as 2018-03-16
      line 9: 9 years 3 months, taken as 2019-06-28

    Nothing was set aside.

    """
  expect_report(marks, expected)
}

test "a second height for one age is moved, and a repeat is listed" with scenarios {
  marks = """
    Ann, 2015-06-01, born
    Ann, Age 5, 112.5
    Ann, 5 years, 111
    Ann, age 5, 111
    """
  expected = """
    Ann: used 2 marks, from about 2020-08-30 to about 2020-11-30

    Chose a day for 2 marks:
      line 2: Age 5, taken as 2020-11-30
      line 3: 5 years, taken as 2020-08-30

    Set aside 1 line, to check before you paint:
      line 4: Ann, age 5, 111
        repeats line 3

    """
  expect_report(marks, expected)
}

test "an exact date keeps its day, and a loose one gives way" with scenarios {
  marks = """
    Ben, 2015-06-01, born
    Ben, 2020, 109
    Ben, 2020-07-01, 110.5
    """
  expected = """
    Ben: used 2 marks, from about 2020-03-31 to 2020-07-01

    Chose a day for 1 mark:
      line 2: 2020, taken as 2020-03-31

    Nothing was set aside.

    """
  expect_report(marks, expected)
}

test "each reason for leaving out a loose mark" with scenarios {
  marks = """
    Cy, 2015-06-21, born
    Cy, 2014, 50
    Cy, June 2015, 51
    Cy, age 1, 80
    Cy, age 2, 35
    Cy, 2018-06-21, 95
    Cy, age 3, 93
    Cy, 2019-06-21, 102
    Cy, age 90, 170
    """
  expected = """
    Cy: used 4 marks, from about 2015-06-25 to 2019-06-21

    Chose a day for 2 marks:
      line 3: June 2015, taken as 2015-06-25
      line 4: age 1, taken as 2016-12-20

    Set aside 4 lines, to check before you paint:
      line 2: Cy, 2014, 50
        dated before their birth on 2015-06-21
      line 5: Cy, age 2, 35
        too far from the usual 91.2 cm at that age: check the units and the year
      line 7: Cy, age 3, 93
        no day in that period fits the other marks
      line 9: Cy, age 90, 170
        dated in the future

    """
  expect_report(marks, expected)
}

test "no days are counted to a loose mark" with scenarios {
  marks = """
    Di, 2012-09-02, born
    Di, Sep 2016, 102
    Di, Sep 2017, 109
    Di, 2018-09-02, 105
    """
  expected = """
    Di: used 2 marks, from about 2016-09-15 to about 2017-09-15

    Chose a day for 2 marks:
      line 2: Sep 2016, taken as 2016-09-15
      line 3: Sep 2017, taken as 2017-09-15

    Set aside 1 line, to check before you paint:
      line 4: Di, 2018-09-02, 105
        doesn't fit line 3, which says 109.0 cm for Sep 2017

    """
  expect_report(marks, expected)
}

test "birthdays and months that lack the day of birth" with scenarios {
  marks = """
    Ed, 2016-02-29, born
    Ed, 1st birthday, 75
    Ed, 4th birthday, 102
    Flo, 2019-08-31, born
    Flo, 6 months, 67
    """
  expected = """
    Ed: used 2 marks, from 2017-03-01 to 2020-02-29
    Flo: used 1 mark, on about 2020-03-15

    Chose a day for 1 mark:
      line 5: 6 months, taken as 2020-03-15

    Nothing was set aside.

    """
  expect_report(marks, expected)
}

test "a mark's unreadable date and a birth's have their own reasons" with scenarios {
  marks = """
    Gus, 2015-06-01, born
    Gus, 5, 109
    Gus, Mar 21, 114
    Gus, 6/2022, 121
    Gus, 2023-06-01, 127
    Hal, Mar 2018, born
    """
  expected = """
    Gus: used 1 mark, on 2023-06-01

    Set aside 4 lines, to check before you paint:
      line 2: Gus, 5, 109
        can't read the date: write it as 2019-03-05, 5 Mar 2019, Mar 2019 or age 5
      line 3: Gus, Mar 21, 114
        can't read the date: write it as 2019-03-05, 5 Mar 2019, Mar 2019 or age 5
      line 4: Gus, 6/2022, 121
        can't read the date: write it as 2019-03-05, 5 Mar 2019, Mar 2019 or age 5
      line 6: Hal, Mar 2018, born
        can't read the date: write a real one, as 2019-03-05 or 5 Mar 2019

    """
  expect_report(marks, expected)
}

test "the marks to pencil back are only listed if they're asked for" with scenarios {
  marks = """
    Maya, 2010-03-14, born
    Theo, 2012-09-02, born
    Maya, 2013-03-14, 93.5
    Maya, 2014-08-30, 104
    Theo, 2014-08-30, 89
    """
  expected = """
    Maya: used 2 marks, from 2013-03-14 to 2014-08-30
    Theo: used 1 mark, on 2014-08-30

    Nothing was set aside.

    To pencil back, from the floor up:
      89.0 cm: Theo, 2014-08-30
      93.5 cm: Maya, 2013-03-14
      104.0 cm: Maya, 2014-08-30

    """
  expect_report(marks, expected, "--put-back")
  expect_report(marks, expected.cut_text("\nTo pencil back").0)
}

test "marks are penciled back in one form, without those that are set aside" with scenarios {
  marks = """
    Ann, 2015-06-01, born
    ANN, 1 Jun 2019, 1.03 m
    ann, 3rd birthday, 3 ft 1 1/2 in
    Ann, 2019-12-01, 96
    Ann, 2020-06-01, 1095 mm
    Ann, 2020-06-01, 109.5
    Ann, 2021-06-01, smudged
    """
  expected = """
    Ann: used 3 marks, from 2018-06-01 to 2020-06-01

    Set aside 3 lines, to check before you paint:
      line 4: Ann, 2019-12-01, 96
        they'd have shrunk, as line 2 says 103.0 cm 183 days earlier (the other marks suggest 106.3 cm)
      line 6: Ann, 2020-06-01, 109.5
        repeats line 5
      line 7: Ann, 2021-06-01, smudged
        can't read the height: write it as 104.5 cm, 41 1/8 in or 3 ft 5 in

    To pencil back, from the floor up:
      95.3 cm: Ann, 2018-06-01
      103.0 cm: Ann, 2019-06-01
      109.5 cm: Ann, 2020-06-01

    """
  expect_report(marks, expected, "--put-back --by {each("age", "date")}")
}

test "marks are penciled back by their unrounded heights, and then in the list's order"
    with scenarios {
  marks = """
    Ann, 2010-01-01, born
    Ben, 2012-01-01, born
    Cy, 2014-01-01, born
    Ann, 2014-01-01, 101.62
    Cy, 2018-01-01, 40 in
    Ben, 2016-01-08, 101.6
    Ben, 2016-01-01, 3'4"
    Ann, 2013-12-20, 101.58
    """
  expected = """
    Ann: used 2 marks, from 2013-12-20 to 2014-01-01
    Ben: used 2 marks, from 2016-01-01 to 2016-01-08
    Cy: used 1 mark, on 2018-01-01

    Nothing was set aside.

    To pencil back, from the floor up:
      101.6 cm: Ann, 2013-12-20
      101.6 cm: Cy, 2018-01-01
      101.6 cm: Ben, 2016-01-08
      101.6 cm: Ben, 2016-01-01
      101.6 cm: Ann, 2014-01-01

    """
  expect_report(marks, expected, "--put-back")
}

test "marks are penciled back in the chosen units" with scenarios {
  marks = """
    Dad, 1980-02-11, born
    Zoë, 2016-04-20, born
    Dad, 2020-04-20, 5 ft 11 in
    Zoë, 2020-04-20, 40 1/2
    Zoë, 20 Apr 2018, 86.5 cm
    """
  expected = """
    Dad: used 1 mark, on 2020-04-20
    Zoë: used 2 marks, from 2018-04-20 to 2020-04-20

    Nothing was set aside.

    To pencil back, from the floor up:
      34.1 in: Zoë, 2018-04-20
      40.5 in: Zoë, 2020-04-20
      71.0 in: Dad, 2020-04-20

    """
  expect_report(marks, expected, "--units inches --put-back")
}

test "a dot straight after feet or a foot mark is set aside" with scenarios {
  marks = """
    Ann, 2012-06-01, born
    Ann, 2019-06-01, 4 ft .5 in
    Ann, 2020-06-01, 4 feet.2 in
    Ann, 2020-07-01, 4'.2"
    Ann, 2020-08-01, 4’.2”
    """
  expected = """
    Ann: used 1 mark, on 2019-06-01

    Set aside 3 lines, to check before you paint:
      line 3: Ann, 2020-06-01, 4 feet.2 in
        can't read the height: write it as 104.5 cm, 41 1/8 in or 3 ft 5 in
      line 4: Ann, 2020-07-01, 4'.2"
        can't read the height: write it as 104.5 cm, 41 1/8 in or 3 ft 5 in
      line 5: Ann, 2020-08-01, 4’.2”
        can't read the height: write it as 104.5 cm, 41 1/8 in or 3 ft 5 in

    To pencil back, from the floor up:
      123.2 cm: Ann, 2019-06-01

    """
  expect_report(marks, expected, "--put-back")
}

test "with no usable marks, there's nothing to pencil back" with scenarios {
  stdout = """
    Set aside 1 line, to check before you paint:
      line 1: Ann, 2019-06-01, 103
        this name has no birth date: check it, or add a line like `Ann, 2015-06-01, born`

    """
  stderr = "doorframe: there's no movie, since no mark could be used\n"
  with_tool(() => {
    write_file("marks", "Ann, 2019-06-01, 103\n")
    expect run_command("marks -o movie.svg --put-back")
      == CommandResult { exit_code: 1, stdout, stderr }
  })
}

test "a chosen day isn't penciled back as though the parent had written it" with scenarios {
  marks = """
    Maya, 2010-03-14, born
    Maya, Aug 2014, 104
    Maya, 3rd birthday, 95
    Maya, age 2, 90
    """
  expected = """
    Maya: used 3 marks, from about 2012-09-12 to about 2014-08-16

    Chose a day for 2 marks:
      line 2: Aug 2014, taken as 2014-08-16
      line 4: age 2, taken as 2012-09-12

    Nothing was set aside.

    To pencil back, from the floor up:
      90.0 cm: Maya, about 2012-09-12
      95.0 cm: Maya, 2013-03-14
      104.0 cm: Maya, about 2014-08-16

    """
  expect_report(marks, expected, "--put-back")
}

test "the marks to pencil back go wherever the report goes" with scenarios {
  report = "{expected_report}\nTo pencil back, from the floor up:\n  110.0 cm: Ann, 2000-06-01\n"
  with_tool(() => {
    movie = run_command("marks").stdout
    expect run_command("marks --put-back{each("", " -o /dev/stdout")}")
      == CommandResult { stdout: movie, stderr: report }
    expect run_command("--put-back marks -o a.svg") == CommandResult { stdout: report }
    expect read_file("a.svg") == movie
  })
}

test "--put-back changes nothing else, for any list" (lines: List<Line>, by: Alignment)
    with scenarios {
  set_time_limit(120s)
  with_tool(() => {
    write_file("marks", samples.list_of(lines))
    plain = run_command("marks --by {by.name}")
    asked = run_command("marks --by {by.name} --put-back")
    (before, section) = asked.stderr.cut_text("\nTo pencil back, from the floor up:\n")
    expect CommandResult { ..asked, stderr: before } == plain
    expect (section is not none) == (plain.exit_code == 0)
  })
}

test "loose marks move to make room for an exact one" with scenarios {
  marks = """
    Maya, 2010-03-14, born
    Maya, 2015-04-20, 108.5
    Maya, age 5, 107.5
    Maya, 2015, 107
    """
  expected = """
    Maya: used 3 marks, from about 2015-02-14 to 2015-04-20

    Chose a day for 2 marks:
      line 3: age 5, taken as 2015-04-01
      line 4: 2015, taken as 2015-02-14

    Nothing was set aside.

    To pencil back, from the floor up:
      107.0 cm: Maya, about 2015-02-14
      107.5 cm: Maya, about 2015-04-01
      108.5 cm: Maya, 2015-04-20

    """
  expect_report(marks, expected, "--put-back")
}

test "an exact mark stays out if making room would cost a loose one" with scenarios {
  marks = """
    Maya, 2010-03-14, born
    Maya, 2015-04-20, 108.5
    Maya, age 5, 107.5
    Maya, Jul 2015, 107
    """
  expected = """
    Maya: used 2 marks, from about 2015-07-16 to about 2015-09-12

    Chose a day for 2 marks:
      line 3: age 5, taken as 2015-09-12
      line 4: Jul 2015, taken as 2015-07-16

    Set aside 1 line, to check before you paint:
      line 2: Maya, 2015-04-20, 108.5
        doesn't fit line 4, which says 107.0 cm for Jul 2015

    """
  expect_report(marks, expected)
}

test "a slip in the birth year makes the report doubt the born line" with scenarios {
  marks = """
    Maya, 2001-03-14, born
    Maya, 2011-03-14, 74
    Maya, 2012-04-02, 86
    Maya, 2013-03-14, 93.5
    Maya, 2014-08-30, 104
    """
  expected = """
    Maya: used 3 marks, from 2012-04-02 to 2014-08-30

    Set aside 1 line, to check before you paint:
      line 2: Maya, 2011-03-14, 74
        too far from the usual 138.2 cm at that age: check the units and the year

    Used, but far from the usual height:
      line 3: Maya, 2012-04-02, 86
        the usual is 144.3 cm at that age: check this, and the birth date on line 1
      line 4: Maya, 2013-03-14, 93.5
        the usual is 150.2 cm at that age: check this, and the birth date on line 1
      line 5: Maya, 2014-08-30, 104
        the usual is 158.8 cm at that age: check this, and the birth date on line 1

    """
  expect_report(marks, expected)
}

test "a loose mark is compared with the usual height on its chosen day" with scenarios {
  marks = """
    Maya, 2010, 104
    Maya, 2010-03-14, born
    """
  expected = """
    Maya: used 1 mark, on about 2010-12-29

    Chose a day for 1 mark:
      line 1: 2010, taken as 2010-12-29

    Nothing was set aside.

    Used, but far from the usual height:
      line 1: Maya, 2010, 104
        the usual is 71.9 cm at that age: check this, and the birth date on line 2

    To pencil back, from the floor up:
      104.0 cm: Maya, about 2010-12-29

    """
  expect_report(marks, expected, "--put-back")
}

test "80% and 120% of the usual height aren't far from it, but any further is" with scenarios {
  marks = """
    Ann, 2010-01-01, born
    Ben, 2011-01-01, born
    Cy, 2012-01-01, born
    Di, 2013-01-01, born
    Di, 2013-01-01, 59.5
    Cy, 2012-01-01, 59.4
    Ben, 2011-01-01, 39.6
    Ann, 2010-01-01, 39.5
    """
  expected = """
    Ann: used 1 mark, on 2010-01-01
    Ben: used 1 mark, on 2011-01-01
    Cy: used 1 mark, on 2012-01-01
    Di: used 1 mark, on 2013-01-01

    Nothing was set aside.

    Used, but far from the usual height:
      line 5: Di, 2013-01-01, 59.5
        the usual is 49.5 cm at that age: check this, and the birth date on line 4
      line 8: Ann, 2010-01-01, 39.5
        the usual is 49.5 cm at that age: check this, and the birth date on line 1

    """
  expect_report(marks, expected)
}

test "all of a child's quarterly marks are used" with scenarios {
  expected = "Maya: used 45 marks, from 2012-03-14 to 2023-03-14\n\nNothing was set aside.\n"
  expect_report(samples.quarterly(), expected)
}

test "marks of equal height are all used" with scenarios {
  marks = """
    Maya, 2005-03-14, born
    Maya, 2020-03-14, 162
    Maya, 2021-03-14, 164
    Maya, 2022-03-14, 164
    """
  expected = """
    Maya: used 3 marks, from 2020-03-14 to 2022-03-14

    Nothing was set aside.

    """
  expect_report(marks, expected)
}

test "a Turkish name matches its capitals" with scenarios {
  marks = """
    Işık, 2010-03-14, born
    Işık, 2013-03-14, 93.5
    IŞIK, 2014-08-30, 104
    İpek, 2012-09-02, born
    ipek, 2014-08-30, 86
    IPEK, 2015-09-02, 95
    """
  expected = """
    Işık: used 2 marks, from 2013-03-14 to 2014-08-30
    İpek: used 2 marks, from 2014-08-30 to 2015-09-02

    Nothing was set aside.

    """
  expect_report(marks, expected)
}

test "rows that are pasted from a spreadsheet, with its headings and a comment" with scenarios {
  rows = [
    "\u{feff}Name\tDate\tHeight",
    "# left of the fridge",
    "Al, Jr.\t2015-06-01\tborn",
    "",
    "Al, Jr.\t2020-06-01\t110",
    "#2\t2020-06-01\t95",
    "Al, Jr.\t2021-06-01\t116,5",
    "Al, Jr.\t1 Jun 2022\t122",
  ]

  expected = """
    Al, Jr.: used 2 marks, from 2020-06-01 to 2022-06-01

    Set aside 2 lines, to check before you paint:
      line 6: #2  2020-06-01  95
        a name can't start with #: leave it off, or put a space after it to make a comment
      line 7: Al, Jr.  2021-06-01  116,5
        can't read the height: write it as 104.5 cm, 41 1/8 in or 3 ft 5 in

    """
  expect_report(rows.join("\r\n") + "\r\n", expected)
}

test "birth dates that can't be used, and lines that lack a column" with scenarios {
  marks = """
    Ann, 2015-06-01, born
    Ann, 2020-06-01, 110
    Ben, 2012-01-01, born
    Ben, 2013-01-01, born
    Ben, 2018-01-01, 112
    Al, 1880-01-01, born
    Al, 2010-01-01, 170
    , 2021-06-01, 116
    Ann, 2021-06-01
    """
  expected = """
    Ann: used 1 mark, on 2020-06-01

    Set aside 7 lines, to check before you paint:
      line 3: Ben, 2012-01-01, born
        this name has more than one birth date
      line 4: Ben, 2013-01-01, born
        this name has more than one birth date
      line 5: Ben, 2018-01-01, 112
        this name has more than one birth date
      line 6: Al, 1880-01-01, born
        this name has no marks that can be used
      line 7: Al, 2010-01-01, 170
        dated more than a lifetime after their birth
      line 8: , 2021-06-01, 116
        there's no name
      line 9: Ann, 2021-06-01
        expected a name, a date and a height, with commas between them

    """
  expect_report(marks, expected)
}

test "only a slip that's between two used marks gets a suggested height" with scenarios {
  marks = """
    Ann, 2015-06-01, born
    Ann, 2020-06-01, 110
    Ann, 2021-06-01, 116
    Ann, 2022-06-01, 122
    Ann, 2026-06-01, 123
    Ann, 2020-05-02, 119
    Ann, 6th birthday, 45
    """
  expected = """
    Ann: used 3 marks, from 2020-06-01 to 2022-06-01

    Set aside 3 lines, to check before you paint:
      line 5: Ann, 2026-06-01, 123
        too little growth, as line 4 says 122.0 cm 1,461 days earlier
      line 6: Ann, 2020-05-02, 119
        they'd have shrunk, as line 2 says 110.0 cm 30 days later
      line 7: Ann, 6th birthday, 45
        too far from the usual 115.4 cm at that age: check the units and the year (the other marks suggest 116.0 cm)

    """
  expect_report(marks, expected)
}

test "a report with every section" with scenarios {
  marks = """
    Zoë, 2015-06-01, born
    Ann, 2015-06-01, born
    ZOË, 1 Jun 2015, born
    Ann, age 5, 44
    Zoë, 2020-06-01, 33
    Zoe, 2021-06-01, 36
    Ann, 5 years, 44
    Ann, 2019-06-01, 40
    Ann, 4th birthday, 40
    """
  expected = """
    Zoë: used 1 mark, on 2020-06-01
    Ann: used 2 marks, from 2019-06-01 to about 2020-11-30

    Chose a day for 1 mark:
      line 4: age 5, taken as 2020-11-30

    Set aside 3 lines, to check before you paint:
      line 6: Zoe, 2021-06-01, 36
        this name has no birth date: check it, or add a line like `Ann, 2015-06-01, born`
      line 7: Ann, 5 years, 44
        repeats line 4
      line 9: Ann, 4th birthday, 40
        repeats line 8

    Used, but far from the usual height:
      line 5: Zoë, 2020-06-01, 33
        the usual is 43.0 in at that age: check this, and the birth date on line 1

    To pencil back, from the floor up:
      33.0 in: Zoë, 2020-06-01
      40.0 in: Ann, 2019-06-01
      44.0 in: Ann, about 2020-11-30

    """
  expect_report(marks, expected, "--units inches --put-back")
}

test "in a folder with two lists, only a movie is ever replaced" with scenarios {
  ann = "Ann, 2015-06-01, born\nAnn, 2020-06-01, 110\n"
  ben = "Ben, 2017-06-01, born\nBen, 2020-06-01, 95\n"
  summary = ": used 1 mark, on 2020-06-01\n\nNothing was set aside.\n"
  with_tool(() => {
    write_file("marks", ann)
    write_file("hall", ben)
    for out in ["./marks", "hall"] {
      ran = run_command("marks -o {out}")
      expect ran.exit_code == 2 and ran.stdout == "" and ran.stderr.contains("overwrite")
    }

    expect run_command("hall -o movie.svg") == CommandResult { stdout: "Ben{summary}" }
    expect read_file("movie.svg") == run_command("hall").stdout
    expect run_command("marks --by age -o movie.svg") == CommandResult { stdout: "Ann{summary}" }
    expect read_file("movie.svg") == run_command("marks --by age").stdout
    expect read_file("marks") == ann and read_file("hall") == ben
  })
}
