// Whole runs of the command, on the marks to pencil back.
import server/scenarios
import ../main { expect_report }

test "the marks to pencil back are only listed if they're asked for" with scenarios {
  marks = """
    Maya, 2010-03-14, born
    Theo, 2012-09-02, born
    Maya, 2013-03-14, 93.5
    Maya, 2014-08-30, 104
    Theo, 2014-08-30, 89
    """
  expected = """
    Maya: used 2 marks, from 2013-03-14 to 2014-08-30
    Theo: used 1 mark, on 2014-08-30

    Nothing was set aside.

    To pencil back, from the floor up:
      89.0 cm: Theo, 2014-08-30
      93.5 cm: Maya, 2013-03-14
      104.0 cm: Maya, 2014-08-30

    """
  expect_report(marks, expected, "--put-back")
  expect_report(marks, expected.cut_text("\nTo pencil back").0)
}

test "marks are penciled back in one form, without those that are set aside" with scenarios {
  marks = """
    Ann, 2015-06-01, born
    ANN, 1 Jun 2019, 1.03 m
    ann, 3rd birthday, 3 ft 1 1/2 in
    Ann, 2019-12-01, 96
    Ann, 2020-06-01, 1095 mm
    Ann, 2020-06-01, 109.5
    Ann, 2021-06-01, smudged
    """
  expected = """
    Ann: used 3 marks, from 2018-06-01 to 2020-06-01

    Set aside 3 lines, to check before you paint:
      line 4: Ann, 2019-12-01, 96
        they'd have shrunk, as line 2 says 103.0 cm 183 days earlier (the other marks suggest 106.3 cm)
      line 6: Ann, 2020-06-01, 109.5
        repeats line 5
      line 7: Ann, 2021-06-01, smudged
        can't read the height: write it as 104.5 cm, 41 1/8 in or 3 ft 5 in

    To pencil back, from the floor up:
      95.3 cm: Ann, 2018-06-01
      103.0 cm: Ann, 2019-06-01
      109.5 cm: Ann, 2020-06-01

    """
  expect_report(marks, expected, "--put-back --by {each("age", "date")}")
}

test "marks are penciled back by their unrounded heights, and then in the list's order"
    with scenarios {
  marks = """
    Ann, 2010-01-01, born
    Ben, 2012-01-01, born
    Cy, 2014-01-01, born
    Ann, 2014-01-01, 101.62
    Cy, 2018-01-01, 40 in
    Ben, 2016-01-08, 101.6
    Ben, 2016-01-01, 3'4"
    Ann, 2013-12-20, 101.58
    """
  expected = """
    Ann: used 2 marks, from 2013-12-20 to 2014-01-01
    Ben: used 2 marks, from 2016-01-01 to 2016-01-08
    Cy: used 1 mark, on 2018-01-01

    Nothing was set aside.

    To pencil back, from the floor up:
      101.6 cm: Ann, 2013-12-20
      101.6 cm: Cy, 2018-01-01
      101.6 cm: Ben, 2016-01-08
      101.6 cm: Ben, 2016-01-01
      101.6 cm: Ann, 2014-01-01

    """
  expect_report(marks, expected, "--put-back")
}

test "marks are penciled back in the chosen units" with scenarios {
  marks = """
    Dad, 1980-02-11, born
    Zoë, 2016-04-20, born
    Dad, 2020-04-20, 5 ft 11 in
    Zoë, 2020-04-20, 40 1/2
    Zoë, 20 Apr 2018, 86.5 cm
    """
  expected = """
    Dad: used 1 mark, on 2020-04-20
    Zoë: used 2 marks, from 2018-04-20 to 2020-04-20

    Nothing was set aside.

    To pencil back, from the floor up:
      34.1 in: Zoë, 2018-04-20
      40.5 in: Zoë, 2020-04-20
      71.0 in: Dad, 2020-04-20

    """
  expect_report(marks, expected, "--units inches --put-back")
}

test "a chosen day isn't penciled back as though the parent had written it" with scenarios {
  marks = """
    Maya, 2010-03-14, born
    Maya, Aug 2014, 104
    Maya, 3rd birthday, 95
    Maya, age 2, 90
    """
  expected = """
    Maya: used 3 marks, from about 2012-09-12 to about 2014-08-16

    Chose a day for 2 marks:
      line 2: Aug 2014, taken as 2014-08-16
      line 4: age 2, taken as 2012-09-12

    Nothing was set aside.

    To pencil back, from the floor up:
      90.0 cm: Maya, about 2012-09-12
      95.0 cm: Maya, 2013-03-14
      104.0 cm: Maya, about 2014-08-16

    """
  expect_report(marks, expected, "--put-back")
}

test "a report with every section" with scenarios {
  marks = """
    Zoë, 2015-06-01, born
    Ann, 2015-06-01, born
    ZOË, 1 Jun 2015, born
    Ann, age 5, 44
    Zoë, 2020-06-01, 33
    Zoe, 2021-06-01, 36
    Ann, 5 years, 44
    Ann, 2019-06-01, 40
    Ann, 4th birthday, 40
    """
  expected = """
    Zoë: used 1 mark, on 2020-06-01
    Ann: used 2 marks, from 2019-06-01 to about 2020-11-30

    Chose a day for 1 mark:
      line 4: age 5, taken as 2020-11-30

    Set aside 3 lines, to check before you paint:
      line 6: Zoe, 2021-06-01, 36
        this name has no birth date: check it, or add a line like `Ann, 2015-06-01, born`
      line 7: Ann, 5 years, 44
        repeats line 4
      line 9: Ann, 4th birthday, 40
        repeats line 8

    Used, but far from the usual height:
      line 5: Zoë, 2020-06-01, 33
        the usual is 43.0 in at that age: check this, and the birth date on line 1

    To pencil back, from the floor up:
      33.0 in: Zoë, 2020-06-01
      40.0 in: Ann, 2019-06-01
      44.0 in: Ann, about 2020-11-30

    """
  expect_report(marks, expected, "--units inches --put-back")
}
