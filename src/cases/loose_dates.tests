// Whole runs of the command, on marks that give just a month, a year or an age.
import server/scenarios
import ../main { expect_report }

test "each kind of loose date is taken as its middle day" with scenarios {
  marks = """
    Maya, 2010-03-14, born
    Maya, 18 months, 81
    Maya, age 2, 90
    Maya, 3rd birthday, 95
    Maya, Aug 2014, 104
    Maya, age 5½, 112
    Maya, 2016, 116
    Maya, 2018-03, 125.5
    Maya, 9 years 3 months, 132.5
    Maya, 11 Apr 2020, 137.5
    """
  expected = """
    Maya: used 9 marks, from about 2011-09-28 to 2020-04-11

    Chose a day for 7 marks:
      line 2: 18 months, taken as 2011-09-28
      line 3: age 2, taken as 2012-09-12
      line 5: Aug 2014, taken as 2014-08-16
      line 6: age 5½, taken as 2015-12-13
      line 7: 2016, taken as 2016-07-01
      line 8: 2018-03, taken as 2018-03-16
      line 9: 9 years 3 months, taken as 2019-06-28

    Nothing was set aside.

    """
  expect_report(marks, expected)
}

test "birthdays and months that lack the day of birth" with scenarios {
  marks = """
    Ed, 2016-02-29, born
    Ed, 1st birthday, 75
    Ed, 4th birthday, 102
    Flo, 2019-08-31, born
    Flo, 6 months, 67
    """
  expected = """
    Ed: used 2 marks, from 2017-03-01 to 2020-02-29
    Flo: used 1 mark, on about 2020-03-15

    Chose a day for 1 mark:
      line 5: 6 months, taken as 2020-03-15

    Nothing was set aside.

    """
  expect_report(marks, expected)
}

test "a second height for one age is moved, and a repeat is listed" with scenarios {
  marks = """
    Ann, 2015-06-01, born
    Ann, Age 5, 112.5
    Ann, 5 years, 111
    Ann, age 5, 111
    """
  expected = """
    Ann: used 2 marks, from about 2020-08-30 to about 2020-11-30

    Chose a day for 2 marks:
      line 2: Age 5, taken as 2020-11-30
      line 3: 5 years, taken as 2020-08-30

    Set aside 1 line, to check before you paint:
      line 4: Ann, age 5, 111
        repeats line 3

    """
  expect_report(marks, expected)
}

test "an exact date keeps its day, and a loose one gives way" with scenarios {
  marks = """
    Ben, 2015-06-01, born
    Ben, 2020, 109
    Ben, 2020-07-01, 110.5
    """
  expected = """
    Ben: used 2 marks, from about 2020-03-31 to 2020-07-01

    Chose a day for 1 mark:
      line 2: 2020, taken as 2020-03-31

    Nothing was set aside.

    """
  expect_report(marks, expected)
}

test "loose marks move to make room for an exact one" with scenarios {
  marks = """
    Maya, 2010-03-14, born
    Maya, 2015-04-20, 108.5
    Maya, age 5, 107.5
    Maya, 2015, 107
    """
  expected = """
    Maya: used 3 marks, from about 2015-02-14 to 2015-04-20

    Chose a day for 2 marks:
      line 3: age 5, taken as 2015-04-01
      line 4: 2015, taken as 2015-02-14

    Nothing was set aside.

    To pencil back, from the floor up:
      107.0 cm: Maya, about 2015-02-14
      107.5 cm: Maya, about 2015-04-01
      108.5 cm: Maya, 2015-04-20

    """
  expect_report(marks, expected, "--put-back")
}

test "an exact mark stays out if making room would cost a loose one" with scenarios {
  marks = """
    Maya, 2010-03-14, born
    Maya, 2015-04-20, 108.5
    Maya, age 5, 107.5
    Maya, Jul 2015, 107
    """
  expected = """
    Maya: used 2 marks, from about 2015-07-16 to about 2015-09-12

    Chose a day for 2 marks:
      line 3: age 5, taken as 2015-09-12
      line 4: Jul 2015, taken as 2015-07-16

    Set aside 1 line, to check before you paint:
      line 2: Maya, 2015-04-20, 108.5
        doesn't fit line 4, which says 107.0 cm for Jul 2015

    """
  expect_report(marks, expected)
}

test "each reason for leaving out a loose mark" with scenarios {
  marks = """
    Cy, 2015-06-21, born
    Cy, 2014, 50
    Cy, June 2015, 51
    Cy, age 1, 80
    Cy, age 2, 35
    Cy, 2018-06-21, 95
    Cy, age 3, 93
    Cy, 2019-06-21, 102
    Cy, age 90, 170
    """
  expected = """
    Cy: used 4 marks, from about 2015-06-25 to 2019-06-21

    Chose a day for 2 marks:
      line 3: June 2015, taken as 2015-06-25
      line 4: age 1, taken as 2016-12-20

    Set aside 4 lines, to check before you paint:
      line 2: Cy, 2014, 50
        dated before their birth on 2015-06-21
      line 5: Cy, age 2, 35
        too far from the usual 91.2 cm at that age: check the units and the year
      line 7: Cy, age 3, 93
        no day in that period fits the other marks
      line 9: Cy, age 90, 170
        dated in the future

    """
  expect_report(marks, expected)
}

test "no days are counted to a loose mark" with scenarios {
  marks = """
    Di, 2012-09-02, born
    Di, Sep 2016, 102
    Di, Sep 2017, 109
    Di, 2018-09-02, 105
    """
  expected = """
    Di: used 2 marks, from about 2016-09-15 to about 2017-09-15

    Chose a day for 2 marks:
      line 2: Sep 2016, taken as 2016-09-15
      line 3: Sep 2017, taken as 2017-09-15

    Set aside 1 line, to check before you paint:
      line 4: Di, 2018-09-02, 105
        doesn't fit line 3, which says 109.0 cm for Sep 2017

    """
  expect_report(marks, expected)
}
