// Whole runs of the command, on marks that are used, but are far from the usual height.
import server/scenarios
import ../main { expect_report }

test "a slip in the birth year makes the report doubt the born line" with scenarios {
  marks = """
    Maya, 2001-03-14, born
    Maya, 2011-03-14, 74
    Maya, 2012-04-02, 86
    Maya, 2013-03-14, 93.5
    Maya, 2014-08-30, 104
    """
  expected = """
    Maya: used 3 marks, from 2012-04-02 to 2014-08-30

    Set aside 1 line, to check before you paint:
      line 2: Maya, 2011-03-14, 74
        too far from the usual 138.2 cm at that age: check the units and the year

    Used, but far from the usual height:
      line 3: Maya, 2012-04-02, 86
        the usual is 144.3 cm at that age: check this, and the birth date on line 1
      line 4: Maya, 2013-03-14, 93.5
        the usual is 150.2 cm at that age: check this, and the birth date on line 1
      line 5: Maya, 2014-08-30, 104
        the usual is 158.8 cm at that age: check this, and the birth date on line 1

    """
  expect_report(marks, expected)
}

test "a loose mark is compared with the usual height on its chosen day" with scenarios {
  marks = """
    Maya, 2010, 104
    Maya, 2010-03-14, born
    """
  expected = """
    Maya: used 1 mark, on about 2010-12-29

    Chose a day for 1 mark:
      line 1: 2010, taken as 2010-12-29

    Nothing was set aside.

    Used, but far from the usual height:
      line 1: Maya, 2010, 104
        the usual is 71.9 cm at that age: check this, and the birth date on line 2

    To pencil back, from the floor up:
      104.0 cm: Maya, about 2010-12-29

    """
  expect_report(marks, expected, "--put-back")
}

test "80% and 120% of the usual height aren't far from it, but any further is" with scenarios {
  marks = """
    Ann, 2010-01-01, born
    Ben, 2011-01-01, born
    Cy, 2012-01-01, born
    Di, 2013-01-01, born
    Di, 2013-01-01, 59.5
    Cy, 2012-01-01, 59.4
    Ben, 2011-01-01, 39.6
    Ann, 2010-01-01, 39.5
    """
  expected = """
    Ann: used 1 mark, on 2010-01-01
    Ben: used 1 mark, on 2011-01-01
    Cy: used 1 mark, on 2012-01-01
    Di: used 1 mark, on 2013-01-01

    Nothing was set aside.

    Used, but far from the usual height:
      line 5: Di, 2013-01-01, 59.5
        the usual is 49.5 cm at that age: check this, and the birth date on line 4
      line 8: Ann, 2010-01-01, 39.5
        the usual is 49.5 cm at that age: check this, and the birth date on line 1

    """
  expect_report(marks, expected)
}
