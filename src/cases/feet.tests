// Whole runs of the command, on heights that are written in feet.
import server/scenarios
import ../main { expect_report }

test "whole feet, and decimals of other units, are used" with scenarios {
  marks = """
    Cy, 2012-09-02, born
    Cy, 2019-09-02, 4 feet
    Cy, 2019-12-25, 4' 1/2
    Cy, 2020-09-02, 4 ft 2.5 in
    Cy, 2021-09-02, 1.34 m
    Cy, 2022-09-02, 55.25
    """
  expected = """
    Cy: used 5 marks, from 2019-09-02 to 2022-09-02

    Nothing was set aside.

    """
  expect_report(marks, expected, "--units inches")
}

test "feet with a decimal point are set aside" with scenarios {
  marks = """
    Ann, 2010-03-14, born
    Ann, 2018-03-14, 4 ft 2 in
    Ann, 2019-03-14, 4.4 ft
    Ann, 2020-03-14, 4 ft 6 in
    Ann, 2021-03-14, 4.9'
    Ann, 2022-03-14, 4.5 ft 5 in
    """
  expected = """
    Ann: used 2 marks, from 2018-03-14 to 2020-03-14

    Set aside 3 lines, to check before you paint:
      line 3: Ann, 2019-03-14, 4.4 ft
        feet must be a whole number, with under 12 inches after them: write it as 5 ft 4 in
      line 5: Ann, 2021-03-14, 4.9'
        feet must be a whole number, with under 12 inches after them: write it as 5 ft 4 in
      line 6: Ann, 2022-03-14, 4.5 ft 5 in
        feet must be a whole number, with under 12 inches after them: write it as 5 ft 4 in

    """
  expect_report(marks, expected)
}

test "feet with 12 inches or more, or with centimeters, are set aside" with scenarios {
  marks = """
    Ben, 2012-09-02, born
    Ben, 2018-09-02, 3 ft 9 in
    Ben, 2019-09-02, 3' 11 7/8"
    Ben, 2019-12-25, 3 ft 12 in
    Ben, 2020-09-02, 3 ft 15 in
    Ben, 2021-09-02, 4 ft 10 cm
    Ben, 2022-09-02, 54.5 in
    """
  expected = """
    Ben: used 3 marks, from 2018-09-02 to 2022-09-02

    Set aside 3 lines, to check before you paint:
      line 4: Ben, 2019-12-25, 3 ft 12 in
        feet must be a whole number, with under 12 inches after them: write it as 5 ft 4 in
      line 5: Ben, 2020-09-02, 3 ft 15 in
        feet must be a whole number, with under 12 inches after them: write it as 5 ft 4 in
      line 6: Ben, 2021-09-02, 4 ft 10 cm
        can't read the height: write it as 104.5 cm, 41 1/8 in or 3 ft 5 in

    """
  expect_report(marks, expected)
}

test "a dot straight after ft is set aside" with scenarios {
  marks = """
    Ivy, 2010-01-01, born
    Ivy, 2018-01-01, 4 ft.2 in
    Ivy, 2019-01-01, 4 ft 4.5 in
    """
  expected = """
    Ivy: used 1 mark, on 2019-01-01

    Set aside 1 line, to check before you paint:
      line 2: Ivy, 2018-01-01, 4 ft.2 in
        can't read the height: write it as 104.5 cm, 41 1/8 in or 3 ft 5 in

    """
  expect_report(marks, expected)
}

test "a dot straight after feet or a foot mark is set aside" with scenarios {
  marks = """
    Ann, 2012-06-01, born
    Ann, 2019-06-01, 4 ft .5 in
    Ann, 2020-06-01, 4 feet.2 in
    Ann, 2020-07-01, 4'.2"
    Ann, 2020-08-01, 4’.2”
    """
  expected = """
    Ann: used 1 mark, on 2019-06-01

    Set aside 3 lines, to check before you paint:
      line 3: Ann, 2020-06-01, 4 feet.2 in
        can't read the height: write it as 104.5 cm, 41 1/8 in or 3 ft 5 in
      line 4: Ann, 2020-07-01, 4'.2"
        can't read the height: write it as 104.5 cm, 41 1/8 in or 3 ft 5 in
      line 5: Ann, 2020-08-01, 4’.2”
        can't read the height: write it as 104.5 cm, 41 1/8 in or 3 ft 5 in

    To pencil back, from the floor up:
      123.2 cm: Ann, 2019-06-01

    """
  expect_report(marks, expected, "--put-back")
}
