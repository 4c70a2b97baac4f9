// Whole runs of the command, on the list's columns, names and dates.
import server/scenarios
import ../main { expect_report }

test "rows that are pasted from a spreadsheet, with its headings and a comment" with scenarios {
  rows = [
    "\u{feff}Name\tDate\tHeight",
    "# left of the fridge",
    "Al, Jr.\t2015-06-01\tborn",
    "",
    "Al, Jr.\t2020-06-01\t110",
    "#2\t2020-06-01\t95",
    "Al, Jr.\t2021-06-01\t116,5",
    "Al, Jr.\t1 Jun 2022\t122",
  ]

  expected = """
    Al, Jr.: used 2 marks, from 2020-06-01 to 2022-06-01

    Set aside 2 lines, to check before you paint:
      line 6: #2  2020-06-01  95
        a name can't start with #: leave it off, or put a space after it to make a comment
      line 7: Al, Jr.  2021-06-01  116,5
        can't read the height: write it as 104.5 cm, 41 1/8 in or 3 ft 5 in

    """
  expect_report(rows.join("\r\n") + "\r\n", expected)
}

test "birth dates that can't be used, and lines that lack a column" with scenarios {
  marks = """
    Ann, 2015-06-01, born
    Ann, 2020-06-01, 110
    Ben, 2012-01-01, born
    Ben, 2013-01-01, born
    Ben, 2018-01-01, 112
    Al, 1880-01-01, born
    Al, 2010-01-01, 170
    , 2021-06-01, 116
    Ann, 2021-06-01
    """
  expected = """
    Ann: used 1 mark, on 2020-06-01

    Set aside 7 lines, to check before you paint:
      line 3: Ben, 2012-01-01, born
        this name has more than one birth date
      line 4: Ben, 2013-01-01, born
        this name has more than one birth date
      line 5: Ben, 2018-01-01, 112
        this name has more than one birth date
      line 6: Al, 1880-01-01, born
        this name has no marks that can be used
      line 7: Al, 2010-01-01, 170
        dated more than a lifetime after their birth
      line 8: , 2021-06-01, 116
        there's no name
      line 9: Ann, 2021-06-01
        expected a name, a date and a height, with commas between them

    """
  expect_report(marks, expected)
}

test "a mark's unreadable date and a birth's have their own reasons" with scenarios {
  marks = """
    Gus, 2015-06-01, born
    Gus, 5, 109
    Gus, Mar 21, 114
    Gus, 6/2022, 121
    Gus, 2023-06-01, 127
    Hal, Mar 2018, born
    """
  expected = """
    Gus: used 1 mark, on 2023-06-01

    Set aside 4 lines, to check before you paint:
      line 2: Gus, 5, 109
        can't read the date: write it as 2019-03-05, 5 Mar 2019, Mar 2019 or age 5
      line 3: Gus, Mar 21, 114
        can't read the date: write it as 2019-03-05, 5 Mar 2019, Mar 2019 or age 5
      line 4: Gus, 6/2022, 121
        can't read the date: write it as 2019-03-05, 5 Mar 2019, Mar 2019 or age 5
      line 6: Hal, Mar 2018, born
        can't read the date: write a real one, as 2019-03-05 or 5 Mar 2019

    """
  expect_report(marks, expected)
}

test "a Turkish name matches its capitals" with scenarios {
  marks = """
    Işık, 2010-03-14, born
    Işık, 2013-03-14, 93.5
    IŞIK, 2014-08-30, 104
    İpek, 2012-09-02, born
    ipek, 2014-08-30, 86
    IPEK, 2015-09-02, 95
    """
  expected = """
    Işık: used 2 marks, from 2013-03-14 to 2014-08-30
    İpek: used 2 marks, from 2014-08-30 to 2015-09-02

    Nothing was set aside.

    """
  expect_report(marks, expected)
}
