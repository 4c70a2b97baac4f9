// Whole runs of the command, on heights that are set aside, or that only look doubtful.
import server/scenarios
import ../main { expect_report }
import ../samples

test "a height that can't be right is compared with the usual one" with scenarios {
  expected = """
    Flo: used 1 mark, on 2021-01-01

    Set aside 1 line, to check before you paint:
      line 2: Flo, 2020-09-30, 28
        too far from the usual 71.1 cm at that age: check the units and the year

    """
  expect_report("Flo, 2020-01-01, born\nFlo, 2020-09-30, 28\nFlo, 2021-01-01, 75\n", expected)
}

test "of two heights on one day, the one that's closer to typical is used" with scenarios {
  expected = """
    Ed: used 1 mark, on 2020-06-01

    Set aside 1 line, to check before you paint:
      line 2: Ed, 2020-06-01, 120
        line 3 says 110.0 cm on the same day

    """
  expect_report("Ed, 2015-06-01, born\nEd, 2020-06-01, 120\nEd, 2020-06-01, 110\n", expected)
}

test "a mark from the day before is said to be earlier" with scenarios {
  expected = """
    Gus: used 1 mark, on 2020-06-01

    Set aside 1 line, to check before you paint:
      line 3: Gus, 2020-06-02, 119
        too much growth, as line 2 says 109.0 cm 1 day earlier

    """
  expect_report("Gus, 2015-06-01, born\nGus, 2020-06-01, 109\nGus, 2020-06-02, 119\n", expected)
}

test "only a slip that's between two used marks gets a suggested height" with scenarios {
  marks = """
    Ann, 2015-06-01, born
    Ann, 2020-06-01, 110
    Ann, 2021-06-01, 116
    Ann, 2022-06-01, 122
    Ann, 2026-06-01, 123
    Ann, 2020-05-02, 119
    Ann, 6th birthday, 45
    """
  expected = """
    Ann: used 3 marks, from 2020-06-01 to 2022-06-01

    Set aside 3 lines, to check before you paint:
      line 5: Ann, 2026-06-01, 123
        too little growth, as line 4 says 122.0 cm 1,461 days earlier
      line 6: Ann, 2020-05-02, 119
        they'd have shrunk, as line 2 says 110.0 cm 30 days later
      line 7: Ann, 6th birthday, 45
        too far from the usual 115.4 cm at that age: check the units and the year (the other marks suggest 116.0 cm)

    """
  expect_report(marks, expected)
}

test "all of a child's quarterly marks are used" with scenarios {
  expected = "Maya: used 45 marks, from 2012-03-14 to 2023-03-14\n\nNothing was set aside.\n"
  expect_report(samples.quarterly(), expected)
}

test "marks of equal height are all used" with scenarios {
  marks = """
    Maya, 2005-03-14, born
    Maya, 2020-03-14, 162
    Maya, 2021-03-14, 164
    Maya, 2022-03-14, 164
    """
  expected = """
    Maya: used 3 marks, from 2020-03-14 to 2022-03-14

    Nothing was set aside.

    """
  expect_report(marks, expected)
}
