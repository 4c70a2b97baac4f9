import ./typical { years }

// Each mark is (years, centimeters).
fn child_with(marks: [(Int, Int)]) -> Child {
  require marks.size > 0
  require every at in 1..marks.size {
    marks[at - 1].0 < marks[at].0 and marks[at - 1].1 <= marks[at].1
  }

  Child("Ann", born: 0, birth_line: 1, marks: marks.map(mark => Measurement {
    line: 0,
    age: years(mark.0),
    height: mark.1 * 10_000,
  }))
}

fn centimeters_at(child: Child, age: Int) -> Int {
  (child.stature_at(age).height() else panic("they're born")) / 10_000
}

test "heights are measured from the first mark to the last, and guessed outside them" {
  child = child_with([(2, 85), (3, 96), (6, 117)])
  expect child.stature_at(-1) == :unborn
  expect child.stature_at(each(0, years(2) - 1, years(6) + 1, years(99))) is :guessed(_)
  expect child.stature_at(years(2)) == :measured(850_000)
  expect child.stature_at(years(4)) is :measured(_)
  expect child.stature_at(years(6)) == :measured(1_170_000)
}

test "a long gap is filled as children really grow, and not by a straight line" {
  expect 85 <= centimeters_at(child_with([(0, 50), (10, 139)]), years(2)) <= 89
}

test "one mark is enough for believable guesses" {
  child = child_with([each((0, 52), (5, 113), (40, 176))])
  expect 50 <= centimeters_at(child, 0) <= 53
  expect 139 <= centimeters_at(child, years(10)) <= 145
  expect 171 <= centimeters_at(child, years(60)) <= 176
}

test "guesses follow the chart: in proportion before the first mark, and in step after the last" {
  (first, last) = each(((1, 70), (3, 101)), ((5, 120), (12, 151)), ((16, 150), (17, 152)))
  child = child_with([first, last])
  for age in typical.milestones {
    usual = F64(typical.height(age))
    guess = F64(child.stature_at(age).height() else panic("they're born"))
    if age < years(first.0) {
      share = F64(first.1) * 1e4 / F64(typical.height(years(first.0)))
      expect (guess - share * usual).abs() <= 1.0
    } else if age > years(last.0) {
      expect guess - F64(last.1) * 1e4 == usual - F64(typical.height(years(last.0)))
    }
  }
}

test "any marks in order can be fitted" (first_age: u16, steps: List<(u8, u16)>) {
  var mark = Measurement { line: 0, age: first_age, height: 500_000 }
  var marks: List<Measurement> = [mark]
  for (days, gain) in steps {
    mark = Measurement { line: 0, age: mark.age + 1 + days, height: mark.height + gain }
    marks.push(mark)
  }

  child = Child("Ann", born: 0, birth_line: 1, marks: marks)
  for each_mark in marks {
    expect child.stature_at(each_mark.age) == :measured(each_mark.height)
  }
}
