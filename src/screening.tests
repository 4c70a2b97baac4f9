// Each row is (months, centimeters), and its line is its position from 1.
fn measurements(rows: [(Int, Int)]) -> List<Measurement> {
  List.filled_by(rows.size, at => {
    Measurement { line: at + 1, age: rows[at].0 * 1461 / 48, height: rows[at].1 * centimeter }
  })
}

// For each mark that's left out: its line, why, and the line that it disagrees with.
fn doubts(rows: [(Int, Int)]) -> List<(Int, Conflict, Int)> {
  marks = measurements(rows)
  kept = believable(marks)
  marks
    .filter(mark => not kept.has(mark))
    .map(mark => disagreement(mark, kept))
    .map(found => (found.mark.line, found.conflict, found.kept.line))
}

test "swapped digits are caught in the middle, at the end and at the start" {
  expect doubts([(72, 117), (78, 120), (84, 132), (90, 126), (96, 129)]) == [(3, :too_fast, 2)]
  expect doubts([(72, 117), (78, 120), (84, 132)]) == [(3, :too_fast, 2)]
  expect doubts([(72, 102), (78, 123), (84, 126)]) == [(1, :too_fast, 2)]
}

test "a wrong year is caught" {
  expect doubts([(36, 96), (48, 103), (60, 110), (108, 116)]) == [(4, :too_slow, 3)]
}

test "of two marks that shrink, the odder one goes" {
  expect doubts([(132, 140), (144, 154), (156, 152), (168, 158)]) == [(2, :shrinks, 3)]
  expect doubts([(132, 140), (144, 146), (156, 145), (168, 158)]) == [(3, :shrinks, 2)]
}

test "two marks on one day" {
  expect doubts([(48, 103), (60, 113), (60, 110), (72, 116)]) == [(2, :same_day, 3)]
  expect doubts([(60, 110), (60, 110)]) == [(2, :repeated, 1)]
}

test "real children who are far from typical keep every mark" {
  premature: List<(Int, Int)> = [(0, 36), (3, 50), (6, 59), (12, 69), (24, 83)]
  early_spurt: List<(Int, Int)> = [(96, 130), (108, 139), (120, 150), (132, 157), (216, 159)]
  late_spurt: List<(Int, Int)> = [(168, 152), (180, 158), (192, 169), (204, 177), (228, 182)]
  dwarfism: List<(Int, Int)> = [(0, 47), (12, 66), (24, 75), (60, 89), (120, 108), (216, 130)]
  rows = [premature, early_spurt, late_spurt, dwarfism][each(0..4)]
  expect doubts(rows).is_empty()
  expect measurements(rows).all(mark => is_possible(mark.age, mark.height))
}

expect not is_possible(years(5), each(43, 279, 1100) * centimeter)
expect believable([]).is_empty()

type Few = List<(u8, u8)> where it.size <= 8

test "no larger set of marks agrees, and each one left out can be explained" (few: Few) {
  rows = few.map(row => (48 + Int(row.0) % 8 * 6, 100 + Int(row.1) % 25))
  marks = measurements(rows).sorted_by(mark => mark.age)
  var most = 0
  for subset in 0..1 << marks.size {
    chosen = marks.filter(mark => (subset >> (mark.line - 1)) % 2 == 1).map(mark => Candidate(mark))
    var agrees = true
    for at in 1..chosen.size {
      if conflict(chosen[at - 1], chosen[at]) is not none { agrees = false }
    }

    if agrees { most = max(most, chosen.size) }
  }

  expect doubts(rows).size == marks.size - most
}
