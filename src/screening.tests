// Each row is (months, centimeters), and its line is its position from 1.
fn measurements(rows: [(Int, Int)]) -> List<Measurement> {
  List.filled_by(rows.size, at => {
    Measurement { line: at + 1, age: rows[at].0 * 1461 / 48, height: rows[at].1 * centimeter }
  })
}

// For each mark that's left out: its line, why, and the line that it disagrees with.
fn doubts(rows: [(Int, Int)]) -> List<(Int, Conflict, Int)> {
  marks = measurements(rows)
  kept = believable(marks)
  marks
    .filter(mark => not kept.has(mark))
    .map(mark => disagreement(mark, kept))
    .map(found => (found.mark.line, found.conflict, found.kept.line))
}

test "swapped digits are caught in the middle, at the end and at the start" {
  expect doubts([(72, 117), (78, 120), (84, 132), (90, 126), (96, 129)]) == [(3, :too_fast, 2)]
  expect doubts([(72, 117), (78, 120), (84, 132)]) == [(3, :too_fast, 2)]
  expect doubts([(72, 102), (78, 123), (84, 126)]) == [(1, :too_fast, 2)]
}

test "a wrong year is caught" {
  expect doubts([(36, 96), (48, 103), (60, 110), (108, 116)]) == [(4, :too_slow, 3)]
}

test "of two marks that shrink, the odder one goes" {
  expect doubts([(132, 140), (144, 154), (156, 152), (168, 158)]) == [(2, :shrinks, 3)]
  expect doubts([(132, 140), (144, 146), (156, 145), (168, 158)]) == [(3, :shrinks, 2)]
}

test "two marks on one day" {
  expect doubts([(48, 103), (60, 113), (60, 110), (72, 116)]) == [(2, :same_day, 3)]
  expect doubts([(60, 110), (60, 110)]) == [(2, :same_day, 1)]
}

test "real children who are far from typical keep every mark" {
  premature: List<(Int, Int)> = [(0, 36), (3, 50), (6, 59), (12, 69), (24, 83)]
  early_spurt: List<(Int, Int)> = [(96, 130), (108, 139), (120, 150), (132, 157), (216, 159)]
  late_spurt: List<(Int, Int)> = [(168, 152), (180, 158), (192, 169), (204, 177), (228, 182)]
  dwarfism: List<(Int, Int)> = [(0, 47), (12, 66), (24, 75), (60, 89), (120, 108), (216, 130)]
  rows = [premature, early_spurt, late_spurt, dwarfism][each(0..4)]
  expect doubts(rows).is_empty()
  expect measurements(rows).all(mark => is_possible(mark.age, mark.height))
}

expect not is_possible(years(5), each(43, 279, 1100) * centimeter)
expect believable([]).is_empty()

test "55% and 145% of a typical height are possible, and no more" {
  // Each is (years, the least and the most in micrometers).
  (age, least, most) =
    each((0, 272_250, 717_750), (5, 600_600, 1_583_400), (40, 935_000, 2_465_000))
  expect is_possible(years(age), least) and not is_possible(years(age), least - 1)
  expect is_possible(years(age), most) and not is_possible(years(age), most + 1)
}

// Why a gain in micrometers between two birthdays isn't believed, if it isn't.
fn doubt_about(from: Int, to: Int, gain: Int) -> Conflict? {
  earlier = Measurement { line: 1, age: years(from), height: typical.height(years(from)) }
  later = Measurement { line: 2, age: years(to), height: earlier.height + gain }
  kept = believable([earlier, later])
  if kept.size == 2 { none } else { disagreement(later, [earlier]).conflict }
}

// The limits in these two tests were worked out by hand from NOTES.md and the chart.
test "the most that a child can grow" {
  (from, to, most) = each(
    (0, 1, 401_000),    // 1.5 × 25.4 cm + 2 cm
    (7, 8, 105_500),    // 1.5 × 5.7 cm + 2 cm, just before a spurt can start
    (7, 9, 249_500),    // 1.5 × 11.3 cm + 2 cm + 6 cm for one year of spurt
    (12, 14, 309_500),  // 1.5 × 11.3 cm + 2 cm + 12 cm for two
    (12, 16, 402_500),  // 1.5 × 17.5 cm + 2 cm + 12 cm, and no more for four
    (18, 20, 86_000),   // 1.5 × 0.4 cm + 2 cm + 6 cm, as the spurt ends at 19
    (20, 60, 20_000),   // just the 2 cm
  )
  expect doubt_about(from, to, most) is none and doubt_about(from, to, most + 1) == :too_fast
}

test "the least that a child can grow" {
  (from, to, least) = each(
    (0, 1, 107_000),  // half of 25.4 cm, less 2 cm
    (4, 5, 13_500),   // half of 6.7 cm, less 2 cm
    (10, 11, 9_000),  // half of 5.8 cm, less 2 cm
    (10, 16, 9_000),  // the same, since growth may stop at 11
  )
  expect doubt_about(from, to, least) is none and doubt_about(from, to, least - 1) == :too_slow
}

test "from 11 on, a child may stay the same height, but may not shrink" {
  from = each(11, 14, 30)
  expect doubt_about(from, 40, 0) is none and doubt_about(from, 40, -1) == :shrinks
}

// The rule in NOTES.md, in centimeters, without any of screening.stet.
fn could_grow(earlier: Measurement, later: Measurement) -> Bool {
  gain = F64(later.height - earlier.height) / 1e4
  usual_before = F64(typical.height(earlier.age)) / 1e4
  usual_after = F64(typical.height(later.age)) / 1e4
  spurt_years = F64(min(later.age, years(19)) - max(earlier.age, years(8))) / 365.0
  most = 1.5 * (usual_after - usual_before) + 2.0 + (6.0 * spurt_years).clamp(0.0, 12.0)
  least = max(0.5 * (min(usual_after, 144.0) - usual_before) - 2.0, 0.0)
  earlier.age < later.age and least - 1e-9 <= gain <= most + 1e-9
}

fn is_believable(marks: [Measurement]) -> Bool {
  for at in 1..marks.size {
    if not could_grow(marks[at - 1], marks[at]) { return false }
  }

  true
}

type Few = List<(u8, u8)> where it.size <= 8

test "no larger set of marks agrees, and each one left out can be explained" (few: Few) {
  first_month = 12 * each(0, 4, 7, 10, 17)
  rows = few.map(row => (first_month + Int(row.0) % 8 * 6, 100 + Int(row.1) % 25))
  marks = measurements(rows).sorted_by(mark => mark.age)
  var most = 0
  for subset in 0..1 << marks.size {
    chosen = marks.filter(mark => (subset >> (mark.line - 1)) % 2 == 1)
    if is_believable(chosen) { most = max(most, chosen.size) }
  }

  expect is_believable(believable(marks))
  expect doubts(rows).size == marks.size - most
}

// Each is a mark's half year, and how far it is from a typical height, in steps of 2 mm.
type Offset = Int where -60 <= it <= 60
type HalfYear = Int where 0 <= it <= 3
type Strays = List<(HalfYear, Offset)> where it.size <= 7

fn marks_from(first_year: Int, strays: [(HalfYear, Offset)]) -> List<Measurement> {
  List.filled_by(strays.size, at => {
    age = years(first_year) + 183 * strays[at].0
    Measurement { line: at + 1, age, height: typical.height(age) + 2_000 * strays[at].1 }
  })
}

test "marks that are exactly typical are kept, whatever rivals they have" (strays: Strays) {
  first_year = each(0, 5, 12, 30)
  exact: List<(HalfYear, Offset)> = strays.map(stray => (stray.0, 0))
  for rows in [strays + exact, exact + strays] {
    for mark in believable(marks_from(first_year, rows)) {
      expect mark.height == typical.height(mark.age)
    }
  }
}

// How far some marks are from typical, as NOTES.md gives it, without any of screening.stet.
fn distance_from_typical(marks: [Measurement]) -> F64 {
  var total = 0.0
  for at, mark in marks {
    (height, usual) = (F64(mark.height) / 1e4, F64(typical.height(mark.age)) / 1e4)
    if at == 0 {
      total += ((height / usual - 1.0) / 0.04).powi(2)
    } else {
      gain = height - F64(marks[at - 1].height) / 1e4
      usual_gain = usual - F64(typical.height(marks[at - 1].age)) / 1e4
      total += ((gain - usual_gain) / (1.0 + 0.2 * usual_gain)).powi(2)
    }
  }

  total
}

fn exact_dates(marks: [Measurement]) -> Int { marks.count(mark => mark.loose is none) }

fn expect_closest_to_typical(marks: [Measurement]) {
  kept = believable(marks)
  by_age = marks.sorted_by(mark => mark.age)
  for subset in 0..1 << marks.size {
    other = by_age.filter(mark => (subset >> (mark.line - 1)) % 2 == 1)
    if other.size == kept.size and is_believable(other) {
      expect exact_dates(kept) >= exact_dates(other)
      if exact_dates(kept) == exact_dates(other) {
        expect distance_from_typical(kept) <= distance_from_typical(other) + 1e-9
      }
    }
  }
}

test "no set of marks that's as large is closer to typical" (strays: Strays) {
  expect_closest_to_typical(marks_from(each(0, 5, 12, 30), strays))
}

test "exact dates settle a tie first, but never outweigh a larger set" (strays: Strays, picks: u8) {
  exact = marks_from(each(0, 5, 12, 30), strays)
  marks = exact.map(mark => if (picks >> mark.line) % 2 == 0 {
    mark
  } else {
    Measurement { ..mark, loose: growth.LooseDate { words: "about then", period: mark.period() } }
  })

  expect believable(marks).size == believable(exact).size
  expect_closest_to_typical(marks)
}

// Drawn marks are seldom close calls, which are what show a wrong weight.
test "close calls between a typical first height and typical growth" {
  first_year = each(0, 5, 12, 30)
  for first in -12..=12 {
    for rival in -12..=12 {
      expect_closest_to_typical(marks_from(first_year, [(0, first), (0, rival), (1, 10)]))
      expect_closest_to_typical(marks_from(first_year, [(0, first), (1, rival), (1, 10), (2, 0)]))
    }
  }
}
