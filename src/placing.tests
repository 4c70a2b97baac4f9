import ./growth { LooseDate }
import ./typical { years }

// Each row is the first and last days of a period, counted from `start`, and millimeters. A mark's
// line is its position from 1.
fn marks_from(start: Int, rows: [(Int, Int, Int)]) -> List<Measurement> {
  List.filled_by(rows.size, at => {
    (first, last, millimeters) = rows[at]
    period = Period { first: start + first, last: start + last }
    loose: LooseDate? = if first < last { LooseDate { words: "then", period } } else { none }
    Measurement { line: at + 1, age: period.middle(), height: 1_000 * millimeters, loose }
  })
}

// The line and the day of each mark that's used.
fn chosen(start: Int, rows: [(Int, Int, Int)]) -> List<(Int, Int)> {
  choose(marks_from(start, rows)).map(mark => (mark.line, mark.age - start))
}

const five = years(5)

test "a mark stays on its middle day if it fits there, and otherwise moves" {
  expect chosen(five, [(0, 29, 1090)]) == [(1, 14)]
  expect chosen(five, [(0, 29, 1090), (10, 10, 1095)]) == [(1, 4), (2, 10)]
  expect chosen(five, [(0, 29, 1090), (0, 0, 1095)]) == [(2, 0)]
}

test "the days that fit needn't be in a row" {
  expect chosen(five, [(0, 4, 1090), (2, 2, 1090)]) == [(1, 1), (2, 2)]
}

test "the first mark in the list gets the only day that's left" {
  expect chosen(five, [(0, 2, 1080), (0, 2, 1085), (1, 1, 1090)]) == [(1, 0), (3, 1)]
  expect chosen(five, [(0, 2, 1085), (0, 2, 1080), (1, 1, 1090)]) == [(1, 0), (3, 1)]
}

test "a repeat is skipped, but the same height in another period isn't" {
  expect chosen(five, [(0, 30, 1090), (0, 30, 1090)]) == [(1, 15)]
  expect chosen(five, [(0, 30, 1090), (1, 29, 1090)]).size == 2
}

test "a mark that's been moved can make room for an earlier line, even an exact one" {
  rows: List<(Int, Int, Int)> = [(20, 20, 1130), (-1, -1, 1075), (0, 0, 1090), (-19, 19, 1110)]
  expect chosen(five, rows[..3]) == [(2, -1), (3, 0)]
  expect chosen(five, rows) == [(2, -1), (3, 0), (4, 10), (1, 20)]
}

test "a mark that breaks a limit by itself on its middle day may keep to it on another" {
  // 28 cm is 55% of a typical height at 8 days.
  expect chosen(0, [(0, 364, 280)]) == [(1, 4)]
  expect chosen(years(125), [(-4, 360, 1700)]) == [(1, -2)]
  expect chosen(years(125), [(1, 365, 1700)]).is_empty()
}

test "marks that are taken out for an exact one come back in the order of the list" {
  expect chosen(five, [(4, 4, 1090), (0, 20, 1080), (0, 22, 1080)]) == [(2, 1), (3, 2), (1, 4)]
  expect chosen(five, [(4, 4, 1090), (0, 22, 1080), (0, 20, 1080)]) == [(2, 1), (3, 2), (1, 4)]
}

// Steps 2 and 3 in NOTES.md, word for word, without any of placing.stet.
fn slow_choice(marks: [Measurement]) -> List<Measurement> {
  var used = before_making_room(marks)
  while marks.filter_map(mark => slow_room_for(mark, used)).first() is some(more) {
    used = with_all_that_fit(more, marks)
  }

  used
}

fn before_making_room(marks: [Measurement]) -> List<Measurement> {
  with_all_that_fit(screening.believable(marks.filter(mark => is_fine([mark]))), marks)
}

fn with_all_that_fit(take start: List<Measurement>, marks: [Measurement]) -> List<Measurement> {
  var used = start
  while marks.filter_map(mark => with_one_more(used, mark)).first() is some(more) { used = more }
  used
}

fn slow_room_for(exact: Measurement, used: [Measurement]) -> List<Measurement>? {
  if exact.loose is not none or not is_fine([exact]) or is_repeat(exact, used) { return none }
  var earlier = used.filter(mark => mark.age <= exact.age)
  var later = used.filter(mark => mark.age > exact.age)
  while earlier.last() is some(mark) and not is_fine([mark, exact]) { _ = earlier.pop() }
  while later.first() is some(mark) and not is_fine([exact, mark]) { _ = later.remove(0) }
  taken_out = used.filter(mark => not (earlier + later).has(mark)).sorted_by(mark => mark.line)
  if taken_out.any(mark => mark.loose is none) { return none }
  more = with_all_that_fit(earlier + [exact] + later, taken_out)
  if taken_out.all(mark => more.any(other => other.line == mark.line)) { more } else { none }
}

fn is_repeat(mark: Measurement, used: [Measurement]) -> Bool {
  used.any(other => other.period() == mark.period() and other.height == mark.height)
}

fn with_one_more(used: [Measurement], mark: Measurement) -> List<Measurement>? {
  if is_repeat(mark, used) { return none }
  var ways = List<List<Measurement>>()
  for age in mark.period().first..=mark.period().last {
    way = (used + [Measurement { ..mark, age }]).sorted_by(each => each.age)
    if is_fine(way) { ways.push(way) }
  }

  ways.get(ways.size.ceil_div(2) - 1)
}

fn is_fine(marks: [Measurement]) -> Bool {
  for at, mark in marks {
    if mark.age > 45_656 or not screening.is_possible(mark.age, mark.height) { return false }
    if at > 0 and not screening.can_follow(marks[at - 1], mark) { return false }
  }

  true
}

// The periods are short and the heights are few, so that marks often compete for a day.
type Small = Int where 0 <= it <= 7
type Rivals = List<(Small, Small, Small)> where it.size <= 12

test "the days are those that the rule gives" (rivals: Rivals) {
  (start, lowest) = each((0, 275), (0, 500), (five, 1050), (years(125) - 9, 1700))
  (stride, rise) = (each(1, 2, 9), each(4, 12))
  marks = marks_from(start, rivals.map(((first, length, level)) => {
    (stride * first, stride * (first + max(length - 1, 0)), lowest + rise * level)
  }))

  expect choose(marks) == slow_choice(marks)
}

// Marks with no slips: each has its true day, and a period that reaches some way to either side.
type Day = Int where 0 <= it <= 23
type Truths = List<(Day, Small, Small)> where it.size <= 12

// Up to a third are exact. The others' periods are lopsided, so their middle days are often wrong.
fn true_marks(truths: [(Day, Small, Small)], stride: Int) -> List<Measurement> {
  marks_from(five, truths.map(((day, shape, reach)) => {
    (before, after) = match shape {
      0..=2 => (0, 0)
      3..=5 => (0, 2 + 4 * reach)
      else => (2 + 4 * reach, 0)
    }

    (stride * day - before, stride * day + after, 1050 + day)
  }))
}

test "room is made for exact marks as the rule says, and at no other mark's cost" (truths: Truths) {
  marks = true_marks(truths, each(1, 2))
  used = choose(marks)
  expect used == slow_choice(marks)
  expect is_fine(used) and used.all(mark => marks[mark.line - 1].period().has(mark.age))
  expect before_making_room(marks).all(mark => used.any(other => other.line == mark.line))
}
