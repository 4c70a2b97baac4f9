// Chooses which of one child's marks to use, and the day for each.
import ./dates { Period }
import ./growth { Measurement }
import ./screening
import ./typical { Age }

// `marks` are in the order of the list, each on the middle day of its period.
pub fn choose(marks: [Measurement]) -> List<Measurement> {
  var used = screening.believable(marks.filter(mark => screening.is_within_limits(mark)))

  // Each step is allowed some error, so one more mark can make room for another that didn't fit.
  // That only happens in the gap that it went into, and trying all the others again would be slow.
  var is_settled = List.filled(marks.size, false)
  while is_settled.find(false) is some(next) {
    is_settled[next] = true
    placed = place(marks[next], used) else continue
    gap = gap_at(placed.age, used)
    for at, mark in marks {
      if may_go_in(mark, gap, used) { is_settled[at] = false }
    }

    used.insert(gap, placed)
  }

  used
}

// The used mark with the same period and height, which may be that mark itself.
pub fn twin_of(mark: Measurement, used: [Measurement]) -> read Measurement? {
  used.first_where(other => other.height == mark.height and other.period() == mark.period())
}

// Moves a mark to the middle one of the days on which it fits. They needn't be in a row.
fn place(mark: Measurement, used: [Measurement]) -> Measurement? {
  var moved = mark, ages = List<Age>()
  for age in mark.period().first..=mark.period().last {
    moved.age = age
    if fits(moved, used) { ages.push(age) }
  }

  if ages.is_empty() or twin_of(mark, used) is not none { return none }
  Measurement { ..mark, age: ages[(ages.size - 1) / 2] }
}

fn fits(mark: Measurement, used: [Measurement]) -> Bool {
  gap = gap_at(mark.age, used)
  may_go_in(mark, gap, used)
    and screening.is_within_limits(mark)
    and (gap == 0 or screening.can_follow(used[gap - 1], mark))
    and (gap == used.size or screening.can_follow(mark, used[gap]))
}

// Gap n is the one after the first n of the used marks.
fn gap_at(age: Age, used: [Measurement]) -> Size { used.partition_point(mark => mark.age < age) }

// Whether a mark's height, and some of its period, are between the marks on either side of a gap.
fn may_go_in(mark: Measurement, gap: Size, used: [Measurement]) -> Bool {
  require gap <= used.size

  Period { first, last } = mark.period()
  (gap == 0 or (used[gap - 1].height <= mark.height and used[gap - 1].age < last))
    and (gap == used.size or (mark.height <= used[gap].height and first < used[gap].age))
}
