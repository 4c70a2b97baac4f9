// Chooses which of one child's marks to use, and the day for each.
import ./dates { Period }
import ./growth { Measurement }
import ./screening { agree, could_be_right }
import ./typical { Age }

part placing_terms, proofs/placing

// `marks` are in the order of the list, each on the middle day of its period.
pub fn choose(marks: [Measurement]) -> List<Measurement> {
  proved require every mark in marks { is_move_of(mark, mark) and is_on_middle_day(mark) }
  claim is_choice_from(marks, result) and is_full_choice_from(marks, result)

  possible = marks.filter(mark => screening.is_within_limits(mark))
  screened = screening.believable(possible)
  var used = with_second_chances(marks, screened)
  spec before_making_room = used
  while with_one_more_exact(marks, used) is some(more) {
    // The proof doesn't need this, but it's the rule that making room never costs a used mark.
    invariant uses_all(before_making_room, used)

    used = with_second_chances(marks, more)
  }

  used
}

// Adds the first of `marks` that fits on some day of its period, until none does.
fn with_second_chances(marks: [Measurement], start: [Measurement]) -> List<Measurement> {
  proved require keeps_to_limits(start)
  claim keeps_to_limits(result) and adds_only(marks, start, result)
  claim every mark in marks { has_no_place(mark, result) }
  claim if result.size >= start.size + marks.size { uses_all(marks, result) }

  var used = copy start
  spec var is_added = List.filled(marks.size, false)

  // Each step is allowed some error, so one more mark can make room for another that didn't fit.
  // That only happens in the gap that it went into, and trying all the others again would be slow.
  var is_settled = List.filled(marks.size, false)
  while is_settled.find(false) is some(next) {
    // No mark is added twice, so the size shows whether they all were.
    invariant used.size == start.size + is_added.count(it => it)
    invariant every at, mark in marks {
      if is_added[at] {
        any moved in used { is_move_of(moved, mark) }
      }
    }

    invariant every at, mark in marks {
      if is_settled[at] { has_no_place(mark, used) }
    }

    is_settled[next] = true
    placed = place(marks[next], used) else continue
    gap = gap_at(placed.age, used)
    is_settled =
      List.filled_by(marks.size, at => is_settled[at] and not may_go_in(marks[at], gap, used))
    spec before = used
    used.insert(gap, placed)
    spec is_added[next] = true
    proof stays_within_limits(before, gap, used[gap], used)
    prove every at, mark in marks {
      if is_settled[at] { has_no_place(mark, used) }
    } by {
      other_gaps_stay(mark, before, gap, used[gap], used)
    }
  }

  used
}

// Makes room for the first exact mark that it can.
fn with_one_more_exact(marks: [Measurement], used: [Measurement]) -> List<Measurement>? {
  proved require is_choice_from(marks, used) and every mark in marks { is_move_of(mark, mark) }
  claim if result is some(more) {
    is_choice_from(marks, more) and more.size > used.size and uses_all(used, more)
  }

  for mark in marks {
    if mark.loose is none and with_room_for(mark, used) is some(more) { return more }
  }

  none
}

// Puts in an exact mark, if only loose ones are in its way and they all find other days.
fn with_room_for(exact: Measurement, used: [Measurement]) -> List<Measurement>? {
  proved require keeps_to_limits(used) and exact.loose is none
  claim if result is some(more) { is_choice_from(used + [exact], more) }

  // That never costs a used mark, or moves one outside its period.
  claim if result is some(more) { more.size > used.size and uses_all(used, more) }

  if is_used_or_repeat(exact, used) or not screening.is_within_limits(exact) { return none }
  var start = gap_at(exact.age, used), end = start
  while start > 0 and not screening.can_follow(used[start - 1], exact) {
    if not may_give_way(used[start - 1], exact) { return none }
    start -= 1
  }

  while end < used.size and not screening.can_follow(exact, used[end]) {
    if not may_give_way(used[end], exact) { return none }
    end += 1
  }

  taken_out = used[start..end].sorted_by(mark => mark.line)
  more = with_second_chances(taken_out, used[..start] + [exact] + used[end..])
  if more.size > used.size { more } else { none }
}

// Whether an exact mark is used, or repeats one that is. Every exact mark is asked this each time
// that room is made, so it doesn't search as `original_of` does: only a mark on that day can match.
fn is_used_or_repeat(exact: Measurement, used: [Measurement]) -> Bool {
  proved require keeps_to_limits(used) and exact.loose is none
  claim result == repeats_any(exact, used)

  used.get(gap_at(exact.age, used)) is some(other) and is_repeat_of(exact, other)
}

// Whether a mark is loose, with a day on the side of `exact` that its height belongs on. Without
// that test, a large slip would have years of marks taken out and tried again in vain.
fn may_give_way(mark: Measurement, exact: Measurement) -> Bool {
  mark.loose is not none and (may_go_before(mark, exact) or may_go_after(mark, exact))
}

// The used mark with the same period and height, which may be that mark itself.
pub fn original_of(mark: Measurement, used: [Measurement]) -> read Measurement? {
  claim if result is some(original) {
    used.has(original) and are_repeats(mark, original)
  } else {
    not repeats_any(mark, used)
  }

  used.first_where(other => is_repeat_of(mark, other))
}

pub fn is_repeat_of(mark: Measurement, other: Measurement) -> Bool {
  other.height == mark.height and other.period() == mark.period()
}

// Moves a mark to the middle one of the days on which it fits. They needn't be in a row.
fn place(mark: Measurement, used: [Measurement]) -> Measurement? {
  proved require growth.is_in_order(used)
  claim if result is some(placed) {
    is_move_of(placed, mark) and would_fit(placed, used) and not repeats_any(mark, used)
  } else {
    has_no_place(mark, used)
  }

  var moved = mark, ages = List<Age>()
  days = days_to_try(mark, used)
  for age in days.first..days.last + 1 {
    invariant every day in ages {
      mark.period().has(day) and would_fit(Measurement { ..mark, age: day }, used)
    }

    invariant every other: Measurement {
      if ages.is_empty() and is_move_of(other, mark) and other.age < age {
        not would_fit(other, used)
      }
    }

    moved.age = age
    if fits(moved, used) { ages.push(age) }
  }

  if ages.is_empty() or original_of(mark, used) is not none { return none }
  Measurement { ..mark, age: ages[(ages.size - 1) / 2] }
}

// The days of a mark's period that are after every lower mark, and before every higher one.
fn days_to_try(mark: Measurement, used: [Measurement]) -> Period {
  proved require growth.is_in_order(used)
  claim mark.period().first <= result.first and result.last <= mark.period().last
  claim every moved: Measurement {
    if is_move_of(moved, mark) and would_fit(moved, used) { result.has(moved.age) }
  }

  var days = mark.period()
  lower = used.partition_point(other => other.height < mark.height)
  higher = used.partition_point(other => other.height <= mark.height)
  if lower > 0 { days.first = max(days.first, used[lower - 1].age + 1) }
  if higher < used.size { days.last = min(days.last, used[higher].age - 1) }
  days
}

fn fits(mark: Measurement, used: [Measurement]) -> Bool {
  proved require growth.is_in_order(used) and is_move_of(mark, mark)
  claim result == would_fit(mark, used)

  gap = gap_at(mark.age, used)
  may_go_in(mark, gap, used)
    and screening.is_within_limits(mark)
    and (gap == 0 or screening.can_follow(used[gap - 1], mark))
    and (gap == used.size or screening.can_follow(mark, used[gap]))
}

// Gap n is the one after the first n of the used marks.
fn gap_at(age: Age, used: [Measurement]) -> Size { used.partition_point(mark => mark.age < age) }

// Whether a mark's height, and some of its period, are between the marks on either side of a gap.
fn may_go_in(mark: Measurement, gap: Size, used: [Measurement]) -> Bool {
  require gap <= used.size

  (gap == 0 or may_go_after(mark, used[gap - 1]))
    and (gap == used.size or may_go_before(mark, used[gap]))
}

// Whether a mark is no higher than one that's fixed, and has a day before it.
fn may_go_before(mark: Measurement, fixed: Measurement) -> Bool {
  mark.height <= fixed.height and mark.period().first < fixed.age
}

// Whether a mark is no lower than one that's fixed, and has a day after it.
fn may_go_after(mark: Measurement, fixed: Measurement) -> Bool {
  mark.height >= fixed.height and mark.period().last > fixed.age
}
