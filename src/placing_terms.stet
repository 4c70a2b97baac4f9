// The terms that `choose`'s claims are written in. `used` is one child's marks, oldest first.
part of placing

// `moved` is the same mark, on some day of its period.
pub spec fn is_move_of(moved: Measurement, mark: Measurement) -> Bool {
  moved.line == mark.line
    and moved.height == mark.height
    and moved.loose == mark.loose
    and mark.period().first <= moved.age <= mark.period().last
}

// There are as many days after it as before it, or one more.
pub spec fn is_on_middle_day(mark: Measurement) -> Bool {
  0 <= (mark.period().last - mark.age) - (mark.age - mark.period().first) <= 1
}

pub spec fn are_repeats(one: Measurement, other: Measurement) -> Bool {
  one.height == other.height and one.period() == other.period()
}

// A used mark counts as a repeat of itself.
pub spec fn repeats_any(mark: Measurement, used: [Measurement]) -> Bool {
  any other in used { are_repeats(mark, other) }
}

// So no mark is used on two days, and no repeat is used.
pub spec fn has_no_repeats(used: [Measurement]) -> Bool {
  every j in 0..used.size {
    every i in 0..j { not are_repeats(used[i], used[j]) }
  }
}

// It agrees with the marks on either side of gap number `gap`.
spec fn fits_in(mark: Measurement, gap: Int, used: [Measurement]) -> Bool {
  0 <= gap <= used.size
    and (gap == 0 or agree(used[gap - 1], mark))
    and (gap == used.size or agree(mark, used[gap]))
}

// On its own day, it keeps to all the limits beside the used marks.
pub spec fn would_fit(mark: Measurement, used: [Measurement]) -> Bool {
  could_be_right(mark) and any gap in 0..=used.size { fits_in(mark, gap, used) }
}

// It's used already, is a repeat, or fits on no day of its period.
pub spec fn has_no_place(mark: Measurement, used: [Measurement]) -> Bool {
  repeats_any(mark, used) or every moved: Measurement {
    if is_move_of(moved, mark) { not would_fit(moved, used) }
  }
}

spec fn keeps_to_limits(used: [Measurement]) -> Bool {
  growth.is_in_order(used)
    and has_no_repeats(used)
    and (every at in 1..used.size { agree(used[at - 1], used[at]) })
    and every mark in used { could_be_right(mark) and is_move_of(mark, mark) }
}

// Each used mark is one of `marks` on a day of its period, and they keep to all the limits.
pub spec fn is_choice_from(marks: [Measurement], used: [Measurement]) -> Bool {
  keeps_to_limits(used) and every moved in used {
    any mark in marks { is_move_of(moved, mark) }
  }
}

// Each of `marks` is used, on some day of its period.
spec fn uses_all(marks: [Measurement], used: [Measurement]) -> Bool {
  every mark in marks {
    any moved in used { is_move_of(moved, mark) }
  }
}

// `after` has all of `before`, on the same days, and otherwise only some of `marks`.
spec fn adds_only(marks: [Measurement], before: [Measurement], after: [Measurement]) -> Bool {
  after.size >= before.size
    and (every mark in before { after.has(mark) })
    and every moved in after {
      before.has(moved) or any mark in marks { is_move_of(moved, mark) }
    }
}

// No other mark has a place, and no larger set keeps to the limits without moving a mark.
pub spec fn is_full_choice_from(marks: [Measurement], used: [Measurement]) -> Bool {
  (every mark in marks { has_no_place(mark, used) }) and every other: List<Measurement> {
    if screening.is_run_of(other, marks) and (every mark in other { could_be_right(mark) }) {
      other.size <= used.size
    }
  }
}
