// The terms that `review`'s claims are written in. `key` is the `names.key` of a name, and
// `born` is a day number.
part of family

spec fn says_born(list: [Entry], key: Text, born: Int) -> Bool {
  any entry in list {
    entry.content is :birth(birth)
      and names.key(birth.name) == key
      and birth.date.day_number() == born
  }
}

spec fn was_born(list: [Entry], key: Text, born: Int) -> Bool {
  says_born(list, key, born) and every other: Int {
    if says_born(list, key, other) { other == born }
  }
}

// `mark` is `written` on some day of its period, which isn't before birth or after today. It has
// the date's words just if that date is loose.
spec fn is_placing_of(
  written: Mark,
  born: time.DayNumber,
  mark: Measurement,
  today: time.Date,
) -> Bool {
  period = written.date.period(born)
  mark.height == written.height
    and mark.period().first == max(period.first, 0)
    and mark.period().last == min(period.last, today.day_number() - born)
    and mark.period().first <= mark.age <= mark.period().last
    and match written.date {
      :loose(words, _) => mark.loose is some(loose) and loose.words == words
      :on(_) | :birthday(_) => mark.loose is none
    }
}

spec fn says_mark(
  entry: Entry,
  key: Text,
  born: time.DayNumber,
  mark: Measurement,
  today: time.Date,
) -> Bool {
  entry.content is :mark(written)
    and names.key(written.name) == key
    and mark.line == entry.line
    and is_placing_of(written, born, mark, today)
}

spec fn offers(
  list: [Entry],
  key: Text,
  born: time.DayNumber,
  mark: Measurement,
  today: time.Date,
) -> Bool {
  any entry in list { says_mark(entry, key, born, mark, today) }
}

// Some of the list's marks for one child, each of which could be right and agrees with the next.
spec fn offers_run(
  list: [Entry],
  key: Text,
  born: time.DayNumber,
  run: [Measurement],
  today: time.Date,
) -> Bool {
  was_born(list, key, born)
    and (every mark in run {
      screening.could_be_right(mark) and offers(list, key, born, mark, today)
    })
    and every at in 1..run.size { screening.agree(run[at - 1], run[at]) }
}

// The child's birth date and marks are the list's, and there's no room for more of its marks.
spec fn is_from(list: [Entry], child: Child, today: time.Date) -> Bool {
  offers_run(list, names.key(child.name), child.born, child.marks, today)
    and placing.has_no_repeats(child.marks)
    and is_full_run(list, names.key(child.name), child.born, child.marks, today)
}

// No larger set of a child's marks keeps to the limits, with each on its middle day.
spec fn is_largest(
  list: [Entry],
  key: Text,
  born: time.DayNumber,
  used: [Measurement],
  today: time.Date,
) -> Bool {
  opaque

  every run: List<Measurement> {
    if offers_run(list, key, born, run, today) and (every mark in run { is_on_middle_day(mark) }) {
      run.size <= used.size
    }
  }
}

// Take any of a child's marks, on any day of its period. Either a mark with that period and height
// is used, or it doesn't fit beside those that are.
spec fn leaves_out_none_that_fit(
  list: [Entry],
  key: Text,
  born: time.DayNumber,
  used: [Measurement],
  today: time.Date,
) -> Bool {
  opaque

  every mark: Measurement {
    if offers(list, key, born, mark, today) {
      placing.repeats_any(mark, used) or not placing.would_fit(mark, used)
    }
  }
}

// What `placing.is_full_choice_from` says of one child's marks, said of the list.
spec fn is_full_run(
  list: [Entry],
  key: Text,
  born: time.DayNumber,
  used: [Measurement],
  today: time.Date,
) -> Bool {
  is_largest(list, key, born, used, today)
    and leaves_out_none_that_fit(list, key, born, used, today)
}

// A name has no child only if none of its marks could be used.
spec fn is_not_missed(list: [Entry], key: Text, children: [Child], today: time.Date) -> Bool {
  every born: time.DayNumber {
    if was_born(list, key, born) {
      is_full_run(list, key, born, [], today)
        or any child in children { names.key(child.name) == key }
    }
  }
}

spec fn has_nobody_twice(children: [Child]) -> Bool {
  every j in 0..children.size {
    every i in 0..j { names.key(children[i].name) != names.key(children[j].name) }
  }
}

spec fn is_true_reason(
  reason: Reason,
  entry: Entry,
  list: [Entry],
  children: [Child],
  today: time.Date,
) -> Bool {
  opaque

  match entry.content {
    :unreadable(flaw) => reason is :unreadable(given) and given == flaw
    :birth(birth) => if reason is :no_usable_marks {
      is_absent(birth.name, children)
    } else {
      is_true_of_name(reason, names.key(birth.name), list)
    }
    :mark(written) => match reason {
      :disagrees(found) => found.mark.loose is none and any child in children {
        says_mark(entry, names.key(child.name), child.born, found.mark, today)
          and screening.is_true_of(found, child.marks)
          and (found.kept.loose is not none or not placing.are_repeats(found.mark, found.kept))
      }
      :repeats(line) => any child in children {
        any mark: Measurement {
          says_mark(entry, names.key(child.name), child.born, mark, today)
            and any original in child.marks {
              original.line == line and placing.are_repeats(mark, original)
            }
        }
      }
      :no_day_fits => any child in children {
        names.key(child.name) == names.key(written.name) and every mark: Measurement {
          if is_placing_of(written, child.born, mark, today) {
            not placing.would_fit(mark, child.marks)
          }
        }
      }
      else => is_true_of_mark(reason, written, list, today)
    }
  }
}

spec fn is_absent(name: Text, children: [Child]) -> Bool {
  every child in children { names.key(child.name) != names.key(name) }
}

spec fn is_true_of_mark(reason: Reason, written: Mark, list: [Entry], today: time.Date) -> Bool {
  key = names.key(written.name)
  match reason {
    :before_birth(born) =>
      was_born(list, key, born.day_number()) and written.date.period(born.day_number()).last < 0
    :in_the_future => any born: time.DayNumber {
      period = written.date.period(born)
      was_born(list, key, born)
        and every age in max(period.first, 0)..=period.last { born + age > today.day_number() }
    }
    :too_old => any middle: Measurement {
      is_middle_of(written, middle, list, today) and middle.age > 45_656
    }
    :impossible_height(age) => any middle: Measurement {
      is_middle_of(written, middle, list, today)
        and middle.age == age
        and not screening.is_within_height_limits(age, written.height)
    }
    else => is_true_of_name(reason, key, list)
  }
}

spec fn is_middle_of(written: Mark, mark: Measurement, list: [Entry], today: time.Date) -> Bool {
  is_on_middle_day(mark) and any born: time.DayNumber {
    was_born(list, names.key(written.name), born) and is_placing_of(written, born, mark, today)
  }
}

spec fn is_true_of_name(reason: Reason, key: Text, list: [Entry]) -> Bool {
  match reason {
    :no_birth_date => every born: Int { not says_born(list, key, born) }
    :two_birth_dates => any born: Int {
      says_born(list, key, born) and not was_born(list, key, born)
    }
    else => false
  }
}

pub spec fn is_in_line_order(list: [Entry]) -> Bool {
  every at in 1..list.size { list[at - 1].line < list[at].line }
}

pub spec fn has_line_and_height(entry: Entry, mark: Measurement) -> Bool {
  entry.line == mark.line and entry.content is :mark(written) and written.height == mark.height
}

spec fn uses_line(children: [Child], line: Int) -> Bool {
  any child in children {
    any mark in child.marks { mark.line == line }
  }
}

pub spec fn uses_no_line_twice(children: [Child]) -> Bool {
  every a, one in children {
    every b, other in children {
      every i, first in one.marks {
        every j, second in other.marks {
          if first.line == second.line { a == b and i == j }
        }
      }
    }
  }
}
