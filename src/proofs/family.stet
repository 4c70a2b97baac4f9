// Why what `placing.choose` claims of one child's marks holds of the list that they came from.
part of family

// `middles` are all of one child's marks in `list`, each on its middle day.
spec fn are_middles_of(
  list: [Entry],
  key: Text,
  born: time.DayNumber,
  middles: [Measurement],
  today: time.Date,
) -> Bool {
  every mark: Measurement {
    middles.has(mark) == (offers(list, key, born, mark, today) and is_on_middle_day(mark))
  }
}

// `done` is the start of `list`.
spec fn holds_marks_of(
  dated: Map<Text, List<Measurement>>,
  done: [Entry],
  list: [Entry],
  today: time.Date,
) -> Bool {
  (every key, _ in dated {
    any born: time.DayNumber { was_born(list, key, born) }
  })
    and every key: Text {
      every born: time.DayNumber {
        every mark: Measurement {
          if was_born(list, key, born) {
            (offers(done, key, born, mark, today) and is_on_middle_day(mark))
              == (dated.get(key) is some(marks) and marks.has(mark))
          }
        }
      }
    }
}

spec fn on_middle_day(mark: Measurement) -> Measurement {
  age = Age.of((mark.period().first + mark.period().last) / 2) else return mark
  Measurement { ..mark, age }
}

proof fn choice_is_right(
  list: [Entry],
  key: Text,
  born: time.DayNumber,
  middles: [Measurement],
  used: [Measurement],
  today: time.Date,
) {
  require if was_born(list, key, born) { are_middles_of(list, key, born, middles, today) }
  require placing.is_choice_from(middles, used), placing.is_full_choice_from(middles, used)
  claim if was_born(list, key, born) {
    offers_run(list, key, born, used, today) and is_full_run(list, key, born, used, today)
  }

  if not was_born(list, key, born) { return }

  prove is_largest(list, key, born, used, today)
  none_is_left_out(list, key, born, middles, used, today)
}

// A mark on any day of its period is a move of the one that `choose` was given.
proof fn none_is_left_out(
  list: [Entry],
  key: Text,
  born: time.DayNumber,
  middles: [Measurement],
  used: [Measurement],
  today: time.Date,
) {
  require are_middles_of(list, key, born, middles, today)
  require every middle in middles { placing.has_no_place(middle, used) }
  claim leaves_out_none_that_fit(list, key, born, used, today)

  prove every mark: Measurement {
    if offers(list, key, born, mark, today) {
      placing.repeats_any(mark, used) or not placing.would_fit(mark, used)
    }
  } by {
    prove placing.is_move_of(mark, on_middle_day(mark)) and is_on_middle_day(on_middle_day(mark))
    prove offers(list, key, born, on_middle_day(mark), today)
    prove middles.has(on_middle_day(mark))
    prove placing.has_no_place(on_middle_day(mark), used)
  }
}

proof fn fits_on_no_day(
  list: [Entry],
  entry: Entry,
  written: Mark,
  middle: Measurement,
  child: Child,
  today: time.Date,
) {
  require list.has(entry), entry.content == :mark(written), is_from(list, child, today)
  require names.key(child.name) == names.key(written.name)
  require is_placing_of(written, child.born, middle, today),
    not placing.repeats_any(middle, child.marks)
  claim every mark: Measurement {
    if is_placing_of(written, child.born, mark, today) { not placing.would_fit(mark, child.marks) }
  } by {
    spec own = Measurement { ..mark, line: entry.line }
    prove not placing.would_fit(own, child.marks)
  }
}

// A line's number picks out one entry, and so one child, and one of their marks.
proof fn lines_are_used_once(list: [Entry], children: [Child], today: time.Date) {
  require has_nobody_twice(children), every child in children { is_from(list, child, today) }
  claim if is_in_line_order(list) { uses_no_line_twice(children) }
  claim if is_in_line_order(list) {
    every entry in list {
      if uses_line(children, entry.line) { entry.content is :mark(_) }
    }
  }

  claim if is_in_line_order(list) {
    every entry in list {
      if is_used(entry, children) returns false { not uses_line(children, entry.line) }
    }
  }

  if not is_in_line_order(list) { return }
  prove every j in 0..list.size {
    every i in 0..j { list[i].line < list[j].line }
  }

  prove every child in children {
    every mark in child.marks {
      every entry in list {
        if entry.line == mark.line {
          says_mark(entry, names.key(child.name), child.born, mark, today)
        }
      }
    }
  }
}
