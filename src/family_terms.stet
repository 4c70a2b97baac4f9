// The terms that `review`'s claims are written in. `key` is the `unicode.name_key` of a name, and
// `born` is a day number.
part of family

spec fn says_born(list: [Entry], key: Text, born: Int) -> Bool {
  any entry in list {
    entry.content is :birth(birth)
      and unicode.name_key(birth.name) == key
      and birth.date.day_number() == born
  }
}

spec fn was_born(list: [Entry], key: Text, born: Int) -> Bool {
  says_born(list, key, born) and every other: Int {
    if says_born(list, key, other) { other == born }
  }
}

spec fn says_mark(entry: Entry, key: Text, born: Int, mark: Measurement) -> Bool {
  entry.content is :mark(written)
    and unicode.name_key(written.name) == key
    and mark.line == entry.line
    and mark.age == written.date.day_number() - born
    and mark.height == written.height
}

// 45,656 days is 125 years.
spec fn could_be_right(mark: Measurement, born: Int, today: time.Date) -> Bool {
  mark.age <= 45_656
    and born + mark.age <= today.day_number()
    and screening.is_near_typical(mark.age, mark.height)
}

spec fn offers(list: [Entry], key: Text, born: Int, mark: Measurement, today: time.Date) -> Bool {
  could_be_right(mark, born, today) and any entry in list { says_mark(entry, key, born, mark) }
}

// Some of the list's marks for one child, each of which could be right and agrees with the next.
spec fn offers_run(
  list: [Entry],
  key: Text,
  born: Int,
  run: [Measurement],
  today: time.Date,
) -> Bool {
  was_born(list, key, born)
    and (every mark in run { offers(list, key, born, mark, today) })
    and every at in 1..run.size { screening.agree(run[at - 1], run[at]) }
}

spec fn is_from(list: [Entry], child: Child, today: time.Date) -> Bool {
  offers_run(list, unicode.name_key(child.name), child.born, child.marks, today)
}

spec fn keeps_the_most(list: [Entry], children: [Child], today: time.Date) -> Bool {
  every key: Text {
    every born: Int {
      every run: List<Measurement> {
        if run.size > 0 and offers_run(list, key, born, run, today) {
          any child in children {
            unicode.name_key(child.name) == key and child.marks.size >= run.size
          }
        }
      }
    }
  }
}

spec fn has_nobody_twice(children: [Child]) -> Bool {
  every j in 0..children.size {
    every i in 0..j {
      unicode.name_key(children[i].name) != unicode.name_key(children[j].name)
    }
  }
}

spec fn is_true_reason(
  reason: Reason,
  entry: Entry,
  list: [Entry],
  children: [Child],
  today: time.Date,
) -> Bool {
  match entry.content {
    :unreadable(flaw) => reason is :unreadable(given) and given == flaw
    :birth(birth) => if reason is :no_usable_marks {
      is_absent(birth.name, children)
    } else {
      is_true_of_name(reason, unicode.name_key(birth.name), list)
    }
    :mark(written) => if reason is :disagrees(found) {
      any child in children {
        says_mark(entry, unicode.name_key(child.name), child.born, found.mark)
          and screening.is_true_of(found, child.marks)
      }
    } else {
      is_true_of_mark(reason, written, list, today)
    }
  }
}

spec fn is_absent(name: Text, children: [Child]) -> Bool {
  every child in children { unicode.name_key(child.name) != unicode.name_key(name) }
}

spec fn is_true_of_mark(reason: Reason, written: Mark, list: [Entry], today: time.Date) -> Bool {
  key = unicode.name_key(written.name)
  day = written.date.day_number()
  match reason {
    :before_birth(born) => was_born(list, key, born.day_number()) and day < born.day_number()
    :in_the_future => day > today.day_number()
    :too_old => any born: Int { was_born(list, key, born) and day - born > 45_656 }
    :impossible_height(age) =>
      was_born(list, key, day - age) and not screening.is_near_typical(age, written.height)
    else => is_true_of_name(reason, key, list)
  }
}

spec fn is_true_of_name(reason: Reason, key: Text, list: [Entry]) -> Bool {
  match reason {
    :no_birth_date => every born: Int { not says_born(list, key, born) }
    :two_birth_dates => any born: Int {
      says_born(list, key, born) and not was_born(list, key, born)
    }
    else => false
  }
}
