// Turns the parent's entries into children, and accounts for every entry that isn't used.
import time
import ./dates { MarkDate, Period }
import ./entries { Entry, Flaw, Mark }
import ./growth { Child, LooseDate, Measurement }
import ./names
import ./outliers { Outlier }
import ./placing { is_on_middle_day }
import ./screening { Disagreement }
import ./typical { Age }

part family_terms, proofs/family

pub data Family {
  children: List<Child>,      // eldest first
  set_aside: List<SetAside>,  // in the order of the list
  outliers: List<Outlier>,    // the same
}

pub data SetAside { entry: Entry, reason: Reason }

pub type Reason =
  | unreadable(Flaw)
  | no_birth_date
  | two_birth_dates
  | no_usable_marks
  | before_birth(time.Date)
  | in_the_future
  | too_old
  | impossible_height(Age)
  | disagrees(Disagreement)  // for an exact date
  | no_day_fits              // for a loose one
  | repeats(line: Int)

// No mark can have been made after `today`.
pub fn review(list: [Entry], today: time.Date) -> Family {
  claim every entry in list {
    is_used(entry, result.children) != result.set_aside.any(listed => listed.entry == entry)
  }

  // The same goes by line number, and no line gives more than one mark.
  claim if is_in_line_order(list) {
    uses_no_line_twice(result.children) and every entry in list {
      is_listed = result.set_aside.any(listed => listed.entry == entry)
      uses_line(result.children, entry.line) == (entry.content is :mark(_) and not is_listed)
    }
  }

  // Each child's birth date and marks are the list's, with each mark on a day of its period, and
  // no mark is left out that there's room for.
  claim every child in result.children { is_from(list, child, today) }
  claim every key: Text { is_not_missed(list, key, result.children, today) }
  claim has_nobody_twice(result.children)
  claim every child in result.children {
    every mark in child.marks {
      any entry in list { has_line_and_height(entry, mark) }
    }
  }

  // The reason that's given for setting a line aside is true.
  claim every listed in result.set_aside {
    list.has(listed.entry)
      and is_true_reason(listed.reason, listed.entry, list, result.children, today)
  }

  // The outliers are the used marks that are under 80% or over 120% of the typical height.
  claim outliers.are_just_the_far_marks(result.outliers, list, result.children)

  births = Births(list)
  children = fit_children(list, births, today)
  proof lines_are_used_once(list, children, today)
  var set_aside = List<SetAside>()
  for at, entry in list {
    invariant every listed in set_aside {
      list.has(listed.entry) and not is_used(listed.entry, children)
    }

    invariant every listed in set_aside {
      is_true_reason(listed.reason, listed.entry, list, children, today)
    }

    invariant every listed in set_aside {
      if is_in_line_order(list) { not uses_line(children, listed.entry.line) }
    }

    invariant every done in list[..at] {
      is_used(done, children) or set_aside.any(listed => listed.entry == done)
    }

    if not is_used(entry, children) {
      set_aside.push(SetAside { entry, reason: why_unused(entry, births, children, today) })
    }
  }

  Family { children, set_aside, outliers: outliers.find(list, children) }
}

// A mark that the report doesn't list is the height of the child with that name, on its date or on
// a day of its period.
pub proof fn used_marks_are_matched(entry: Entry, mark: Mark, children: [Child]) {
  require entry.content == :mark(mark), is_used(entry, children)
  claim find_child(children, mark.name) is some(child) and any used in child.marks {
    mark.date.period(child.born).has(used.age)
      and child.stature_at(used.age) == :measured(mark.height)
  }

  if find_child(children, mark.name) is some(child) {
    prove every used in child.marks { child.stature_at(used.age) == :measured(used.height) } by {
      growth.matches_marks(child, used)
    }
  }
}

pub fn find_child(children: [Child], name: Str) -> read Child? {
  key = names.key(name)
  children.first_where(child => names.key(child.name) == key)
}

fn is_used(entry: Entry, children: [Child]) -> Bool {
  match entry.content {
    :unreadable(_) => false
    :birth(birth) => find_child(children, birth.name) is not none
    :mark(mark) => {
      child = find_child(children, mark.name) else return false
      period = mark.date.period(child.born)
      child.marks.any(used => {
        used.line == entry.line and used.height == mark.height and period.has(used.age)
      })
    }
  }
}

fn why_unused(entry: Entry, births: Births, children: [Child], today: time.Date) -> Reason {
  proved require births.list.has(entry)
  proved require if entry.content is :birth(birth) { is_absent(birth.name, children) }
  proved require every child in children { is_from(births.list, child, today) }
  claim is_true_reason(result, entry, births.list, children, today)

  match entry.content {
    :unreadable(flaw) => :unreadable(flaw)
    :birth(birth) => {
      _ = births.of(birth.name) catch reason { return reason }
      :no_usable_marks
    }
    :mark(mark) => {
      middle = put_on_middle_day(entry.line, mark, births, today) catch reason { return reason }
      if middle.age > screening.longest_life { return :too_old }
      if not screening.is_possible(middle.age, middle.height) {
        return :impossible_height(middle.age)
      }

      child = find_child(children, mark.name) else panic("one possible mark makes a child")
      if middle.loose is none {
        // An exact mark is never said to repeat a loose one, whose day is only our choice.
        found = screening.disagreement(middle, child.marks)
        is_repeat = found.kept.loose is none and placing.is_repeat_of(middle, found.kept)
        return if is_repeat { :repeats(found.kept.line) } else { :disagrees(found) }
      }

      if placing.original_of(middle, child.marks) is some(original) {
        return :repeats(original.line)
      }

      proof fits_on_no_day(births.list, entry, mark, middle, child, today)
      :no_day_fits
    }
  }
}

// Twins stand in the order of their `born` lines.
fn fit_children(list: [Entry], births: Births, today: time.Date) -> List<Child> {
  proved require births.list == list
  claim every child in result { is_from(list, child, today) }
  claim every key: Text { is_not_missed(list, key, result, today) }
  claim has_nobody_twice(result)

  dated = dated_marks(list, births, today)
  var children = List<Child>()
  for key, given in births.by_name {
    invariant every child in children { is_from(list, child, today) }
    invariant has_nobody_twice(children)
    invariant every child in children { not _rest.has(names.key(child.name)) }
    invariant every done: Text {
      if not _rest.has(done) { is_not_missed(list, done, children, today) }
    }

    spec born = given[0].date.day_number()
    prove every other: time.DayNumber {
      if was_born(list, key, other) { other == born }
    }

    middles = dated.get(key) else {
      proof choice_is_right(list, key, born, [], [], today)
      continue
    }

    prove was_born(list, key, born) and are_middles_of(list, key, born, middles, today)
    marks = placing.choose(middles)
    proof choice_is_right(list, key, born, middles, marks, today)
    if marks.size > 0 {
      children.push(Child(given[0].name, given[0].date.day_number(), given[0].line, marks))
    }
  }

  children.sorted_by(child => child.born)
}

// The marks that have a day between birth and today, each on its middle day, by `names.key`.
fn dated_marks(list: [Entry], births: Births, today: time.Date) -> Map<Text, List<Measurement>> {
  proved require births.list == list
  claim holds_marks_of(result, list, list, today)

  var dated = Map<Text, List<Measurement>>()
  for at, entry in list {
    invariant holds_marks_of(dated, list[..at], list, today)

    :mark(mark) = entry.content else continue

    // `why_unused` gives the reason for a mark that has no day.
    middle = put_on_middle_day(entry.line, mark, births, today) catch _ { continue }
    dated.get_or_insert(names.key(mark.name), []).push(middle)
  }

  dated
}

// Puts a mark on the middle day of its period. Fails if it has no day between birth and today.
fn put_on_middle_day(line: Int, mark: Mark, births: Births, today: time.Date) -> Measurement {
  claim every born: time.DayNumber {
    if was_born(births.list, names.key(mark.name), born) {
      if succeeds {
        result.line == line
          and is_placing_of(mark, born, result, today)
          and is_on_middle_day(result)
      } else {
        every other: Measurement { not is_placing_of(mark, born, other, today) }
      }
    }
  }

  claim if succeeds {
    any born: time.DayNumber { was_born(births.list, names.key(mark.name), born) }
  }

  claim if fails Reason(reason) { is_true_of_mark(reason, mark, births.list, today) }

  born = births.of(mark.name)
  written = mark.date.period(born.day_number())
  if written.last < 0 { fail Reason.before_birth(born) }
  period = Period {
    first: max(written.first, 0),
    last: min(written.last, time.days_between(born, today)),
  }

  if period.first > period.last { fail Reason.in_the_future }
  loose = mark.date.loose_words().map(words => LooseDate { words, period })
  Measurement { line, age: period.middle(), height: mark.height, loose }
}

data BornLine { line: Int, name: Text, date: time.Date }

// The `born` lines of `list`, in its order, by `names.key`.
type Births { by_name: Map<Text, List<BornLine>>, list: ProofOnly<List<Entry>> }
  claim is_index_of(@by_name, @list)

spec fn is_index_of(by_name: Map<Text, List<BornLine>>, list: [Entry]) -> Bool {
  (every key, given in by_name {
    given.size > 0 and every birth in given {
      names.key(birth.name) == key and says_born(list, key, birth.date.day_number())
    }
  })
    and every entry in list {
      if entry.content is :birth(birth) {
        by_name.get(names.key(birth.name)) is some(given)
          and given.has(BornLine { line: entry.line, name: birth.name, date: birth.date })
      }
    }
}

fn Births.new(list: [Entry]) -> Births {
  claim result.list == list

  var by_name = Map<Text, List<BornLine>>()
  for at, entry in list {
    invariant is_index_of(by_name, list[..at])

    if entry.content is :birth(birth) {
      born_line = BornLine { line: entry.line, name: birth.name, date: birth.date }
      by_name.get_or_insert(names.key(birth.name), []).push(born_line)
    }
  }

  Births { by_name, list: proof_only(list) }
}

fn Births.of(self, name: Str) -> time.Date {
  claim if succeeds { was_born(@list, names.key(name), result.day_number()) }
  claim every born: Int {
    if was_born(@list, names.key(name), born) { succeeds }
  }

  claim if fails Reason(reason) { is_true_of_name(reason, names.key(name), @list) }

  given = @by_name.get(names.key(name)) else fail Reason.no_birth_date
  if given.any(birth => birth.date.day_number() != given[0].date.day_number()) {
    fail Reason.two_birth_dates
  }

  given[0].date
}
