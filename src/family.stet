// Turns the parent's entries into children, and accounts for every entry that isn't used.
import time
import unicode
import ./entries { Entry, Flaw, Mark }
import ./growth { Child, Measurement }
import ./screening { Disagreement }
import ./typical { Age, years }

pub data Family {
  children: List<Child>,      // eldest first
  set_aside: List<SetAside>,  // in the order of the list
}

pub data SetAside { entry: Entry, reason: Reason }

pub type Reason =
  | unreadable(Flaw)
  | no_birth_date
  | two_birth_dates
  | no_usable_marks
  | before_birth(time.Date)
  | in_the_future
  | too_old
  | impossible_height(Age)
  | disagrees(Disagreement)

const longest_life = years(125)

// No mark can have been made after `today`.
pub fn review(list: [Entry], today: time.Date) -> Family {
  claim every entry in list {
    is_used(entry, result.children) != result.set_aside.any(listed => listed.entry == entry)
  }

  births = Births(list)
  children = fit_children(list, births, today)
  var set_aside = List<SetAside>()
  for entry in list {
    if not is_used(entry, children) {
      set_aside.push(SetAside { entry, reason: why_unused(entry, births, children, today) })
    }
  }

  Family { children, set_aside }
}

// A mark that the report doesn't list is the height of the child with that name on that date.
pub proof fn used_marks_are_matched(entry: Entry, mark: Mark, children: [Child]) {
  require entry.content == :mark(mark), is_used(entry, children)
  claim find_child(children, mark.name) is some(child)
    and child.stature_at(mark.date.day_number() - child.born) == :measured(mark.height)

  if find_child(children, mark.name) is some(child) {
    age = mark.date.day_number() - child.born
    growth.matches_marks(child, Measurement { line: entry.line, age, height: mark.height })
  }
}

pub fn find_child(children: [Child], name: Str) -> read Child? {
  key = unicode.name_key(name)
  children.first_where(child => unicode.name_key(child.name) == key)
}

fn is_used(entry: Entry, children: [Child]) -> Bool {
  match entry.content {
    :unreadable(_) => false
    :birth(birth) => find_child(children, birth.name) is not none
    :mark(mark) => {
      child = find_child(children, mark.name) else return false
      age = Age.of(mark.date.day_number() - child.born) else return false
      child.marks.has(Measurement { line: entry.line, age, height: mark.height })
    }
  }
}

fn why_unused(entry: Entry, births: Births, children: [Child], today: time.Date) -> Reason {
  match entry.content {
    :unreadable(flaw) => :unreadable(flaw)
    :birth(birth) => {
      _ = births.of(birth.name) catch reason { return reason }
      :no_usable_marks
    }
    :mark(mark) => {
      measurement = measure(entry.line, mark, births, today) catch reason { return reason }
      child = find_child(children, mark.name) else panic("one possible mark makes a child")
      :disagrees(screening.disagreement(measurement, child.marks))
    }
  }
}

// Twins stand in the order of their `born` lines.
fn fit_children(list: [Entry], births: Births, today: time.Date) -> List<Child> {
  var possible = Map<Text, List<Measurement>>()
  for entry in list {
    :mark(mark) = entry.content else continue
    measurement = measure(entry.line, mark, births, today) catch _ { continue }  // See why_unused.
    possible.get_or_insert(unicode.name_key(mark.name), []).push(measurement)
  }

  var children = List<Child>()
  for key, given in births.by_name {
    marks = screening.believable(possible.get(key) else continue)
    if marks.size > 0 {
      children.push(Child(given[0].name, given[0].date.day_number(), marks))
    }
  }

  children.sorted_by(child => child.born)
}

// Fails if the mark can't be right, whatever the other marks say.
fn measure(line: Int, mark: Mark, births: Births, today: time.Date) -> Measurement {
  born = births.of(mark.name)
  age = time.days_between(born, mark.date)
  if age < 0 { fail Reason.before_birth(born) }
  if mark.date > today { fail Reason.in_the_future }
  if age > longest_life { fail Reason.too_old }
  if not screening.is_possible(age, mark.height) { fail Reason.impossible_height(age) }
  Measurement { line, age, height: mark.height }
}

// The `born` lines, by `unicode.name_key`.
type Births { by_name: Map<Text, List<entries.Birth>> }

fn Births.new(list: [Entry]) -> Births {
  var by_name = Map<Text, List<entries.Birth>>()
  for entry in list {
    if entry.content is :birth(birth) {
      by_name.get_or_insert(unicode.name_key(birth.name), []).push(birth)
    }
  }

  Births { by_name }
}

fn Births.of(self, name: Str) -> time.Date {
  given = @by_name.get(unicode.name_key(name)) else fail Reason.no_birth_date
  if given.any(birth => birth.date != given[0].date) { fail Reason.two_birth_dates }
  given[0].date
}
