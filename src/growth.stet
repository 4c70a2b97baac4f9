// One child's height on any day, fitted to their accepted marks.
import time
import ./dates { Period }
import ./heights { Height }
import ./spline { Point, Spline }
import ./typical { Age }

// A mark, dated by the child's age. `line` is where it is in the parent's list.
pub data Measurement { line: Int, age: Age, height: Height, loose: LooseDate? = none }

// What the parent wrote, for a mark whose day is only our choice. `period` has no days before birth
// or in the future.
pub data LooseDate { words: Text, period: Period }

// The days on which the mark may have been made.
pub fn Measurement.period(self) -> Period { @loose?.period else dates.one_day(@age) }

pub type Stature = unborn | guessed(Height) | measured(Height)

pub fn Stature.height(self) -> Height? {
  match self {
    :unborn => none
    :guessed(height) | :measured(height) => height
  }
}

pub type Child {
  pub readonly name: Text,
  pub readonly born: time.DayNumber,
  pub readonly birth_line: Int,           // the first of their `born` lines in the parent's list
  pub readonly marks: List<Measurement>,  // oldest first
  curve: Spline,                          // height against `typical.progress`
}
  claim @marks.size > 0 and is_in_order(@marks)
  claim every mark in @marks { @curve.points.has(point(mark.age, mark.height)) }

// Each mark is later than those before it, and no lower.
pub spec fn is_in_order(marks: [Measurement]) -> Bool {
  every j in 0..marks.size {
    every i in 0..j {
      marks[i].age < marks[j].age and marks[i].height <= marks[j].height
    }
  }
}

fn point(age: Age, height: Height) -> Point { Point { x: typical.progress(age), y: height } }

// Before the first mark, the guess is a typical child scaled to fit it. After the last, the guess
// is that they grow as much as a typical child does. The guesses are points of the same curve as
// the marks, so it has no corner where they meet.
pub fn Child.new(name: Str, born: time.DayNumber, birth_line: Int, marks: [Measurement]) -> Child {
  proved require marks.size > 0 and is_in_order(marks)
  claim result.name == name and result.born == born and result.marks == marks

  first = marks[0]
  last = marks[marks.size - 1]
  var curve = Spline.new(point(0, guess_before(first, 0)))
  for age in typical.milestones {
    if 0 < age < first.age { curve.extend_to(point(age, guess_before(first, age))) }
  }

  for mark in marks {
    if mark.age > 0 { curve.extend_to(point(mark.age, mark.height)) }
  }

  for age in typical.milestones {
    if age > last.age { curve.extend_to(point(age, guess_after(last, age))) }
  }

  Child { name, born, birth_line, marks, curve }
}

fn guess_before(first: Measurement, age: Age) -> Height {
  first.height * typical.height(age) / typical.height(first.age)
}

fn guess_after(last: Measurement, age: Age) -> Height {
  last.height + typical.height(age) - typical.height(last.age)
}

// A negative age is a day before the child's birth.
pub fn Child.stature_at(self, age: Int) -> Stature {
  claim (result is :unborn) == (age < 0)
  claim (result is :measured(_))
    == (@marks.any(mark => mark.age <= age) and @marks.any(mark => mark.age >= age))

  if age < 0 { return :unborn }
  height = @curve.at(typical.progress(age))
  if @marks[0].age <= age <= @last_mark().age { :measured(height) } else { :guessed(height) }
}

pub fn Child.last_mark(self) -> Measurement { @marks[@marks.size - 1] }

pub fn Child.date_at(self, age: Age) -> time.Date { time.Date.from_day_number(@born + age) }

pub proof fn matches_marks(child: Child, mark: Measurement) {
  require child.marks.has(mark)
  claim child.stature_at(mark.age) == :measured(mark.height)

  // Each mark is one of the curve's points.
  if child.curve.points.find(point(mark.age, mark.height)) is some(index) {
    spline.passes_through_points(child.curve, index)
  }
}

pub proof fn never_shrinks(child: Child, age: Age, later: Age) {
  require age <= later
  claim child.stature_at(age).height() is some(height)
    and child.stature_at(later).height() is some(later_height)
    and height <= later_height

  typical.progress_never_falls(age, later)
  spline.never_falls(child.curve, typical.progress(age), typical.progress(later))
}
