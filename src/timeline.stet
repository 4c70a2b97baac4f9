// The days that the movie covers, and who overtakes whom on them.
import ./growth { Child, Measurement, Stature }
import ./heights { millimeter }
import ./typical { years }

// By date, a day is a `time.DayNumber`. By age, it's the days since birth, which everyone shares.
pub type Alignment = date | age

pub type Timeline {
  pub readonly alignment: Alignment,
  pub readonly first_day: Int,
  pub readonly last_day: Int,
}
  claim @first_day <= @last_day

pub spec fn Timeline.has_day(self, day: Int) -> Bool { @first_day <= day <= @last_day }

// A child's age on a day, which is negative before their birth.
pub spec fn Timeline.age(self, child: Child, day: Int) -> Int {
  if @alignment is :date { day - child.born } else { day }
}

pub spec fn Timeline.day_of(self, child: Child, mark: Measurement) -> Int {
  if @alignment is :date { child.born + mark.age } else { mark.age }
}

pub spec fn Timeline.has_marks_of(self, child: Child) -> Bool {
  every mark in child.marks { @has_day(@day_of(child, mark)) }
}

// By date, a parent's one mark shouldn't open the movie with thirty years of guesses.
const lead_in = years(2)

// The timeline ends with the last mark, and every mark is on it.
pub fn Timeline.new(children: [Child], alignment: Alignment) -> Timeline {
  require children.size > 0
  claim result.alignment == alignment
  claim every child in children { result.has_marks_of(child) }
  claim any child in children { result.day_of(child, child.last_mark()) == result.last_day }

  starts = children.map(child => match alignment {
    :date => child.born + max(child.marks[0].age - lead_in, 0)
    :age => 0
  })

  ends = children.map(child => day_at_birth(child, alignment) + child.last_mark().age)
  Timeline {
    alignment,
    first_day: starts.min() else panic("there's a child"),
    last_day: ends.max() else panic("there's a child"),
  }
}

// The timeline's day on which a child's age is 0.
fn day_at_birth(child: Child, alignment: Alignment) -> Int {
  if alignment is :date { child.born } else { 0 }
}

pub fn Timeline.day_at(self, child: Child, age: Int) -> Int {
  day_at_birth(child, @alignment) + age
}

pub fn Timeline.age_on(self, child: Child, day: Int) -> Int {
  day - day_at_birth(child, @alignment)
}

pub fn Timeline.stature_on(self, child: Child, day: Int) -> Stature {
  claim if @alignment is :date and day < child.born { result is :unborn }
  claim result == child.stature_at(@age(child, day))

  child.stature_at(@age_on(child, day))
}

// `passer` and `passed` are places in line. `day` is the first on which the passer is taller.
pub data Overtaking { day: Int, passer: Size, passed: Size, is_guess: Bool }

// In order of their days.
pub fn Timeline.overtakings(self, children: [Child]) -> List<Overtaking> {
  claim every at in 1..result.size { result[at - 1].day <= result[at].day }
  claim every overtaking in result { @is_real(overtaking, children) }
  claim every passer in 0..children.size {
    every passed in 0..children.size { @misses_none(result, children, passer, passed) }
  }

  days = @last_day - @first_day + 1
  statures = children.map(child => List.filled_by(days, at => @stature_on(child, @first_day + at)))
  var found = List<Overtaking>()
  for passer, ours in statures {
    invariant every overtaking in found { @is_real(overtaking, children) }
    invariant every one in 0..passer {
      every other in 0..children.size { @misses_none(found, children, one, other) }
    }

    for passed, theirs in statures {
      invariant every other in 0..passed { @misses_none(found, children, passer, other) }

      leads = List.filled_by(days, at => lead(ours[at], theirs[at]))
      prove every day in @first_day..=@last_day {
        leads[day - @first_day] == @lead_on(children[passer], children[passed], day)
      }

      found.append(lead_takings(leads).map(at => {
        is_guess = ours[at] is :guessed(_) or theirs[at] is :guessed(_)
        Overtaking { day: @first_day + at, passer, passed, is_guess }
      }))
    }
  }

  found.sorted_by(overtaking => overtaking.day)
}

// How much taller one child is than another, in micrometers.
spec fn Timeline.lead_on(self, one: Child, other: Child, day: Int) -> Int {
  ours = one.stature_at(@age(one, day)).height() else return 0
  theirs = other.stature_at(@age(other, day)).height() else return 0
  ours - theirs
}

// The lead does change on that day, and it's called a guess just if either height is one.
pub spec fn Timeline.is_real(self, overtaking: Overtaking, children: [Child]) -> Bool {
  passer = children.get(overtaking.passer) else return false
  passed = children.get(overtaking.passed) else return false
  day = overtaking.day
  @first_day < day <= @last_day
    and @lead_on(passer, passed, day - 1) <= 0 < @lead_on(passer, passed, day)
    and overtaking.is_guess
      == (passer.stature_at(@age(passer, day)) is :guessed(_)
        or passed.stature_at(@age(passed, day)) is :guessed(_))
}

// Whenever one child is 1 mm behind another and is later 1 mm ahead, there's an overtaking between.
pub spec fn Timeline.misses_none(
  self,
  found: [Overtaking],
  children: [Child],
  passer: Int,
  passed: Int,
) -> Bool {
  ours = children.get(passer) else return true
  theirs = children.get(passed) else return true
  every later in @first_day..=@last_day {
    every day in @first_day..later {
      if @lead_on(ours, theirs, day) <= -1_000 and @lead_on(ours, theirs, later) >= 1_000 {
        any each in found {
          each.passer == passer and each.passed == passed and day < each.day <= later
        }
      }
    }
  }
}

// Nobody is ahead or behind until both are born.
fn lead(ours: Stature, theirs: Stature) -> Int {
  if ours.height() is some(our) and theirs.height() is some(their) { our - their } else { 0 }
}

// Twins' curves can weave by less than a pencil line's width, which isn't worth a pause.
const clear_lead = millimeter

// Finds each time that a lead goes from clearly behind to clearly ahead, and returns where it
// turned positive.
fn lead_takings(leads: [Int]) -> List<Int> {
  claim every at in result { 0 < at < leads.size and leads[at - 1] <= 0 < leads[at] }

  // None is missed.
  claim every ahead in 0..leads.size {
    every behind in 0..ahead {
      if leads[behind] <= -1_000 and leads[ahead] >= 1_000 {
        any at in result { behind < at <= ahead }
      }
    }
  }

  var takings = List<Int>(), is_behind = false, ahead_since = 0
  for at, lead_now in leads {
    invariant if is_behind { ahead_since > 0 and leads[ahead_since - 1] <= 0 }

    // Each time behind is either still open, or has been answered by a taking.
    invariant every behind in 0..at {
      if leads[behind] <= -1_000 {
        is_behind or any taking in takings { behind < taking }
      }
    }

    if lead_now <= 0 { ahead_since = at + 1 }
    if lead_now <= -clear_lead { is_behind = true }
    if is_behind and lead_now >= clear_lead {
      takings.push(ahead_since)
      is_behind = false
    }
  }

  takings
}
