// The days that the movie covers, and who overtakes whom on them.
import ./growth { Child, Stature }
import ./heights { millimeter }
import ./typical { years }

// By date, a day is a `time.DayNumber`. By age, it's the days since birth, which everyone shares.
pub type Alignment = date | age

pub type Timeline {
  pub readonly alignment: Alignment,
  pub readonly first_day: Int,
  pub readonly last_day: Int,
}

// By date, a parent's one mark shouldn't open the movie with thirty years of guesses.
const lead_in = years(2)

// The timeline ends with the last mark, and every mark is on it.
pub fn Timeline.new(children: [Child], alignment: Alignment) -> Timeline {
  require children.size > 0

  starts = children.map(child => match alignment {
    :date => child.born + max(child.marks[0].age - lead_in, 0)
    :age => 0
  })

  ends = children.map(child => birthday(child, alignment) + child.last_mark().age)
  Timeline {
    alignment,
    first_day: starts.min() else panic("there's a child"),
    last_day: ends.max() else panic("there's a child"),
  }
}

fn birthday(child: Child, alignment: Alignment) -> Int {
  if alignment is :date { child.born } else { 0 }
}

pub fn Timeline.day_at(self, child: Child, age: Int) -> Int { birthday(child, @alignment) + age }
pub fn Timeline.age_on(self, child: Child, day: Int) -> Int { day - birthday(child, @alignment) }

pub fn Timeline.stature_on(self, child: Child, day: Int) -> Stature {
  claim if @alignment is :date and day < child.born { result is :unborn }

  child.stature_at(@age_on(child, day))
}

// `passer` and `passed` are places in line. `day` is the first on which the passer is taller.
pub data Overtaking { day: Int, passer: Size, passed: Size, is_guess: Bool }

// In order of their days.
pub fn Timeline.overtakings(self, children: [Child]) -> List<Overtaking> {
  days = @last_day - @first_day + 1
  statures = children.map(child => List.filled_by(days, at => @stature_on(child, @first_day + at)))
  var found = List<Overtaking>()
  for passer, ours in statures {
    for passed, theirs in statures {
      for at in lead_takings(List.filled_by(days, at => lead(ours[at], theirs[at]))) {
        is_guess = ours[at] is :guessed(_) or theirs[at] is :guessed(_)
        found.push(Overtaking { day: @first_day + at, passer, passed, is_guess })
      }
    }
  }

  found.sorted_by(overtaking => overtaking.day)
}

// Nobody is ahead or behind until both are born.
fn lead(ours: Stature, theirs: Stature) -> Int {
  if ours.height() is some(our) and theirs.height() is some(their) { our - their } else { 0 }
}

// Twins' curves can weave by less than a pencil line's width, which isn't worth a pause.
const clear_lead = millimeter

// Finds each time that a lead goes from clearly behind to clearly ahead, and returns where it
// turned positive.
fn lead_takings(leads: [Int]) -> List<Int> {
  claim every at in result { 0 < at < leads.size and leads[at - 1] <= 0 < leads[at] }

  var takings = List<Int>(), is_behind = false, ahead_since = 0
  for at, lead_now in leads {
    invariant if is_behind { ahead_since > 0 and leads[ahead_since - 1] <= 0 }

    if lead_now <= 0 { ahead_since = at + 1 }
    if lead_now <= -clear_lead { is_behind = true }
    if is_behind and lead_now >= clear_lead {
      takings.push(ahead_since)
      is_behind = false
    }
  }

  takings
}
