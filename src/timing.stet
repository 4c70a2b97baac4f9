// Works out when each child is on screen, when their height is a guess, and how tall they are at
// each moment. What's proved of the movie is here, and movie.stet only draws it.
import ./growth { Child }
import ./heights { Height }
import ./schedule { Schedule, Span }
import ./timeline { Alignment, Timeline }
import ./typical

// A figure's height is pinned to its curve this often, in days, for as long as the curve may rise.
const height_step = 10

pub fn schedule_for(children: [Child], alignment: Alignment) -> Schedule {
  claim result.timeline.alignment == alignment
  claim every child in children { result.timeline.has_marks_of(child) }

  // Whenever one child goes from behind another to ahead, there's a pause between.
  claim every passer in 0..children.size {
    every passed in 0..children.size {
      result.timeline.misses_none(
        result.pauses.map(pause => pause.overtaking),
        children,
        passer,
        passed,
      )
    }
  }

  claim every pause in result.pauses { result.timeline.is_real(pause.overtaking, children) }

  Schedule(children, Timeline(children, alignment))
}

// When a child is on screen.
pub fn lifetime(child: Child, schedule: Schedule) -> Span {
  // That's from the day of their birth on, and never before.
  claim every day: Int {
    every at: Duration {
      if schedule.shows(day, at) { result.has(at) == (schedule.timeline.age(child, day) >= 0) }
    }
  }

  span_of_ages(child, 0, final_age(child, schedule.timeline), schedule)
}

// When a child's height is a guess: before their first mark, and after their last.
pub fn guesses(child: Child, schedule: Schedule) -> List<Span> {
  claim every day: Int {
    every at: Duration {
      if schedule.shows(day, at) {
        (any span in result { span.has(at) })
          == is_unmeasured(child, schedule.timeline.age(child, day))
      }
    }
  }

  [
    span_of_ages(child, 0, child.marks[0].age - 1, schedule),
    span_of_ages(child, child.last_mark().age + 1, final_age(child, schedule.timeline), schedule),
  ]
}

spec fn is_unmeasured(child: Child, age: Int) -> Bool {
  age >= 0
    and ((every mark in child.marks { age < mark.age })
      or every mark in child.marks { age > mark.age })
}

// When a child is between these ages, inclusive.
fn span_of_ages(child: Child, first: Int, last: Int, schedule: Schedule) -> Span {
  schedule.span(schedule.timeline.day_at(child, first), schedule.timeline.day_at(child, last))
}

fn final_age(child: Child, timeline: Timeline) -> Int { timeline.age_on(child, timeline.last_day) }

// A figure's height at one moment. It changes evenly from each pin to the next.
pub data Pin { at: Duration, height: Height }

pub fn pins(child: Child, schedule: Schedule) -> List<Pin> {
  proved require schedule.timeline.has_marks_of(child)

  // The figure never shrinks.
  claim every j in 0..result.size {
    every i in 0..j {
      result[i].at < result[j].at and result[i].height <= result[j].height
    }
  }

  // It stands at each mark's height on that mark's day, and at its fitted height all through
  // each pause.
  claim every mark in child.marks {
    stands_at(result, schedule.held(schedule.timeline.day_of(child, mark)), mark.height)
  }

  claim every pause in schedule.pauses {
    day = pause.overtaking.day
    if child.stature_at(schedule.timeline.age(child, day)).height() is some(height) {
      stands_at(result, schedule.held(day), height)
    }
  }

  var ages = child.marks.map(mark => Int(mark.age))
  for age in 0..=max(typical.grown_up, child.last_mark().age) by height_step {
    invariant every mark in child.marks { ages.has(mark.age) }

    ages.push(age)
  }

  keys = key_ages(child, ages, schedule)
  pins = keys.map(((at, age)) => Pin { at, height: height_at(child, age) })
  prove every j in 0..keys.size {
    every i in 0..j { pins[i].height <= pins[j].height }
  } by {
    growth.never_shrinks(child, keys[i].1, keys[j].1)
  }

  prove every mark in child.marks { child.stature_at(mark.age) == :measured(mark.height) } by {
    growth.matches_marks(child, mark)
  }

  pins
}

spec fn stands_at(pins: [Pin], hold: Span, height: Height) -> Bool {
  pins.has(Pin { at: hold.start, height }) and pins.has(Pin { at: hold.end, height })
}

pub fn height_at(child: Child, age: typical.Age) -> Height {
  child.stature_at(age).height() else panic("anyone with an age is born")
}

// The moments at which to pin something about a child, with their age at each. Until their birth,
// they wait out of sight as a newborn.
pub fn key_ages(child: Child, ages: [Int], schedule: Schedule) -> List<(Duration, typical.Age)> {
  moments = schedule.key_moments(ages.map(age => schedule.timeline.day_at(child, age)))
  moments.map(((at, day)) => (at, max(schedule.timeline.age_on(child, day), 0)))
}
