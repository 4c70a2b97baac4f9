import ./samples { family_of, siblings }
import ./timeline { Alignment }

fn schedule_of(list: Str, alignment: Alignment) -> Schedule {
  children = family_of(list).children
  Schedule(children, Timeline(children, alignment))
}

test "the movie stands still on the day of an overtaking" {
  schedule = schedule_of(siblings, each(Alignment.all))
  [pause] = schedule.pauses else panic("there's one")
  day = pause.overtaking.day
  expect pause.span.end - pause.span.start == 2500ms and schedule.hold(day) == pause.span
  expect schedule.key_moments([])[2..4] == [(pause.span.start, day), (pause.span.end, day)]
}

test "overtakings on one day each get a pause" {
  parents =
    "Mum, 1980-01-01, born\nMum, 2020-01-01, 130\nDad, 1980-01-01, born\nDad, 2020-01-01, 130"
  pauses = schedule_of("{siblings}\n{parents}", :date).pauses
  expect pauses.size == 5
  expect pauses[0].overtaking.day == pauses[1].overtaking.day
  expect pauses[0].span.end == pauses[1].span.start
}

test "years in which nobody is growing go by quickly" {
  expect 55s < schedule_of("Gran, 1950-01-01, born\nGran, 2020-01-01, 160", :age).length < 60s
}

test "a movie of a single day" {
  schedule = schedule_of("Ann, 2020-01-01, born\nAnn, 2020-01-01, 50", :age)
  expect schedule.key_moments([-1, 0, 1]) == [(0s, 0), (6s, 0)]
  expect schedule.span(-5, 5) == Span { start: 0s, end: 6s }
}
