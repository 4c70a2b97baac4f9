import ./player { Player }
import ./samples { Line, family_of, siblings }

fn play(movie: Movie) -> Player { Player(movie.svg().xml()) }

fn Movie.time_at(self, place: Size, age: Int) -> Duration {
  @schedule.hold(@day_at(@children[place], age)).start
}

fn check_heights(list: Str, alignment: Alignment) {
  children = family_of(list).children
  if children.is_empty() { return }
  movie = Movie(children, alignment, :cm)
  screen = play(movie)
  for place, child in children {
    expect screen.key_heights(place).is_sorted()
    for mark in child.marks {
      at = movie.time_at(place, mark.age)
      expect screen.shows("figure-{place}", at)
      expect screen.height(place, at).is_near(F64(mark.height) / 1e6, 0.000001)
    }
  }
}

test "figures match their marks and never shrink" { check_heights(siblings, each(Alignment.all)) }

test "any figures match their marks and never shrink" (lines: List<Line>, alignment: Alignment) {
  set_time_limit(120s)
  check_heights(samples.list_of(lines), alignment)
}

test "by date, nobody appears before their birth" {
  children = family_of(siblings).children
  movie = Movie(children, :date, :cm)
  screen = play(movie)
  birth = movie.time_at(1, 0)
  expect screen.shows("figure-0", 0s)
  expect not screen.shows("figure-1", each(0s, birth - 1ms)) and screen.shows("figure-1", birth)
}

test "by age, everyone is there from the start" {
  children = family_of(siblings).children
  expect play(Movie(children, :age, :cm)).shows(each("figure-0", "figure-1"), 0s)
}
