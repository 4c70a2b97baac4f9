import ./player { Player }
import ./samples { Kids, Line, family_of, siblings }

// What a movie was made from, which tells a test where and when to look.
pub data Plan { children: List<Child>, schedule: Schedule, stage: Stage, end: Duration }

// When the child at that place in line reaches that age.
pub fn Plan.time_at(self, place: Size, age: Int) -> Duration {
  @schedule.hold(@schedule.timeline.day_at(@children[place], age)).start
}

// Makes the movie of a list that has a usable mark, and reads it back.
pub fn play(list: Str, alignment: Alignment = :date, units: Units = :cm) -> (Plan, Player) {
  children = family_of(list).children
  movie = Movie(children, alignment, units)
  plan = Plan { children, schedule: movie.schedule, stage: movie.stage, end: movie.reel.length }
  (plan, Player(movie.svg().xml()))
}

// Heights and births.

fn check_heights(list: Str, alignment: Alignment) {
  if family_of(list).children.is_empty() { return }
  (plan, screen) = play(list, alignment)
  for place, child in plan.children {
    expect screen.key_heights(place).is_sorted()
    for mark in child.marks {
      at = plan.time_at(place, mark.age)
      expect screen.shows("figure-{place}", at)
      expect screen.height(place, at).is_near(F64(mark.height) / 1e6, 0.000001)

      // Its pencil mark appears then, level with the top of the head.
      expect screen.shows_mark(mark.line, at)
        and (at == 0s or not screen.shows_mark(mark.line, at - 10us))
      expect screen.level_of_mark(mark.line).is_near(screen.top_of(place, at), 0.01)
    }
  }
}

test "figures match their marks and never shrink" { check_heights(siblings, each(Alignment.all)) }

test "any figures match their marks and never shrink" (lines: List<Line>, alignment: Alignment) {
  set_time_limit(120s)
  check_heights(samples.list_of(lines), alignment)
}

test "a figure is as tall as the ruler says" {
  (units, height) = each((Units.cm, "120 cm"), (Units.inches, "4 ft"))
  (plan, screen) = play("Ann, 2010-01-01, born\nAnn, 2017-01-01, {height}", :date, units)
  expect screen.top_of(0, plan.end).is_near(screen.level_of_tick(height), 0.01)
}

test "by date, nobody appears before their birth" {
  (plan, screen) = play(siblings)
  birth = plan.time_at(1, 0)
  expect screen.shows("figure-0", 0s)
  expect not screen.shows("figure-1", each(0s, birth - 1ms)) and screen.shows("figure-1", birth)
  expect not screen.words("movie", birth - 1ms).any(text => text.contains("Ben"))
}

test "by age, everyone is there from the start" {
  (_, screen) = play(siblings, :age)
  expect screen.shows(each("figure-0", "figure-1"), 0s)
}

// Guesses.

fn check_guesses(list: Str, alignment: Alignment) {
  if family_of(list).children.is_empty() { return }
  (plan, screen) = play(list, alignment)
  timeline = plan.schedule.timeline
  for place, child in plan.children {
    (first, last) = (child.marks[0].age, child.last_mark().age)
    final = timeline.age_on(child, timeline.last_day)
    for age in [0, first - 1, first, (first + last) / 2, last, last + 1, final] {
      if age < 0 or not (timeline.first_day <= timeline.day_at(child, age) <= timeline.last_day) {
        continue
      }

      at = plan.time_at(place, age)
      is_guess = age < first or age > last
      expect screen.finish(place, at) == if is_guess { :sketched } else { :solid }
      expect screen.words("height-{place}", at).map(text => text.contains("a guess")) == [is_guess]
    }
  }
}

test "any guess is sketched and captioned as one" (lines: List<Line>, alignment: Alignment) {
  set_time_limit(120s)
  check_guesses(samples.list_of(lines), alignment)
}

test "a guess is pale and dashed in every color of clothes" {
  var list = ""
  for place in 0..7 {
    list.add("{place}, 2020-01-01, born\n{place}, 2020-01-03, 50\n")
  }

  check_guesses(list, :date)
}

// Heights and guesses together.

test "any figure is there just from birth, and follows its curve" (
  kids: Kids,
  alignment: Alignment,
) {
  set_time_limit(120s)
  list = samples.list_of_kids(kids)
  check_heights(list, alignment)
  check_guesses(list, alignment)
  (plan, screen) = play(list, alignment)
  timeline = plan.schedule.timeline
  for place, child in plan.children {
    birth = if alignment is :date { child.born } else { 0 }
    arrival = plan.schedule.hold(max(birth, timeline.first_day)).start
    expect screen.shows("figure-{place}", arrival) and screen.shows("figure-{place}", plan.end)
    if birth > timeline.first_day {
      expect not screen.shows("figure-{place}", 0s)
        and not screen.shows("figure-{place}", arrival - 10us)
    }

    for day in max(birth, timeline.first_day)..=timeline.last_day by 97 {
      fitted = F64(timing.height_at(child, day - birth)) / 1e6
      expect screen.height(place, plan.schedule.hold(day).start).is_near(fitted, 0.001)
    }
  }
}

// All that moves in a movie: its figures, their nameplates and its banners.
fn action(list: Str, alignment: Alignment) -> Text {
  (_, rest) = draw(family_of(list).children, alignment, :cm).cut_text("<g id='person-0'")
  rest else panic("there's a child")
}

test "a loose mark counts as made on its chosen day, for heights, guesses and pauses" {
  loose = siblings.replace("2011-01-01", "12 months").replace("2024-12-01", "2024")
  exact = siblings.replace("2011-01-01", "2011-01-16").replace("2024-12-01", "2024-07-01")
  alignment = each(Alignment.all)
  expect action(loose, alignment) == action(exact, alignment)
  expect action(loose, alignment).contains("Ben overtakes Ann")
  check_heights(loose, alignment)
  check_guesses(loose, alignment)
}

// Overtakings.

test "everything stands still while an overtaking is announced" {
  (plan, screen) = play(siblings)
  Span { start, end } = plan.schedule.pauses[0].span
  expect screen.words("overtakings", each(start - 1ms, end)).is_empty()
  expect screen.height(1, start - 100ms) < screen.height(0, start - 100ms)
  for at in [start, start + 1s, end - 1ms] {
    expect screen.words("overtakings", at) == ["Ben overtakes Ann!"]
    expect screen.words("clock", at) == screen.words("clock", start)
    expect screen.height(1, at) > screen.height(0, at)
    for place in 0..2 {
      expect screen.height(place, at).is_near(screen.height(place, start), 1e-7)
    }
  }
}

test "overtakings on one day are announced in turn" {
  parents =
    "Mum, 1980-01-01, born\nMum, 2020-01-01, 130\nDad, 1980-01-01, born\nDad, 2020-01-01, 130"
  (_, screen) = play("{siblings}\n{parents}")
  banners = screen.banners()
  expect banners[0].end == banners[1].start
  expect screen.words("overtakings", banners[0].start + 1s) == ["Ann overtakes Mum? (a guess)"]
  expect screen.words("overtakings", banners[1].start + 1s) == ["Ann overtakes Dad? (a guess)"]
}

test "an overtaking that rests on a guess says so" {
  (plan, screen) = play("{siblings}\nGran, 1950-01-01, born\nGran, 2015-01-01, 158")
  at = plan.schedule.pauses[1].span.start
  expect screen.words("overtakings", at) == ["Ben overtakes Gran? (a guess)"]
}

// The years before Ben's birth go by quickly, and Dad has no mark near the end of them.
test "a grown-up doesn't pass another on screen without an overtaking" {
  list = """
    Mum, 1960-01-01, born
    Mum, 1980-01-01, 170.3
    Mum, 2020-01-01, 172.3
    Dad, 1960-01-01, born
    Dad, 1980-01-01, 170
    Dad, 2000-01-01, 171
    Dad, 2020-01-01, 172
    Ben, 2000-01-01, born
    Ben, 2001-01-01, 70
    """
  (plan, screen) = play(list)
  expect screen.banners().is_empty()
  for age in typical.years(20)..=typical.years(60) by 100 {
    at = plan.time_at(0, age)
    expect screen.height(0, at) > screen.height(1, at)
  }
}

// Finds the overtakings from the rule in NOTES.md, without the timeline's help.
fn expected_banners(plan: Plan) -> List<(Int, Size, Size, Text)> {
  timeline = plan.schedule.timeline
  is_by_date = timeline.alignment is :date
  var found = List<(Int, Size, Size, Text)>()
  for passer, ours in plan.children {
    for passed, theirs in plan.children {
      if passer == passed { continue }
      var was_behind = false, change: (Int, Bool)? = none
      for day in timeline.first_day..=timeline.last_day {
        our = ours.stature_at(if is_by_date { day - ours.born } else { day })
        their = theirs.stature_at(if is_by_date { day - theirs.born } else { day })
        lead = (our.height() else continue) - (their.height() else continue)
        change = if lead <= 0 {
          none
        } else {
          change else (day, our is :guessed(_) or their is :guessed(_))
        }

        if lead.abs() < 1_000 { continue }
        if was_behind and change is some((since, is_guess)) {
          event =
            "{ours.name} overtakes {theirs.name}{if is_by_date { "" } else { " at this age" }}"
          found.push((since, passer, passed, event + if is_guess { "? (a guess)" } else { "!" }))
        }

        was_behind = lead < 0
      }
    }
  }

  found.sorted()
}

test "any overtaking stops the movie for 2.5 seconds, and nothing else has a banner" (
  kids: Kids,
  alignment: Alignment,
) {
  set_time_limit(120s)
  (plan, screen) = play(samples.list_of_kids(kids), alignment)
  banners = screen.banners()
  expected = expected_banners(plan)
  expect banners.map(banner => banner.words) == expected.map(each => each.3)
  for index, banner in banners {
    (day, passer, passed, _) = expected[index]
    expect (banner.end - banner.start - 2500ms).abs() <= 1us

    // A microsecond is allowed for the rounding of times.
    (start, end) = (banner.start + 2us, banner.end - 2us)
    expect plan.schedule.hold(day).start < start and end < plan.schedule.hold(day).end
    expect screen.words("overtakings", start) == [banner.words]
    expect screen.words("clock", start) == screen.words("clock", end)
    expect screen.height(passer, start) > screen.height(passed, start)
    for place in 0..plan.children.size {
      expect screen.height(place, start) == screen.height(place, end)
    }
  }
}

// The words on screen.

test "the captions on the day of a mark" {
  (date_plan, by_date) = play(siblings, :date)
  at = date_plan.time_at(0, date_plan.children[0].marks[1].age)
  expect by_date.words("clock", at) == ["2015", "January"]
  expect by_date.words("person-0", at) == ["Ann", "108 cm", "age 5"]
  expect by_date.words("person-0", at - 1ms) == ["Ann", "108 cm", "age 4"]
  expect by_date.words("person-1", 0s).is_empty()

  (age_plan, by_age) = play(siblings, :age, :inches)
  at_five = age_plan.time_at(0, age_plan.children[0].marks[1].age)
  expect by_age.words("clock", at_five) == ["Age 5", "and 0 months"]
  expect by_age.words("person-0", at_five) == ["Ann", "3 ft 7 in"]
  expect by_age.words("person-0", 0s) == ["Ann", "1 ft 8 in? (a guess)"]
}

test "a name can't add markup" {
  name = "<script>'&\""
  (plan, screen) = play("{name}, 2020-01-01, born\n{name}, 2020-01-01, 50")
  expect screen.words("person-0", 0s)[0] == name
  expect not draw(plan.children, :date, :cm).contains("<script")
}

test "the legend explains dotted lines just if one is drawn" {
  (line, is_drawn) =
    each(("Ben, age 7½, 127", true), ("Ben, age 7½, 170", false), ("Ben, 7th birthday, 123", false))
  (_, screen) = play("{siblings}\n{line}", each(Alignment.all))
  expect screen.words("movie", 0s).any(text => text.starts_with("A dotted line")) == is_drawn
  expect screen.words("movie", 0s).any(text => text.starts_with("A pale, dashed figure"))
}

// The still frame.

test "a viewer that can't animate shows the last frame" {
  (plan, screen) = play(siblings)
  still = screen.still()
  expect still.words("clock", 0s) == ["2025", "January"]
  expect still.words("person-0", 0s) == ["Ann", "156 cm", "age 15"]
  expect still.words("person-1", 0s) == ["Ben", "160 cm? (a guess)", "age 13"]
  expect still.finish(0, 0s) == :solid and still.finish(1, 0s) == :sketched
  expect still.words("overtakings", 0s).is_empty()
  expect plan.children.all(child => child.marks.all(mark => still.shows_mark(mark.line, 0s)))
}

test "any movie's still frame is its last" (lines: List<Line>, alignment: Alignment) {
  set_time_limit(120s)
  list = "{samples.list_of(lines)}\nDi, 2024-01-01, born\nDi, 2024-06-01, 65"
  (_, screen) = play(list, alignment)
  expect screen.still_frame_faults() == []
}
