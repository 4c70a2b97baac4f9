import time
import ./samples { family_of, siblings }

fn day_in_words(day: Int) -> Text { "{time.Date.from_day_number(day)}" }

fn overtakings_in(list: Str, alignment: Alignment) -> List<Overtaking> {
  children = family_of(list).children
  Timeline(children, alignment).overtakings(children)
}

test "by date, it runs from the first birth to the last mark, and skips a parent's childhood" {
  timeline =
    Timeline(family_of("{siblings}\nMum, 1980-01-01, born\nMum, 2020-01-01, 165").children, :date)
  expect day_in_words(timeline.first_day) == "2010-01-01"
    and day_in_words(timeline.last_day) == "2025-01-01"
}

test "by age, everyone starts at birth" {
  children = family_of(siblings).children
  timeline = Timeline(children, :age)
  expect timeline.first_day == 0 and timeline.last_day == children[0].last_mark().age
  expect timeline.stature_on(children[each(0, 1)], 0) is :guessed(_)
}

test "a younger brother overtakes by date, and much sooner by age" {
  [by_date] = overtakings_in(siblings, :date) else panic("there's one")
  expect by_date.passer == 1 and by_date.passed == 0 and not by_date.is_guess
  expect "2023-06-01" < day_in_words(by_date.day) < "2024-06-01"

  [by_age] = overtakings_in(siblings, :age) else panic("there's one")
  expect by_age.passer == 1 and years(1) < by_age.day < years(4)
}

test "passing someone after their last mark is a guess" {
  found = overtakings_in("{siblings}\nGran, 1950-01-01, born\nGran, 2015-01-01, 158", :date)
  expect found.map(each => (each.passer, each.passed, each.is_guess))
    == [(2, 1, false), (2, 0, true)]
}

test "a tie or a hair's breadth isn't an overtaking, but each real change of lead is" {
  expect lead_takings([0, 0, 5_000]).is_empty()
  expect lead_takings([-5_000, 0, 0, -5_000]).is_empty()
  expect lead_takings([-5_000, 300, -300, 300, 5_000]) == [3]
  expect lead_takings([-1_000, 1_000, -999, 1_000, -1_000, 0, 1_000]) == [1, 6]
}

// The leads on either side of each edge in the rule.
const telling_leads = [-1_000, -999, 0, 1, 999, 1_000]

test "a lead is taken once each time, on the day that it turns positive for good" (
  picks: List<u8>,
) {
  leads = picks.map(pick => telling_leads[pick % 6])
  var expected = List<Int>()
  for at in 1..leads.size {
    was_behind = leads[..at].last_where(past => past.abs() >= 1_000) == -1_000
    gets_ahead = leads[at..].first_where(next => next <= 0 or next >= 1_000) == 1_000
    if was_behind and leads[at - 1] <= 0 and gets_ahead { expected.push(at) }
  }

  expect lead_takings(leads) == expected
}

test "by date, it opens two years before the first mark" {
  timeline = Timeline(family_of("Ann, 2010-01-01, born\nAnn, 2015-01-01, 108").children, :date)
  expect day_in_words(timeline.first_day) == "2013-01-01"
}
