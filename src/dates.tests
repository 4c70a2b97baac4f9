import ./samples { date_of }

// The days that `text` stands for, for a child who was born on `birth`.
fn reading_of(text: Str, birth: Str = "2010-03-14") -> Text {
  date = parse(text) else return "unreadable"
  born = date_of(birth).day_number()
  period = date.period(born)
  first = time.Date.from_day_number(born + period.first)
  last = time.Date.from_day_number(born + period.last)
  if date.loose_words() is some(words) {
    expect words == text
    "{first} to {last}"
  } else {
    expect first == last
    "{first}"
  }
}

test "months and years" {
  expect reading_of(each("Aug 2014", "August 2014", "AUG  2014", "2014-08"))
    == "2014-08-01 to 2014-08-31"
  expect reading_of(each("feb 2016", "2016-02")) == "2016-02-01 to 2016-02-29"
  expect reading_of("Sept 2014") == "2014-09-01 to 2014-09-30"
  expect reading_of("2014") == "2014-01-01 to 2014-12-31"
}

test "ages" {
  expect reading_of(each("age 5", "AGE 5", "5 years", "5 Years")) == "2015-03-14 to 2016-03-13"
  expect reading_of(each("age 5½", "age 5 ½", "Age 5 1/2")) == "2015-09-14 to 2016-03-13"
  expect reading_of(each("18 months", "1 year 6 months")) == "2011-09-14 to 2011-10-13"
  expect reading_of(each("1 year", "age 1")) == "2011-03-14 to 2012-03-13"
  expect reading_of(each("2 years 1 month", "1 year 13 months")) == "2012-04-14 to 2012-05-13"
  expect reading_of("5 years 0 months") == "2015-03-14 to 2015-04-13"
  expect reading_of("age 0") == "2010-03-14 to 2011-03-13"
}

test "full dates and birthdays are exact" {
  expect reading_of(each("2015-03-14", "14 Mar 2015", "5th birthday", "5TH Birthday"))
    == "2015-03-14"
  expect ["1st", "3rd", "22nd"].map(count => reading_of("{count} birthday"))
    == ["2011-03-14", "2013-03-14", "2032-03-14"]
}

test "if a month lacks the day of birth, the age is reached on the 1st of the next" {
  expect reading_of("1st birthday", "2016-02-29") == "2017-03-01"
  expect reading_of("age 3", "2016-02-29") == "2019-03-01 to 2020-02-28"
  expect reading_of("5 months", "2019-08-31") == "2020-01-31 to 2020-02-29"
  expect reading_of("6 months", "2019-08-31") == "2020-03-01 to 2020-03-30"
}

test "dates that are unclear or don't exist" {
  text = each(
    "5/3/2019",
    "2019-02-29",
    "31 Apr 2019",
    "5 Ma 2019",
    "5 Mar 19",
    "",
    "5",
    "14",
    "20145",
    "+201",
    "Mar 21",
    "Mar +201",
    "Ma 2014",
    "Aug",
    "2014 Aug",
    "6/2022",
    "2014-13",
    "2014-8",
    "14-08",
    "+014-08",
    "5 birthday",
    "th birthday",
    "birthday",
    "age",
    "age -5",
    "age +5",
    "age 5.5",
    "age 51/2",
    "age ½",
    "age 5 1/4",
    "5½ years",
    "about 2014-08-16",
  )
  expect parse(text) is none
}

// The standard library counts whole months by the same rule, and `period` doesn't use that.
test "an age stands for just the days on which the child is that old" {
  count = each(0, 1, 3, 4)
  for born in date_of("2015-12-25").day_number()..=date_of("2017-01-05").day_number() {
    birth = time.Date.from_day_number(born)
    for (text, least, most) in [
      ("age {count}", 12 * count, 12 * count + 11),
      ("age {count}½", 12 * count + 6, 12 * count + 11),
      ("{count + 1} months", count + 1, count + 1),
      ("{count} years 11 months", 12 * count + 11, 12 * count + 11),
    ] {
      period = (parse(text) else panic("it's an age")).period(born)
      for age in [period.first - 1, period.first, period.last, period.last + 1] {
        months = birth.months_until(time.Date.from_day_number(born + age))
        expect period.has(age) == (age >= 0 and least <= months <= most)
      }
    }
  }
}

test "an age that's past the end of the calendar begins after any date" (born: time.DayNumber) {
  date = parse(each("age 10000", "4000000000 years 4000000000 months", "99999th birthday"))
  expect born + (date else panic("it's an age")).period(born).first
    > date_of("9999-12-31").day_number()
}

expect Period { first: 10, last: each(12, 13) }.middle() == 11

test "any text can be read" (text: Text, born: time.DayNumber) {
  if parse(text) is some(date) { _ = date.period(born) }
}
