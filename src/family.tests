import ./samples { Line, family_of }

fn reasons(text: Str) -> List<(Int, Reason)> {
  family_of(text).set_aside.map(listed => (listed.entry.line, listed.reason))
}

const ann = "Ann, 2015-06-01, born\nAnn, 2020-06-01, 110\n"

test "children line up eldest first, whatever the order and case of the lines" {
  found = family_of("zoë, 2021-01-01, 96\nZOË, 2020-01-01, 88\nZoë, 2018-01-01, born\n{ann}")
  expect found.children.map(child => "{child.name} {child.marks.size}") == ["Ann 1", "Zoë 2"]
  expect found.set_aside.is_empty()
}

test "marks that can't be right by themselves" {
  born = time.Date { year: 2015, month: 6, day: 1 }
  expect reasons("{ann}Ann, 2015-05-31, 50") == [(3, :before_birth(born))]
  expect reasons("{ann}Ann, 2015-06-01, 50").is_empty()
  expect reasons("{ann}Ann, 2027-01-09, 148") == [(3, :in_the_future)]
  expect reasons("{ann}Ann, 2027-01-08, 148").is_empty()
  expect reasons("{ann}Ann, 2021-06-01, 45.5") == [(3, :impossible_height(2192))]
  expect reasons("{ann}Anne, 2021-06-01, 116") == [(3, :no_birth_date)]
  expect reasons("{ann}Ann, 2021-06-01") == [(3, :unreadable(:wrong_shape))]
}

test "a mark may be made at the age of 125, and no later" {
  expect reasons("Al, 1900-01-01, born\nAl, 2025-01-01, 170").is_empty()
  expect reasons("Al, 1900-01-01, born\nAl, 2025-01-02, 170")
    == [(1, :no_usable_marks), (2, :too_old)]
}

// The day on which a child's only mark is used.
fn day_for(born: Str, date: Str, height: Int) -> Text {
  child = family_of("Al, {born}, born\nAl, {date}, {height}").children[0]
  "{child.date_at(child.marks[0].age)}"
}

test "days before birth or after today aren't part of a period" {
  expect day_for("2015-06-21", "2015", 60) == "2015-09-25"
  expect day_for("2015-06-30", "Jun 2015", 50) == "2015-06-30"
  expect day_for("2015-06-01", each("2027", "Jan 2027"), 148) == "2027-01-04"
  expect day_for("2016-01-08", "age 11", 144) == "2027-01-08"
  expect day_for("2027-01-02", "2027", 50) == "2027-01-05"
  expect reasons("{ann}Ann, May 2015, 50") is [(3, :before_birth(_))]
  expect reasons("{ann}Ann, {each("Feb 2027", "age 12", "age 99999", "99999th birthday")}, 148")
    == [(3, :in_the_future)]
  expect reasons("Al, 2027-06-01, born\nAl, 2027, 50")
    == [(1, :no_usable_marks), (2, :in_the_future)]
}

test "a repeat has the same period, however it's written" {
  expect reasons("Al, 2015-01-01, born\nAl, age 5, 110\nAl, 2020, 110") == [(3, :repeats(2))]
  expect reasons("{ann}Ann, 2027, 148\nAnn, Jan 2027, 148") == [(4, :repeats(3))]
  expect reasons("Al, 2015-06-30, born\nAl, Jun 2015, 50\nAl, 2015-06-30, 50") == [(2, :repeats(3))]
}

test "an exact mark that's written twice is a repeat too" {
  expect reasons("{ann}Ann, 5th birthday, 110") == [(3, :repeats(2))]
}

test "a limit that's broken on the middle day is the reason, even for a repeat" {
  expect reasons("Al, 2015-01-01, born\nAl, age 0, 28\nAl, age 0, 28")
    == [(3, :impossible_height(182))]
  expect reasons("Al, 1899-01-02, born\nAl, 2024, 170\nAl, 2024, 170") == [(3, :too_old)]
}

test "birth dates that can't be used" {
  expect reasons("{ann}Ann, 2015-06-01, born").is_empty()
  expect reasons("{ann}Ann, 2016-06-01, born")
    == [(1, :two_birth_dates), (2, :two_birth_dates), (3, :two_birth_dates)]
  expect reasons("Ann, 1015-06-01, born\nAnn, 2020-06-01, 110")
    == [(1, :no_usable_marks), (2, :too_old)]
}

test "a mark that disagrees names the one that was kept" {
  [(3, :disagrees(found))] = reasons("{ann}Ann, 2020-12-01, 131") else panic("one disagreement")
  expect found.conflict == :too_fast and found.kept.line == 2
}

test "each mark is in a child's curve or is set aside, and never both" (lines: List<Line>) {
  list = entries.parse(samples.list_of(lines), :cm)
  found = review(list, samples.today)
  used = found.children.flat_map(child => child.marks.map(mark => mark.line))
  listed = found.set_aside.filter(each => each.entry.content is not :birth(_))
  expect (used + listed.map(each => each.entry.line)).sorted()
    == list.filter(entry => entry.content is not :birth(_)).map(entry => entry.line)
}

test "two files that were joined may each begin with a byte-order mark" {
  expect reasons("\u{feff}{ann}\u{feff}Ben, 2017-06-01, born\nBen, 2020-06-01, 95").is_empty()
}
