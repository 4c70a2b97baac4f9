import ./samples { Line, family_of }

fn reasons(text: Str) -> List<(Int, Reason)> {
  family_of(text).set_aside.map(listed => (listed.entry.line, listed.reason))
}

const ann = "Ann, 2015-06-01, born\nAnn, 2020-06-01, 110\n"

test "children line up eldest first, whatever the order and case of the lines" {
  found = family_of("zoë, 2021-01-01, 96\nZOË, 2020-01-01, 88\nZoë, 2018-01-01, born\n{ann}")
  expect found.children.map(child => "{child.name} {child.marks.size}") == ["Ann 1", "Zoë 2"]
  expect found.set_aside.is_empty()
}

test "marks that can't be right by themselves" {
  born = time.Date { year: 2015, month: 6, day: 1 }
  expect reasons("{ann}Ann, 2015-05-31, 50") == [(3, :before_birth(born))]
  expect reasons("{ann}Ann, 2015-06-01, 50").is_empty()
  expect reasons("{ann}Ann, 2027-01-09, 148") == [(3, :in_the_future)]
  expect reasons("{ann}Ann, 2027-01-08, 148").is_empty()
  expect reasons("{ann}Ann, 2021-06-01, 45.5") == [(3, :impossible_height(2192))]
  expect reasons("{ann}Anne, 2021-06-01, 116") == [(3, :no_birth_date)]
  expect reasons("{ann}Ann, 2021-06-01") == [(3, :unreadable(:wrong_shape))]
}

test "a mark may be made at the age of 125, and no later" {
  expect reasons("Al, 1900-01-01, born\nAl, 2025-01-01, 170").is_empty()
  expect reasons("Al, 1900-01-01, born\nAl, 2025-01-02, 170")
    == [(1, :no_usable_marks), (2, :too_old)]
}

test "birth dates that can't be used" {
  expect reasons("{ann}Ann, 2015-06-01, born").is_empty()
  expect reasons("{ann}Ann, 2016-06-01, born")
    == [(1, :two_birth_dates), (2, :two_birth_dates), (3, :two_birth_dates)]
  expect reasons("Ann, 1015-06-01, born\nAnn, 2020-06-01, 110")
    == [(1, :no_usable_marks), (2, :too_old)]
}

test "a mark that disagrees names the one that was kept" {
  [(3, :disagrees(found))] = reasons("{ann}Ann, 2020-12-01, 131") else panic("one disagreement")
  expect found.conflict == :too_fast and found.kept.line == 2
}

test "each mark is in a child's curve or is set aside, and never both" (lines: List<Line>) {
  list = entries.parse(samples.list_of(lines), :cm)
  found = review(list, samples.today)
  used = found.children.flat_map(child => child.marks.map(mark => mark.line))
  listed = found.set_aside.filter(each => each.entry.content is not :birth(_))
  expect (used + listed.map(each => each.entry.line)).sorted()
    == list.filter(entry => entry.content is not :birth(_)).map(entry => entry.line)
}

test "two files that were joined may each begin with a byte-order mark" {
  expect reasons("\u{feff}{ann}\u{feff}Ben, 2017-06-01, born\nBen, 2020-06-01, 95").is_empty()
}
