import ./movie { play }
import ./samples { Crowd, family_of, siblings }
import ./timeline { Alignment }

test "a pencil mark appears on its day and stays, unless it was set aside" {
  (plan, screen) = play("{siblings}\nAnn, 2016-01-01, 141", each(Alignment.all))
  for place, child in plan.children {
    for mark in child.marks {
      at = plan.time_at(place, mark.age)
      expect not screen.shows_mark(mark.line, at - 1ms) and screen.shows_mark(mark.line, at)
      expect screen.shows_mark(mark.line, plan.end)
    }
  }

  expect screen.has("mark-10") and not screen.has("mark-11")
}

test "a loose mark is dotted, with a ~ in its label and the parent's words in its tooltip" {
  (alignment, labels) =
    each((Alignment.date, "~Jul '17, Jan '19, ~Aug '20"), (Alignment.age, "~7.5 y, 9.0 y, ~10.6 y"))
  list = "{siblings}\nAnn, Age 7, 122\nAnn, 9th birthday, 131\nAnn, august 2020, 139"
  (plan, screen) = play(list, alignment)
  lines = [11, 12, 13]
  expect lines.map(line => screen.is_dotted(line)) == [true, false, true]
  expect lines.flat_map(line => screen.words("mark-{line}", plan.end)).join(", ") == labels
  expect lines.map(line => screen.tooltip("mark-{line}"))
    == ["Ann, Age 7, 122.0 cm", "Ann, 2019-01-01, 131.0 cm", "Ann, august 2020, 139.0 cm"]
}

// Labels.

test "a pencil mark has a label if there's room, and always a tooltip" {
  (plan, screen) = play("{siblings}\nAnn, 2015-02-01, 108.5")
  expect screen.words("mark-3", plan.end) == ["Jan '15"]
  expect screen.words("mark-11", plan.end).is_empty()
  expect screen.tooltip("mark-11") == "Ann, 2015-02-01, 108.5 cm"
}

test "a child who's measured often still gets labels" {
  (plan, screen) = play(samples.quarterly(), each(Alignment.all))
  labels = plan.children[0].marks.flat_map(mark => screen.words("mark-{mark.line}", plan.end))
  expect labels.size == 16
}

test "any mark has a label just if it's clear of the last one" (
  crowd: Crowd,
  alignment: Alignment,
) {
  set_time_limit(120s)
  (plan, screen) = play(samples.list_of_crowd(crowd), alignment)
  for child in plan.children {
    var labeled = F64.infinity()
    for mark in child.marks {
      level = screen.level_of_mark(mark.line)
      has_label = screen.words("mark-{mark.line}", plan.end).size == 1
      expect has_label == (labeled - level >= 10.0)
      if has_label { labeled = level }
    }
  }
}

test "no label touches another, a pencil line or the door" (crowd: Crowd, alignment: Alignment) {
  set_time_limit(120s)
  (plan, screen) = play(samples.list_of_crowd(crowd), alignment)
  marks = plan.children.flat_map(child => copy child.marks)
  labels = marks.flat_map(mark => screen.areas(mark.line, "text"))
  lines = marks.flat_map(mark => screen.areas(mark.line, "path"))
  for at, label in labels {
    expect not (labels[..at] + lines).any(other => other.touches(label))
    expect label.left > 216.0  // The door ends here.
  }
}

// Tooltips.

test "pointing at a height gives both of its dates, once both marks are made" {
  list =
    "Maya, 2005-03-14, born\nMaya, 2020-03-14, 162\nMaya, 2021-03-14, 164\nMaya, 2022-03-14, 164"
  (plan, screen) = play(list, each(Alignment.all))
  (x, y) = (plan.stage.column_x(0), screen.level_of_mark(3))
  between = plan.time_at(0, plan.children[0].marks[1].age + 100)
  expect screen.point_at([2, 3, 4], x, y, between) == "Maya, 2021-03-14, 164.0 cm"
  expect screen.point_at([2, 3, 4], x, y, plan.end) == "Maya, 2021-03-14, 2022-03-14, 164.0 cm"
}

test "any part of a finished line or label gives all of its height's dates" (crowd: Crowd) {
  set_time_limit(120s)
  list = samples.list_of_crowd(crowd)
  rows = list.lines().map(line => line.split_text(", ").list())
  (plan, screen) = play(list)
  for child in plan.children {
    lines = child.marks.map(mark => mark.line)
    for mark in child.marks {
      own = rows[mark.line - 1]
      dates = rows.filter(row => row[0] == own[0] and row[2] == own[2]).map(row => row[1])
      expected = "{own[0]}, {dates.join(", ")}, {(F64(mark.height) / 1e4).to_fixed(1)} cm"
      for area in screen.areas(mark.line, "path") + screen.areas(mark.line, "text") {
        for x in [area.left + 1.0, area.left + 3.0, area.right - 1.0] {
          y = (area.top + area.bottom) / 2.0
          expect screen.point_at(lines, x, y, plan.end) == expected
        }
      }
    }
  }
}

test "hundreds of equal heights take no more room than different ones, give or take a tenth" {
  [equal, rising] = [0, 1].map(gain => {
    marks = List.filled_by(600, at => {
      "Al, {time.Date.from_day_number(10 * at)}, {1_600 + gain * at / 2}.{gain * at % 2 * 5} mm"
    })

    movie.draw(family_of("Al, 1940-01-01, born\n{marks.join("\n")}").children, :date, :cm)
  }) else panic("there are two")

  expect equal.count("id='mark-") == 600 and equal.size * 10 < rising.size * 11
}
