import ./movie { play }
import ./samples { Kids }
import ./timeline { Alignment }

test "with age, the head takes up less of the body and the legs more" {
  for at in 1..typical.milestones.size {
    younger = build_at(typical.milestones[at - 1])
    older = build_at(typical.milestones[at])
    expect older.head < younger.head and older.hip_height > younger.hip_height
  }
}

test "at any age, the soles are on the floor and the body is below the top of the head" (age: Age) {
  corners = Part.all.flat_map(part => build_at(age).shapes(part).flat_map(shape => shape))
  expect corners.all(corner => -1000.0 < corner.y <= 0.0) and corners.any(corner => corner.y == 0.0)
}

test "in the movie, a baby who's under four heads tall grows into an adult of nearly seven" {
  (plan, screen) = play("Ann, 2000-01-01, born\nAnn, 2025-01-01, 165", :age)
  expect 3.0 < screen.heads_tall(0, 0s) < 4.0
  expect 6.5 < screen.heads_tall(0, plan.end) < 7.0
}

test "in any movie, each figure has the proportions of its own age" (
  kids: Kids,
  alignment: Alignment,
) {
  set_time_limit(120s)
  (plan, screen) = play(samples.list_of_kids(kids), alignment)
  days = plan.schedule.timeline
  for place, child in plan.children {
    birth = if alignment is :date { child.born } else { 0 }
    for age in typical.milestones.map(age => Int(age))
        + [days.first_day - birth, days.last_day - birth] {
      if age < 0 or not (days.first_day <= birth + age <= days.last_day) { continue }
      at = plan.schedule.hold(birth + age).start
      build = build_at(age)
      expect screen.heads_tall(place, at).is_near(1000.0 / build.head, 0.001)

      // Corners are written in whole units.
      expected = Part.all.flat_map(part => build.shapes(part).flat_map(shape => shape))
      corners = screen.corners(place, at)
      expect corners.size == expected.size
      for index, (x, y) in corners {
        expect x.is_near(expected[index].x, 0.51) and y.is_near(expected[index].y, 0.51)
      }
    }
  }
}
