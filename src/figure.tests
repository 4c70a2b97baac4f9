test "with age, the head takes up less of the body and the legs more" {
  for at in 1..typical.milestones.size {
    younger = build_at(typical.milestones[at - 1])
    older = build_at(typical.milestones[at])
    expect older.head < younger.head and older.hip_height > younger.hip_height
  }
}

test "at any age, the soles are on the floor and the body is below the top of the head" (age: Age) {
  corners = Part.all.flat_map(part => build_at(age).shapes(part).flat_map(shape => shape))
  expect corners.all(corner => -1000.0 < corner.y <= 0.0) and corners.any(corner => corner.y == 0.0)
}
