fn through(points: [(Coordinate, Coordinate)]) -> Spline {
  var spline = Spline.new(Point { x: points[0].0, y: points[0].1 })
  for (x, y) in points[1..] { spline.extend_to(Point { x, y }) }
  spline
}

expect through([(5, 7)]).at(each(0, 5, 9)) == 7

test "points in a straight line give that line" {
  line = through([(0, 0), (100, 300_000), (400, 1_200_000)])
  x = 25 * each(0..=16)
  expect (line.at(x) - 3_000 * x).abs() <= 3
}

test "the curve has no corner at a point" {
  curve = through([(0, 0), (10_000, 90_000_000), (30_000, 120_000_000), (35_000, 160_000_000)])
  x = each(10_000, 30_000)
  step_before = curve.at(x) - curve.at(x - 1)
  step_after = curve.at(x + 1) - curve.at(x)
  expect step_before > 0 and (step_after - step_before).abs() < step_before / 100
}

test "the curve stays level between equal points, and doesn't overshoot them" {
  curve = through([(0, 0), (10, 1_000), (100, 1_000), (110, 5_000)])
  expect curve.at(each(10..=100)) == 1_000
}

test "any rising points can be joined" (steps: List<(u8, u16)>) {
  var spline = Spline.new(Point { x: 0, y: 0 })
  for (run, rise) in steps {
    spline.extend_to(Point { x: spline.last().x + 1 + run, y: spline.last().y + rise })
  }

  for x in 0..=spline.last().x { expect spline.at(x - 1) <= spline.at(x) }
}
