const reel = Reel { length: 10s }

fn span(start: Int, end: Int) -> Span { Span { start: 1s * start, end: 1s * end } }
fn during(spans: [Span]) -> Text { reel.during(spans, "").text() }

expect during([span(2, 5)]).contains("keyTimes='0;0.2;0.5' values='none;inline;none'")

expect during([span(0, 5), span(8, 10)])
  .contains("keyTimes='0;0.5;0.8' values='inline;none;inline'")

expect during([span(0, 0), span(10, 10)]).contains("keyTimes='0' values='none'")

test "without animation, the last frame is shown" {
  expect during([span(2, 10)]).starts_with("<g display='inline'>")
  expect during([span(0, 9), span(10, 10)]).starts_with("<g display='none'>")

  keys = [Key { at: 0s, x: 0.5, y: 0.5 }, Key { at: 10s, x: 1.234567, y: 2.0 }]
  grown = reel.transformed(:scale, keys, "").text()
  expect grown.starts_with("<g transform='scale(1.234567 2)'>")
  expect grown.contains("keyTimes='0;1' values='0.5 0.5;1.234567 2'")
}
