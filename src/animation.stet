// SVG's own animation elements. Each one lasts for the whole movie and repeats, so all stay in
// step.
//
// `Html` won't interpolate into an <animate>, so this module alone uses `markup.any_html`. It takes
// only numbers, cases and finished Html, so no text from the parent's list can get in unescaped.
import markup
import ./schedule { Span }

pub data Reel { length: Duration }

// Shows `content` only during `spans`, which are in order and don't overlap. A viewer that can't
// animate shows the movie's last frame, here and in the other functions.
pub fn Reel.during(self, spans: [Span], content: Html) -> Html {
  switch = @switch("display", spans, "inline", "none")
  display: Literal = if @lasts_to_end(spans) { "inline" } else { "none" }
  "<g display='{display}'>{switch}{content}</g>"
}

// A color as 0xRRGGBB.
pub type Color = Int where 0 <= it <= 0xffffff

pub fn css(color: Color) -> Text { "#{color.hex(6)}" }

// Fills `content` with the color `inside` during `spans`, and otherwise with `outside`.
pub fn Reel.filled(self, spans: [Span], inside: Color, outside: Color, content: Html) -> Html {
  switch = @switch("fill", spans, css(inside), css(outside))
  "<g fill='{css(if @lasts_to_end(spans) { inside } else { outside })}'>{switch}{content}</g>"
}

// Outlines `content` only during `spans`. Chromium won't animate a stroke to `none`, so this
// changes its opacity.
pub fn Reel.outlined(self, spans: [Span], color: Color, content: Html) -> Html {
  switch = @switch("stroke-opacity", spans, "1", "0")
  opacity = if @lasts_to_end(spans) { 1 } else { 0 }
  "<g stroke='{css(color)}' stroke-opacity='{opacity}'>{switch}{content}</g>"
}

fn Reel.lasts_to_end(self, spans: [Span]) -> Bool {
  spans.any(span => span.start < span.end and span.end >= @length)
}

fn Reel.switch(self, attribute: Literal, spans: [Span], inside: Str, outside: Str) -> Html {
  var keys: List<(Duration, Text)> = [(0s, outside)]
  for span in spans {
    if span.start >= span.end { continue }
    if keys[keys.size - 1].0 == span.start { _ = keys.pop() }
    keys.push((span.start, inside))
    if span.end < @length { keys.push((span.end, outside)) }
  }

  @element("animate attributeName='{attribute}' calcMode='discrete'", keys)
}

pub type Transform = scale | translate

// A transform's two numbers at one moment. The first key is at 0 and the last is at the reel's end.
pub data Key { at: Duration, x: F64, y: F64 }

// Changes the transform of `content` evenly from each key to the next.
pub fn Reel.transformed(self, transform: Transform, keys: [Key], content: Html) -> Html {
  values = keys.map(key => (key.at, "{key.x.round_to(6)} {key.y.round_to(6)}"))
  change = @element("animateTransform attributeName='transform' type='{transform.name}'", values)
  "<g transform='{transform.name}({values[values.size - 1].1})'>{change}{content}</g>"
}

pub data Corner { x: F64, y: F64 }

// Some closed shapes at one moment. Every key of a path has the same numbers of shapes and corners.
pub data ShapeKey { at: Duration, shapes: List<List<Corner>> }

// A path with rounded corners, which changes evenly from each key to the next.
pub fn Reel.path(self, keys: [ShapeKey], radius: F64) -> Html {
  values = keys.map(key => (key.at, key.shapes.map(shape => rounded(shape, radius)).join("")))
  "<path d='{values[values.size - 1].1}'>{@element("animate attributeName='d'", values)}</path>"
}

fn rounded(corners: [Corner], radius: F64) -> Text {
  var path = ""
  for at, corner in corners {
    entry = toward(corner, corners[(at - 1).floor_mod(corners.size)], radius)
    exit = toward(corner, corners[(at + 1) % corners.size], radius)
    path.add("{if at == 0 { "M" } else { "L" }}{entry.pair()}Q{corner.pair()} {exit.pair()}")
  }

  path + "Z"
}

// Goes `distance` along an edge, but not past its middle.
fn toward(start: Corner, end: Corner, distance: F64) -> Corner {
  share = min(distance / (end.x - start.x).hypot(end.y - start.y), 0.5)
  Corner { x: start.x + (end.x - start.x) * share, y: start.y + (end.y - start.y) * share }
}

fn Corner.pair(self) -> Text { "{@x.to_fixed(0)} {@y.to_fixed(0)}" }

fn Reel.element(self, head: Str, keys: [(Duration, Text)]) -> Html {
  seconds = @length.float_seconds()
  times =
    keys.map(key => (key.0.float_seconds() / seconds).round_to(9).without_exponent()).join(";")
  values = keys.map(key => key.1).join(";")
  markup.any_html(
    "<{head} dur='{seconds}s' repeatCount='indefinite' keyTimes='{times}' values='{values}'/>"
  )
}
