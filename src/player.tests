// Reads a finished SVG back as a browser would, so that tests can ask what's on screen at a time.
import html

// An element, with the position of its parent. `text` is what it directly holds.
type Node { tag: html.Tag, parent: Size?, text: Text = "", animations: List<Track> = [] }

// A transform's values are written out as its attribute would be, as in `scale(1 2)`.
type Track {
  attribute: Text,
  times: List<F64>,
  values: List<Text>,
  seconds: F64,
  is_discrete: Bool,
}

pub type Player { nodes: List<Node> }

pub fn Player.new(svg: Str) -> Player {
  var nodes = List<Node>(), open = List<Size>()
  for token in html.tokens(svg) {
    match token {
      :start(tag) if tag.name.starts_with("animate") => {
        nodes[open[open.size - 1]].animations.push(Track(tag))
      }
      :start(tag) => {
        nodes.push(Node { tag, parent: open.last() })
        if not tag.is_self_closing { open.push(nodes.size - 1) }
      }
      :end(_) => { _ = open.pop() }
      :text(text) => if open.last() is some(at) { nodes[at].text += text }
      :comment(_) => {}
    }
  }

  // Everything stays in step.
  lengths = nodes.flat_map(node => node.animations.map(track => track.seconds))
  expect lengths.all(seconds => seconds == lengths[0])
  Player { nodes }
}

fn attribute(tag: html.Tag, name: Str) -> Str { tag.get(name) else panic("there's no {name}") }
fn number(text: Str) -> F64 { text.to_float() else panic("{text} isn't a number") }

fn Track.new(tag: html.Tag) -> Track {
  seconds = number(attribute(tag, "dur").trim_suffix("s"))
  times = attribute(tag, "keytimes").split(';').map(time => number(time) * seconds)
  values = attribute(tag, "values").split(';').map(value => {
    if tag.get("type") is some(transform) { "{transform}({value})" } else { copy value }
  })

  is_discrete = tag.get("calcmode") == "discrete"
  expect tag.get("repeatcount") == "indefinite"

  // A browser ignores an animation that breaks these rules.
  expect times.size == values.size and times[0] == 0.0 and times.is_sorted()
  expect is_discrete or times.last() == seconds
  Track { attribute: attribute(tag, "attributename"), times, values, seconds, is_discrete }
}

// Key times are rounded, so a key counts from a microsecond before its time.
fn Track.index_at(self, at: Duration) -> Int {
  @times.partition_point(time => time <= at.float_seconds() + 0.000001) - 1
}

const not_numeric = ascii_set_where(byte => not byte.is_digit() and byte != '.' and byte != '-')

fn numbers_in(value: Str) -> List<F64> {
  value.split_in(not_numeric).filter(part => not part.is_empty()).map(part => number(part))
}

// The numbers in a value that changes evenly from each key to the next.
fn Track.numbers_at(self, at: Duration) -> List<F64> {
  expect not @is_discrete
  index = @index_at(at)
  from = numbers_in(@values[index])
  end = @times.get(index + 1) else return from
  to = numbers_in(@values[index + 1])
  share = (at.float_seconds() - @times[index]) / (end - @times[index])
  List.filled_by(from.size, each => from[each] + (to[each] - from[each]) * share)
}

// An attribute that switches between values, or stays at one.
fn Player.own_style(self, index: Size, name: Str, at: Duration) -> Text? {
  node = @nodes[index]
  if node.animations.first_where(track => track.attribute == name) is some(track) {
    expect track.is_discrete
    return track.values[track.index_at(at)]
  }

  copy try node.tag.get(name)
}

// The same, as an element has it or inherits it.
fn Player.style(self, index: Size, name: Str, at: Duration) -> Text? {
  @own_style(index, name, at) else @style(try @nodes[index].parent, name, at)
}

fn Player.find(self, id: Str) -> Size {
  @nodes.find_where(node => node.tag.get("id") == id) else panic("there's no {id}")
}

fn Player.is_displayed(self, index: Size, at: Duration) -> Bool {
  node = @nodes[index]
  if @own_style(index, "display", at) == "none" { return false }
  if node.parent is some(parent) { @is_displayed(parent, at) } else { true }
}

pub fn Player.shows(self, id: Str, at: Duration) -> Bool { @is_displayed(@find(id), at) }

pub fn Player.has(self, id: Str) -> Bool { @nodes.any(node => node.tag.get("id") == id) }

pub fn Player.shows_mark(self, line: Int, at: Duration) -> Bool {
  @is_displayed(@find("mark-{line}") + 1, at)
}

fn Player.is_inside(self, index: Size, ancestor: Size) -> Bool {
  index == ancestor or (@nodes[index].parent is some(parent) and @is_inside(parent, ancestor))
}

// The elements of one kind inside the one with that id.
fn Player.all_inside(self, id: Str, kind: Str) -> List<Size> {
  group = @find(id)
  var found = List<Size>()
  for index in group..@nodes.size {
    if not @is_inside(index, group) { break }
    if @nodes[index].tag.name == kind { found.push(index) }
  }

  found
}

// The text that's on screen inside an element.
pub fn Player.words(self, id: Str, at: Duration) -> List<Text> {
  @all_inside(id, "text").filter(index => @is_displayed(index, at)).map(index => @nodes[index].text)
}

pub fn Player.tooltip(self, id: Str) -> Text { @nodes[@all_inside(id, "title")[0]].text }

// Whether a pencil mark is a row of dots with clear gaps between them, and not a solid line.
pub fn Player.is_dotted(self, line: Int) -> Bool {
  path = @all_inside("mark-{line}", "path")[0]
  dashes = numbers_in(@style(path, "stroke-dasharray", 0s) else return false)
  width = number(@style(path, "stroke-width", 0s) else "1")
  expect @style(path, "stroke-linecap", 0s) == "round"
  expect dashes.size == 2 and dashes[0] < width and dashes[1] >= 1.5 * width
  true
}

// A sketch is pale, with a dashed outline that's dark enough to see. Anything between is unclear.
pub type Finish = solid | sketched | unclear

pub fn Player.finish(self, place: Size, at: Duration) -> Finish {
  // The mouth is the one shape that looks the same in both.
  parts = @all_inside("figure-{place}", "path").filter(part => @style(part, "stroke", at) != "none")
  expect parts.size == 7
  finishes = parts.map(part => @finish_of(part, at))
  if finishes.all(finish => finish == finishes[0]) { finishes[0] } else { :unclear }
}

fn Player.finish_of(self, part: Size, at: Duration) -> Finish {
  is_filled_pale = is_pale(@style(part, "fill", at) else return :unclear)
  opacity = number(@style(part, "stroke-opacity", at) else "1")
  if opacity == 0.0 and not is_filled_pale { return :solid }

  dashes = numbers_in(@style(part, "stroke-dasharray", at) else "")
  is_dashed = opacity == 1.0
    and not is_pale(@style(part, "stroke", at) else return :unclear)
    and number(@style(part, "stroke-width", at) else "1") >= 2.0
    and dashes.size == 2
    and dashes.all(length => length >= 5.0)
  if is_dashed and is_filled_pale { :sketched } else { :unclear }
}

// Whether each channel of #rrggbb is at least three quarters of the way to white.
fn is_pale(color: Str) -> Bool {
  expect color.size == 7
  color.bytes[1..].chunks(2).all(digits => digits.parse_digits(16) is some(level) and level >= 0xc0)
}

// The heights in meters that a figure moves through, one for each key.
pub fn Player.key_heights(self, place: Size) -> List<F64> {
  @growth(place).values.map(value => even_scale(numbers_in(value)))
}

fn Player.growth(self, place: Size) -> read Track {
  @nodes[@find("figure-{place}") + 1].animations[0]
}

fn even_scale(scales: [F64]) -> F64 {
  expect scales.size == 2 and scales[0] == scales[1]
  scales[1]
}

// In meters.
pub fn Player.height(self, place: Size, at: Duration) -> F64 {
  even_scale(@growth(place).numbers_at(at))
}

// How many heads tall a figure is. A head is drawn 100 units tall, and a figure 1,000.
pub fn Player.heads_tall(self, place: Size, at: Duration) -> F64 {
  hair = @all_inside("figure-{place}", "path")[5]
  10.0 / even_scale(@nodes[@parent_of(@parent_of(hair))].animations[0].numbers_at(at))
}

// The corners of a figure's body. Each is rounded, so it's written between two other points.
pub fn Player.corners(self, place: Size, at: Duration) -> List<(F64, F64)> {
  @all_inside("figure-{place}", "path")[..5].flat_map(part => {
    @nodes[part].animations[0].numbers_at(at).chunks(6).map(points => (points[2], points[3]))
  })
}

// How far the top of a figure's head is from the top of the picture, in pixels.
pub fn Player.top_of(self, place: Size, at: Duration) -> F64 {
  floor = numbers_in(attribute(@nodes[@find("person-{place}")].tag, "transform"))[1]
  scale = numbers_in(attribute(@nodes[@find("figure-{place}")].tag, "transform"))[0]
  floor - 1000.0 * scale * @height(place, at)
}

// The same, for a pencil mark.
pub fn Player.level_of_mark(self, line: Int) -> F64 {
  numbers_in(attribute(@nodes[@all_inside("mark-{line}", "path")[0]].tag, "d"))[1]
}

// The same, for the tick on the ruler that has this label.
pub fn Player.level_of_tick(self, label: Str) -> F64 {
  text = @nodes.find_where(node => node.text == label) else panic("there's no {label}")
  numbers_in(attribute(@nodes[text - 1].tag, "d"))[1]
}

// Part of the picture, in pixels.
pub data Area { left: F64, top: F64, right: F64, bottom: F64 }

pub fn Area.touches(self, other: Area) -> Bool {
  @left <= other.right and other.left <= @right and @top <= other.bottom and other.top <= @bottom
}

// The areas of one kind of element in a pencil mark: `text` for its label, or `path` for its line.
pub fn Player.areas(self, line: Int, kind: Str) -> List<Area> {
  @all_inside("mark-{line}", kind).map(index => @area_of(index))
}

// The tooltip of the topmost shape at a point, among those of these pencil marks. Pointing goes
// through the gaps of a dotted line, and through a shape with no paint unless it asks not to.
pub fn Player.point_at(self, lines: [Int], x: F64, y: F64, at: Duration) -> Text? {
  point = Area { left: x, top: y, right: x, bottom: y }
  shapes = lines.flat_map(
    line => ["path", "text", "rect"].flat_map(kind => @all_inside("mark-{line}", kind))
  )
  for index in reverse shapes.sorted() {
    area = @area_of(index)
    if not area.touches(point) or not @is_displayed(index, at) { continue }
    tag = @nodes[index].tag
    if tag.get("fill") == "none" and tag.get("pointer-events") != "all" { continue }
    if tag.get("stroke-dasharray") is some(dashes) {
      along = (x - area.left) / numbers_in(dashes).sum()
      if along - along.floor() > 0.5 { continue }
    }

    title = @nodes[@parent_of(index)..].first_where(node => node.tag.name == "title")
    return title?.text
  }

  none
}

fn Player.area_of(self, index: Size) -> Area {
  node = @nodes[index]
  if node.tag.name == "path" {
    [x, y, length] = numbers_in(attribute(node.tag, "d")) else panic("it's a level line")
    edge = number(attribute(node.tag, "stroke-width")) / 2.0
    return Area { left: x - edge, top: y - edge, right: x + length + edge, bottom: y + edge }
  }

  (x, y) = (number(attribute(node.tag, "x")), number(attribute(node.tag, "y")))
  if node.tag.name == "rect" {
    (width, height) = (number(attribute(node.tag, "width")), number(attribute(node.tag, "height")))
    return Area { left: x, top: y, right: x + width, bottom: y + height }
  }

  size = number(@style(index, "font-size", 0s) else panic("it has a size"))
  width = size * node.text.char_list().sum(char => ems(char))
  left = match @style(index, "text-anchor", 0s) else "start" {
    "start" => x
    "middle" => x - width / 2.0
    else => x - width
  }

  Area { left, top: y - size, right: left + width, bottom: y + 0.24 * size }
}

// A label's characters are no wider than this in Verdana or DejaVu Sans.
table ems(char: Char) -> F64 {
  ' ' or '.' or '\'' => 0.37
  '~' or 'A'..='Z'   => 0.87
  else               => 0.64
}

// When each banner comes and goes, with its words.
pub data Banner { start: Duration, end: Duration, words: Text }

pub fn Player.banners(self) -> List<Banner> {
  @all_inside("overtakings", "text").map(text => {
    track = @nodes[@parent_of(@parent_of(text))].animations[0]
    expect track.attribute == "display" and track.values == ["none", "inline", "none"]
    Banner {
      start: duration(track.times[1]),
      end: duration(track.times[2]),
      words: @nodes[text].text,
    }
  })
}

fn Player.parent_of(self, index: Size) -> Size { @nodes[index].parent else panic("it's inside") }

fn duration(seconds: F64) -> Duration {
  1us * ((seconds * 1e6).round().to_int() else panic("it's a time"))
}

// The attributes that a viewer without animation shows differently from the movie's end.
pub fn Player.still_frame_faults(self) -> List<Text> {
  @nodes.flat_map(
    node => node.animations
      .filter(track => node.tag.get(track.attribute) != track.values[track.values.size - 1])
      .map(track => track.attribute)
  )
}

// The movie as a viewer without animation shows it.
pub fn Player.still(self) -> Player {
  Player { nodes: @nodes.map(node => Node { ..node, animations: [] }) }
}
