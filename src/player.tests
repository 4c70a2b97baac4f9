// Reads a finished SVG back as a browser would, so that tests can ask what's on screen at a time.
import html

// An element, with the position of its parent. `text` is what it directly holds.
type Node { tag: html.Tag, parent: Size?, text: Text = "", animations: List<Track> = [] }
type Track { attribute: Text, times: List<F64>, values: List<Text> }

pub type Player { nodes: List<Node> }

pub fn Player.new(svg: Str) -> Player {
  var nodes = List<Node>(), open = List<Size>()
  for token in html.tokens(svg) {
    match token {
      :start(tag) if tag.name.starts_with("animate") => {
        nodes[open[open.size - 1]].animations.push(Track(tag))
      }
      :start(tag) => {
        nodes.push(Node { tag, parent: open.last() })
        if not tag.is_self_closing { open.push(nodes.size - 1) }
      }
      :end(_) => { _ = open.pop() }
      :text(text) => if open.last() is some(at) { nodes[at].text += text }
      :comment(_) => {}
    }
  }

  Player { nodes }
}

fn attribute(tag: html.Tag, name: Str) -> Str { tag.get(name) else panic("there's no {name}") }
fn number(text: Str) -> F64 { text.to_float() else panic("{text} isn't a number") }

fn Track.new(tag: html.Tag) -> Track {
  seconds = number(attribute(tag, "dur").trim_suffix("s"))
  times = attribute(tag, "keytimes").split(';').map(time => number(time) * seconds)
  values = attribute(tag, "values").split(';').map(value => copy value)

  // A browser ignores an animation that breaks these rules.
  expect times.size == values.size and times[0] == 0.0 and times.is_sorted()
  expect tag.get("calcmode") == "discrete" or times.last() == seconds
  Track { attribute: attribute(tag, "attributename"), times, values }
}

// Key times are rounded, so a key counts from a microsecond before its time.
fn Track.index_at(self, at: Duration) -> Int {
  @times.partition_point(time => time <= at.float_seconds() + 0.000001) - 1
}

fn Player.find(self, id: Str) -> Size {
  @nodes.find_where(node => node.tag.get("id") == id) else panic("there's no {id}")
}

fn Player.is_displayed(self, index: Size, at: Duration) -> Bool {
  node = @nodes[index]
  for track in node.animations {
    if track.attribute == "display" and track.values[track.index_at(at)] == "none" { return false }
  }

  if node.parent is some(parent) { @is_displayed(parent, at) } else { true }
}

pub fn Player.shows(self, id: Str, at: Duration) -> Bool { @is_displayed(@find(id), at) }

pub fn Player.has(self, id: Str) -> Bool { @nodes.any(node => node.tag.get("id") == id) }

pub fn Player.shows_mark(self, line: Int, at: Duration) -> Bool {
  @is_displayed(@find("mark-{line}") + 1, at)
}

fn Player.is_inside(self, index: Size, ancestor: Size) -> Bool {
  index == ancestor or (@nodes[index].parent is some(parent) and @is_inside(parent, ancestor))
}

// The text that's on screen inside an element.
pub fn Player.words(self, id: Str, at: Duration) -> List<Text> {
  group = @find(id)
  var found = List<Text>()
  for index in group..@nodes.size {
    if not @is_inside(index, group) { break }
    if @nodes[index].tag.name == "text" and @is_displayed(index, at) {
      found.push(@nodes[index].text)
    }
  }

  found
}

pub fn Player.is_sketched(self, place: Size, at: Duration) -> Bool {
  outline = @nodes[@find("figure-{place}") + 2].animations[0]
  expect outline.attribute == "stroke-opacity"
  outline.values[outline.index_at(at)] == "1"
}

// The heights in meters that a figure moves through, one for each key.
pub fn Player.key_heights(self, place: Size) -> List<F64> {
  @growth(place).values.map(value => number(value.cut(' ').0))
}

fn Player.growth(self, place: Size) -> read Track {
  @nodes[@find("figure-{place}") + 1].animations[0]
}

// In meters.
pub fn Player.height(self, place: Size, at: Duration) -> F64 {
  track = @growth(place)
  keys = @key_heights(place)
  index = track.index_at(at)
  end = track.times.get(index + 1) else return keys[index]
  share = (at.float_seconds() - track.times[index]) / (end - track.times[index])
  keys[index] + (keys[index + 1] - keys[index]) * share
}
