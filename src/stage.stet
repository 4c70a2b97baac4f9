// The kitchen: where everything stands, and the parts that never move. Positions are in pixels.
import markup
import ./heights { Height, Units, centimeter }

pub const height = 720
pub const floor = 620.0
pub const ceiling = 96.0  // The heading is above this.
pub const ink = "#3a302b"
pub const faint_ink = "#6d5c42"  // for small print

const door_left = 44.0
const trim = 20.0
pub const place_width = 176.0
const standard_door = 203 * centimeter

// A column of pencil marks has these four parts, from left to right.
const column_margin = 6.0
pub const label_width = 40.0  // enough for `~May '20`
pub const label_gap = 4.0
pub const line_length = 30.0
const column_width = column_margin + label_width + label_gap + line_length

pub type Stage {
  pub readonly width: F64,
  pub readonly pixels_per_meter: F64,
  places: Size,
  door_height: Height,
  visible_height: Height,
}

// Small children are seen from closer up, with the top of the door out of view.
pub fn Stage.new(places: Size, tallest: Height) -> Stage {
  door_height = max(standard_door, tallest + 15 * centimeter)
  visible_height = if tallest < 130 * centimeter {
    155 * centimeter
  } else {
    door_height * 108 / 100
  }

  pixels_per_meter = (floor - ceiling) / heights.meters(visible_height)
  var stage = Stage { width: 0.0, pixels_per_meter, places, door_height, visible_height }
  stage.width = max(stage.line_start() + place_width * F64(places) + 30.0, 960.0).round()
  stage
}

pub fn Stage.y(self, level: Height) -> F64 {
  (floor - heights.meters(level) * @pixels_per_meter).round_to(2)
}

// The wide side of the doorframe has a column of pencil marks for each place in line.
fn Stage.frame_left(self) -> F64 { door_left + 170.0 }
fn Stage.frame_right(self) -> F64 { @frame_left() + column_width * F64(@places) + 12.0 }

// The middle of a child's pencil lines, which end where their column does.
pub fn Stage.column_x(self, place: Size) -> F64 {
  @frame_left() + column_width * F64(place + 1) - line_length / 2.0
}

pub fn Stage.line_start(self) -> F64 { @frame_right() + 70.0 }

// The middle of a place in line.
pub fn Stage.place_x(self, place: Size) -> F64 {
  spacing = min((@width - 30.0 - @line_start()) / F64(@places), 1.3 * place_width)
  (@line_start() + spacing * (F64(place) + 0.5)).round()
}

// The largest size up to `wanted` at which bold `text` is likely to fit in `width`.
pub fn font_size(text: Str, wanted: F64, width: F64) -> F64 {
  ems = text.char_list().sum(char => if char.utf8_size() < 3 { 0.72 } else { 1.1 })
  min(wanted, width / ems).round_to(1)
}

pub fn Stage.room(self, units: Units) -> Html {
  """
    <rect width='{@width}' height='{height}' fill='#f4ead5'/>
    <rect y='{floor - 26.0}' width='{@width}' height='26' fill='#fffdf8' stroke='#dccfb4'/>
    {@door()}
    {@ruler(units)}
    <rect y='{floor}' width='{@width}' height='{F64(height) - floor}' fill='#e3c9a0'/>
    <rect y='{floor}' width='{@width}' height='4' fill='#c9a876'/>
    <rect width='{@width}' height='{ceiling}' fill='#fffdf8'/>
    """
}

fn Stage.door(self) -> Html {
  top = @y(@door_height)
  handle = @y(100 * centimeter)
  left = door_left - trim
  """
    <rect x='{left}' y='{top - trim}' width='{@frame_right() - left}' height='{floor - top + trim}'
      fill='#fffdf8' stroke='#cdbf9f' stroke-width='2'/>
    <g fill='#a9c0b4' stroke='#89a396' stroke-width='3'>
    <rect x='{door_left}' y='{top}' width='{@frame_left() - door_left}' height='{floor - top}'/>
    <rect x='{door_left + 28.0}' y='{top + 30.0}' width='114' height='{handle - top - 55.0}' rx='3'/>
    <rect x='{door_left + 28.0}' y='{handle + 25.0}' width='114' height='{floor - handle - 60.0}' rx='3'/>
    </g>
    <circle cx='{door_left + 16.0}' cy='{handle}' r='8' fill='#d9ad4f' stroke='#a87f2c' stroke-width='2'/>
    """
}

// A tick every 5 cm or 2 inches, with a number and a faint line across the wall at some of them.
fn Stage.ruler(self, units: Units) -> Html {
  (step, numbered) = if units is :cm { (5, 20) } else { (2, 12) }
  x = @frame_right()
  var ticks = List<Html>()
  for index in 1..=min(@door_height, @visible_height - 5 * centimeter) / (step * units.length) {
    count = index * step
    y = @y(count * units.length)
    ticks.push("<path d='M{x} {y}h6' stroke='#a8987a'/>")
    if count % numbered == 0 {
      label = if units is :cm { "{count} cm" } else { "{count / 12} ft" }
      ticks.push("<text x='{x + 10.0}' y='{y + 4.0}'>{label}</text>")
      ticks.push("<path d='M{x + 56.0} {y}H{@width}' stroke='#e7dabd'/>")
    }
  }

  "<g font-size='11' fill='#85765a'>{ticks}</g>"
}
