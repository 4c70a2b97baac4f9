// The pencil marks on the doorframe, each of which appears on its day.
import markup
import time
import ./animation { Reel }
import ./figure
import ./growth { Child, Measurement }
import ./heights { Units }
import ./schedule { Schedule, Span }
import ./stage { Stage, label_gap, label_width, line_length }

const writing_time = 500ms

// In pixels. stage.stet has the widths of a column's parts.
const label_height = 10.0
const solid_thickness = 1.4
const dotted_thickness = 1.8
const line_overhang = 1.0  // A line's round ends stick out by less than this.

// One child's column of marks.
pub data Column {
  child: read Child,
  place: Size,
  stage: Stage,
  units: Units,
  schedule: read Schedule,
  reel: Reel,
}

// A child's marks at exactly one height, earliest first. They share any label.
type Level { marks: [Measurement], has_label: Bool }

pub fn Column.draw(self) -> Html {
  var drawn: List<Html> = [@reel.during([@once_made(@child.marks[0])], @name())]
  for level in @levels() {
    ticks = @ticks(level)
    tooltips = @tooltips(level)
    for at, mark in level.marks {
      drawn.push(@written_on_its_day(mark, tooltips[at], ticks[at]))
    }
  }

  color = animation.css(figure.look_at(@place).shirt)
  "<g fill='{color}' stroke='{color}' text-anchor='end' font-size='8'>{drawn}</g>"
}

// From the floor up. A level has a label if there's room for one above the last.
fn Column.levels(self) -> List<Level> {
  var levels = List<Level>(), last_label_y = F64.infinity()
  for marks in @child.marks.chunks_by(mark => mark.height) {
    y = @stage.y(marks[0].height)
    has_label = last_label_y - y >= label_height
    if has_label { last_label_y = y }
    levels.push(Level { marks, has_label })
  }

  levels
}

// What's seen of each mark: its line, and for the first to reach the level, any label.
fn Column.ticks(self, level: Level) -> List<Html> {
  var ticks = level.marks.map(mark => @line(mark))
  if level.has_label { ticks[0] = "{ticks[0]}{@label(level.marks[0])}" }
  ticks
}

// What pointing at each mark gives. The last covers the others, so it speaks for the whole level.
fn Column.tooltips(self, level: Level) -> List<Html> {
  var tooltips = level.marks[..level.marks.size - 1].map(mark => @tooltip([mark]))
  tooltips.push(@target(level))
  tooltips
}

// The mark stays from its day on, and the pencil for just a moment.
fn Column.written_on_its_day(self, mark: Measurement, tooltip: Html, tick: Html) -> Html {
  shown = @once_made(mark)
  written = @reel.during([shown], "{tooltip}{tick}")
  writing = @reel.during([Span { ..shown, end: shown.start + writing_time }], @pencil(mark))
  "<g id='mark-{mark.line}'>{written}</g>{writing}\n"
}

fn Column.once_made(self, mark: Measurement) -> Span {
  start = @schedule.hold(@schedule.timeline.day_at(@child, mark.age)).start
  Span { start, end: @schedule.length }
}

fn Column.line_left(self) -> F64 { @stage.column_x(@place) - line_length / 2.0 }
fn Column.line_right(self) -> F64 { @line_left() + line_length }

// A label goes beside its line, where no other line can cross it.
fn Column.label_right(self) -> F64 { @line_left() - label_gap }

// It runs up from the floor, below even a newborn's mark.
fn Column.name(self) -> Html {
  (x, y) = (@stage.column_x(@place) + 4.0, stage.floor - 10.0)
  top = min(35 * heights.centimeter, @child.marks[0].height - heights.centimeter)
  size = stage.font_size(@child.name, 12.0, y - @stage.y(top))
  """
    <text transform='translate({x} {y}) rotate(-90)' text-anchor='start' font-size='{size}'
      stroke='none'>{@child.name}</text>
    """
}

// A loose mark's day is only our choice, so neither its line nor its label may look like those of a
// day that the parent wrote.
fn Column.line(self, mark: Measurement) -> Html {
  (x, y) = (@line_left(), @stage.y(mark.height))
  if mark.loose is none { solid_line(x, y, line_length) } else { dotted_line(x, y, line_length) }
}

fn Column.label(self, mark: Measurement) -> Html {
  date = @child.date_at(mark.age)
  words = match @schedule.timeline.alignment {
    :date => "{time.month_names[date.month - 1][..3]} '{(date.year % 100).zero_pad(2)}"
    :age => "{(F64(mark.age) / 365.25).to_fixed(1)} y"
  }

  about = if mark.loose is none { "" } else { "~" }
  "<text x='{@label_right()}' y='{@stage.y(mark.height) + 3.0}' stroke='none'>{about}{words}</text>"
}

// `marks` are all of one height.
fn Column.tooltip(self, marks: [Measurement]) -> Html {
  dates = marks.map(mark => mark.loose?.words else @child.date_at(mark.age).text())
  "<title>{@child.name}, {dates.join(", ")}, {heights.show(marks[0].height, @units)}</title>"
}

// The tooltip for all the marks of a level. Unless that's a single solid line, it comes with
// unseen boxes, so that pointing at an earlier mark's label or between dots gives it too.
fn Column.target(self, level: Level) -> Html {
  tooltip = @tooltip(level.marks)
  if level.marks is [mark] and mark.loose is none { return tooltip }
  y = @stage.y(level.marks[0].height)
  line =
    unseen_box(@line_left() - line_overhang, @line_right() + line_overhang, y, dotted_thickness)
  label: Html = if level.has_label {
    unseen_box(@label_right() - label_width, @label_right(), y, label_height)
  } else {
    ""
  }

  "{tooltip}{line}{label}"
}

fn unseen_box(left: F64, right: F64, middle: F64, height: F64) -> Html {
  top = (middle - height / 2.0).round_to(2)
  "<rect x='{left}' y='{top}' width='{right - left}' height='{height}' fill='none' stroke='none' pointer-events='all'/>"
}

fn solid_line(left: F64, y: F64, length: F64) -> Html {
  "<path d='M{left} {y}h{length}' stroke-width='{solid_thickness}' stroke-linecap='round'/>"
}

pub fn dotted_line(left: F64, y: F64, length: F64) -> Html {
  "<path d='M{left} {y}h{length}' stroke-width='{dotted_thickness}' stroke-linecap='round' stroke-dasharray='0.1 3.6'/>"
}

// A pencil at the mark, and a level line from there to the top of the child's head.
fn Column.pencil(self, mark: Measurement) -> Html {
  (x, y) = (@line_right(), @stage.y(mark.height))
  """
    <path d='M{x} {y}H{@stage.place_x(@place)}' stroke-dasharray='2 4'/>
    <use href='#pencil' x='{x}' y='{y}'/>
    """
}

pub fn definitions() -> Html {
  """
    <defs><g id='pencil' transform='rotate(-50)' stroke='none'>
    <path d='M0 0L11-4V4Z' fill='#e8cfa6'/><path d='M0 0L5-2V2Z'/>
    <rect x='11' y='-4' width='32' height='8' fill='#f2b632'/>
    <rect x='43' y='-4' width='7' height='8' rx='2' fill='#e58b8b'/>
    </g></defs>
    """
}
