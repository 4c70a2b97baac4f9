// The pencil marks on the doorframe, each of which appears on its day.
import markup
import time
import ./animation { Reel }
import ./figure
import ./growth { Child, Measurement }
import ./heights { Units }
import ./schedule { Schedule, Span }
import ./stage { Stage }

const writing_time = 500ms
const label_height = 10.0

// One child's column of marks.
pub data Column { child: read Child, place: Size, stage: Stage, units: Units }

pub fn Column.draw(self, schedule: Schedule, reel: Reel) -> Html {
  var drawn = List<Html>(), last_label_y = F64.infinity()
  for index, mark in @child.marks {
    has_label = last_label_y - @stage.y(mark.height) >= label_height
    if has_label { last_label_y = @stage.y(mark.height) }
    start = schedule.hold(schedule.timeline.day_at(@child, mark.age)).start
    written = reel.during([Span { start, end: reel.length }], @tick(mark, has_label, schedule))
    writing = reel.during([Span { start, end: start + writing_time }], @pencil(mark))
    if index == 0 {
      drawn.push(reel.during([Span { start, end: reel.length }], @name()))
    }

    drawn.push("<g id='mark-{mark.line}'>{written}</g>{writing}\n")
  }

  color = animation.css(figure.look_at(@place).shirt)
  "<g fill='{color}' stroke='{color}' text-anchor='end' font-size='8'>{drawn}</g>"
}

// It runs up from the floor, below even a newborn's mark.
fn Column.name(self) -> Html {
  (x, y) = (@stage.column_x(@place) + 4.0, stage.floor - 10.0)
  top = min(35 * heights.centimeter, @child.marks[0].height - heights.centimeter)
  size = stage.font_size(@child.name, 12.0, y - @stage.y(top))
  """
    <text transform='translate({x} {y}) rotate(-90)' text-anchor='start' font-size='{size}'
      stroke='none'>{@child.name}</text>
    """
}

// The label goes beside the line, where no other line can cross it. The tooltip has it all.
// A loose mark's day is only our choice, so it mustn't look like one that the parent wrote.
fn Column.tick(self, mark: Measurement, has_label: Bool, schedule: Schedule) -> Html {
  (x, y) = (@stage.column_x(@place), @stage.y(mark.height))
  date = @child.date_at(mark.age)
  words = match schedule.timeline.alignment {
    :date => "{time.month_names[date.month - 1][..3]} '{(date.year % 100).zero_pad(2)}"
    :age => "{(F64(mark.age) / 365.25).to_fixed(1)} y"
  }

  about = if mark.loose is none { "" } else { "~" }
  label: Html = if has_label {
    "<text x='{x - 19.0}' y='{y + 3.0}' stroke='none'>{about}{words}</text>"
  } else {
    ""
  }

  (written, line) = if mark.loose is some(loose) {
    (loose.words, dotted_line(x - 15.0, y, 30))
  } else {
    (date.text(), solid_line(x - 15.0, y, 30))
  }

  """
    <title>{@child.name}, {written}, {heights.show(mark.height, @units)}</title>
    {line}{label}
    """
}

fn solid_line(left: F64, y: F64, length: Int) -> Html {
  "<path d='M{left} {y}h{length}' stroke-width='1.4' stroke-linecap='round'/>"
}

pub fn dotted_line(left: F64, y: F64, length: Int) -> Html {
  "<path d='M{left} {y}h{length}' stroke-width='1.8' stroke-linecap='round' stroke-dasharray='0.1 3.6'/>"
}

// A pencil at the mark, and a level line from there to the top of the child's head.
fn Column.pencil(self, mark: Measurement) -> Html {
  (x, y) = (@stage.column_x(@place) + 15.0, @stage.y(mark.height))
  """
    <path d='M{x} {y}H{@stage.place_x(@place)}' stroke-dasharray='2 4'/>
    <use href='#pencil' x='{x}' y='{y}'/>
    """
}

pub fn definitions() -> Html {
  """
    <defs><g id='pencil' transform='rotate(-50)' stroke='none'>
    <path d='M0 0L11-4V4Z' fill='#e8cfa6'/><path d='M0 0L5-2V2Z'/>
    <rect x='11' y='-4' width='32' height='8' fill='#f2b632'/>
    <rect x='43' y='-4' width='7' height='8' rx='2' fill='#e58b8b'/>
    </g></defs>
    """
}
