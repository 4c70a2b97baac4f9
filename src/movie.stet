// Puts the movie together as one animated SVG. Its times and heights come from timing.stet.
import markup
import time
import ./animation { Key, Reel }
import ./captions
import ./figure
import ./growth { Child }
import ./heights { Units }
import ./pencil
import ./schedule { Pause, Schedule, Span }
import ./stage { Stage }
import ./timeline { Alignment }
import ./timing
import ./typical

// How every movie begins, which tells it from a file that mustn't be replaced.
pub const opening = "<svg id='movie'"

type Movie { children: [Child], schedule: Schedule, reel: Reel, stage: Stage, units: Units }
  claim every child in @children { @schedule.timeline.has_marks_of(child) }
  claim @reel.length == @schedule.length

// `children` are in the order that they stand in.
pub fn draw(children: [Child], alignment: Alignment, units: Units) -> Text {
  Movie(children, alignment, units).svg().xml() + "\n"
}

fn Movie.new(children: [Child], alignment: Alignment, units: Units) -> Movie {
  claim result.children == children
    and identical(result.schedule, timing.schedule_for(children, alignment))

  schedule = timing.schedule_for(children, alignment)
  timeline = schedule.timeline
  tallest = children
      .filter_map(child => timeline.stature_on(child, timeline.last_day).height())
      .max()
    else panic("someone has a mark on the last day")
  reel = Reel { length: schedule.length }
  Movie { children, schedule, reel, stage: Stage(children.size, tallest), units }
}

fn Movie.svg(self) -> Html {
  people = List.filled_by(@children.size, place => @person(place))
  marks = List.filled_by(@children.size, place => @column(place).draw())
  """
    <svg id='movie' xmlns='http://www.w3.org/2000/svg' viewBox='0 0 {@stage.width} {stage.height}'
      font-family='Verdana, DejaVu Sans, sans-serif' fill='{stage.ink}'>
    <title>Growing up by the doorframe</title>
    {@stage.room(@units)}
    {@heading()}
    {pencil.definitions()}
    {marks}
    {people}
    <g id='overtakings'>{@schedule.pauses.map(pause => @announcement(pause))}</g>
    </svg>
    """
}

fn Movie.column(self, place: Size) -> pencil.Column {
  pencil.Column {
    child: @children[place],
    place,
    stage: @stage,
    units: @units,
    schedule: @schedule,
    reel: @reel,
  }
}

fn Movie.person(self, place: Size) -> Html {
  child = @children[place]
  ages = timing.key_ages(child, typical.milestones, @schedule)
  body = figure.draw(@reel, figure.look_at(place), ages, timing.guesses(child, @schedule))
  grown = @reel.transformed(:scale, @height_keys(child), body)
  standing: Html =
    "<g id='figure-{place}' transform='scale({@stage.pixels_per_meter / 1000.0})'>{grown}</g>"
  present = @reel.during([timing.lifetime(child, @schedule)], "{standing}{@nameplate(place)}")
  "<g id='person-{place}' transform='translate({@stage.place_x(place)} {stage.floor})'>{present}</g>\n"
}

// A child's name, height and age, on the floor in front of them.
fn Movie.nameplate(self, place: Size) -> Html {
  child = @children[place]
  timeline = @schedule.timeline
  height = @ticker(day => captions.height(timeline.stature_on(child, day), @units))
  age = @ticker(day => if timeline.alignment is :date {
    captions.age(child, timeline.age_on(child, day))
  } else {
    ""
  })

  size = stage.font_size(child.name, 20.0, stage.place_width)
  color = animation.css(figure.look_at(place).shirt)
  """
    <g text-anchor='middle'>
    <text y='34' font-size='{size}' font-weight='bold' fill='{color}'>{child.name}</text>
    <g id='height-{place}' transform='translate(0 58)' font-size='15'>{height}</g>
    <g id='age-{place}' transform='translate(0 80)' font-size='13' fill='{stage.faint_ink}'>{age}</g>
    </g>
    """
}

// A banner, and a level line across the two heads.
fn Movie.announcement(self, pause: Pause) -> Html {
  overtaking = pause.overtaking
  (passer, passed) = (@children[overtaking.passer], @children[overtaking.passed])
  level = timing.height_at(passer, @schedule.timeline.age_on(passer, overtaking.day))
  y = @stage.y(level)
  left = @stage.place_x(min(overtaking.passer, overtaking.passed)) - 60.0
  right = @stage.place_x(max(overtaking.passer, overtaking.passed)) + 60.0
  color = animation.css(figure.look_at(overtaking.passer).shirt)
  words =
    captions.overtaking(passer.name, passed.name, overtaking.is_guess, @schedule.timeline.alignment)
  width = min(560.0, @stage.width - @stage.line_start() - 20.0)
  middle = ((left + right) / 2.0).clamp(
    @stage.line_start() + width / 2.0,
    @stage.width - width / 2.0 - 14.0,
  )
  shown: Html = """
    <path d='M{left} {y}H{right}' stroke='{color}' stroke-width='2' stroke-linecap='round'/>
    <path d='M{@stage.place_x(overtaking.passer)} {y - 28.0}l4 9 10 1-8 6 3 10-9-6-9 6 3-10-8-6 10-1z' fill='#f2b632'/>
    <g transform='translate({middle} {stage.ceiling + 10.0})'>
    <rect x='{-width / 2.0}' width='{width}' height='40' rx='20' fill='{color}'/>
    <text y='27' font-size='{stage.font_size(words, 20.0, width - 20.0)}' font-weight='bold' text-anchor='middle' fill='#fff'>{words}</text>
    </g>
    """
  @reel.during([pause.span], shown)
}

// Text that shows each day's caption while that day is on screen.
fn Movie.ticker(self, caption_on: fn(Int) -> Text) -> List<Html> {
  timeline = @schedule.timeline
  var spans = Map<Text, List<Span>>(), since = timeline.first_day, caption = caption_on(since)
  for day in timeline.first_day..=timeline.last_day {
    next = if day < timeline.last_day { caption_on(day + 1) } else { "" }
    if next == caption { continue }
    if caption != "" {
      spans.get_or_insert(caption, []).push(@schedule.span(since, day))
    }

    since = day + 1
    caption = next
  }

  spans.map((text, times) => @reel.during(times, "<text>{text}</text>"))
}

// The title, the legend, and the date or the age that the movie has reached.
fn Movie.heading(self) -> Html {
  is_by_date = @schedule.timeline.alignment is :date
  title = if is_by_date { "Growing up by the doorframe" } else { "Everyone at the same age" }
  years = @ticker(day => if is_by_date {
    "{time.Date.from_day_number(day).year}"
  } else {
    captions.shared_years(day)
  })

  months = @ticker(day => if is_by_date {
    captions.month(time.Date.from_day_number(day))
  } else {
    captions.shared_months(day)
  })

  progress = @schedule.key_moments([]).map(((at, day)) => Key { at, x: @share_done(day), y: 1.0 })
  bar = @reel.transformed(
    :scale,
    progress,
    "<rect y='{stage.ceiling - 4.0}' width='{@stage.width}' height='4' fill='#c9a876'/>",
  )
  """
    <text x='24' y='44' font-size='26' font-family='Georgia, DejaVu Serif, serif'>{title}</text>
    {@legend()}
    <g id='clock' text-anchor='end'>
    <g transform='translate({@stage.width - 24.0} 48)' font-size='34' font-weight='bold'>{years}</g>
    <g transform='translate({@stage.width - 24.0} 73)' font-size='16' fill='{stage.faint_ink}'>{months}</g>
    </g>
    {bar}
    """
}

// It explains guesses, and dotted lines if there are any.
fn Movie.legend(self) -> Html {
  guesses: Html = """
    <circle cx='32' cy='67' r='7' fill='#f3eee6' stroke='{stage.faint_ink}' stroke-dasharray='4 3'/>
    <text x='47' y='72' font-size='13' fill='{stage.faint_ink}'>A pale, dashed figure is a guess, from before their first mark or after their last.</text>
    """
  if @children.all(child => child.marks.all(mark => mark.loose is none)) { return guesses }
  """
    <g transform='translate(0 -5)'>{guesses}</g>
    <g stroke='{stage.faint_ink}'>{pencil.dotted_line(25.0, 80.0, 15.0)}</g>
    <text x='47' y='84' font-size='13' fill='{stage.faint_ink}'>A dotted line is a mark with only a month, a year or an age, so its day is an estimate.</text>
    """
}

fn Movie.share_done(self, day: Int) -> F64 {
  timeline = @schedule.timeline
  F64(day - timeline.first_day + 1) / F64(timeline.last_day - timeline.first_day + 1)
}

// A figure is 1,000 units tall, so scaling it by its height in meters puts it in millimeters.
fn Movie.height_keys(self, child: Child) -> List<Key> {
  proved require @schedule.timeline.has_marks_of(child)

  timing.pins(child, @schedule).map(pin => {
    meters = heights.meters(pin.height)
    Key { at: pin.at, x: meters, y: meters }
  })
}
