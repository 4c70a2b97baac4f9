// Puts the movie together as one animated SVG.
import markup
import ./animation { Key, Reel }
import ./figure
import ./growth { Child }
import ./heights { Height, Units }
import ./schedule { Schedule, Span }
import ./stage { Stage }
import ./timeline { Alignment, Timeline }
import ./typical

// Between its marks, a figure's height is pinned to its curve this often, in days.
const height_step = 10

type Movie { children: [Child], schedule: Schedule, reel: Reel, stage: Stage, units: Units }

// `children` are in the order that they stand in.
pub fn draw(children: [Child], alignment: Alignment, units: Units) -> Text {
  Movie(children, alignment, units).svg().xml() + "\n"
}

fn Movie.new(children: [Child], alignment: Alignment, units: Units) -> Movie {
  timeline = Timeline(children, alignment)
  schedule = Schedule(children, timeline)
  tallest = children
      .filter_map(child => timeline.stature_on(child, timeline.last_day).height())
      .max()
    else panic("someone has a mark on the last day")
  reel = Reel { length: schedule.length }
  Movie { children, schedule, reel, stage: Stage(children.size, tallest), units }
}

fn Movie.svg(self) -> Html {
  people = List.filled_by(@children.size, place => @person(place))
  """
    <svg xmlns='http://www.w3.org/2000/svg' viewBox='0 0 {@stage.width} {stage.height}'
      font-family='Verdana, DejaVu Sans, sans-serif' fill='{stage.ink}'>
    <title>Growing up by the doorframe</title>
    {@stage.room(@units)}
    {people}
    </svg>
    """
}

// When a child is between these ages, inclusive.
fn Movie.span(self, child: Child, first_age: Int, last_age: Int) -> Span {
  @schedule.span(@day_at(child, first_age), @day_at(child, last_age))
}

fn Movie.day_at(self, child: Child, age: Int) -> Int { @schedule.timeline.day_at(child, age) }

fn Movie.final_age(self, child: Child) -> Int {
  @schedule.timeline.age_on(child, @schedule.timeline.last_day)
}

// The moments at which to pin something about a child, with their age at each. Until their birth,
// they wait out of sight as a newborn.
fn Movie.key_ages(self, child: Child, ages: [Int]) -> List<(Duration, typical.Age)> {
  moments = @schedule.key_moments(ages.map(age => @day_at(child, age)))
  moments.map(((at, day)) => (at, max(@schedule.timeline.age_on(child, day), 0)))
}

fn Movie.person(self, place: Size) -> Html {
  child = @children[place]
  body = figure.draw(@reel, figure.look_at(place), @key_ages(child, typical.milestones))
  grown = @reel.transformed(:scale, @height_keys(child), body)
  standing: Html =
    "<g id='figure-{place}' transform='scale({@stage.pixels_per_meter / 1000.0})'>{grown}</g>"
  present = @reel.during([@span(child, 0, @final_age(child))], standing)
  "<g id='person-{place}' transform='translate({@stage.place_x(place)} {stage.floor})'>{present}</g>\n"
}

// A figure is 1,000 units tall, so scaling it by its height in meters puts it in millimeters.
fn Movie.height_keys(self, child: Child) -> List<Key> {
  var ages = child.marks.map(mark => Int(mark.age))
  for age in 0..=typical.grown_up by height_step { ages.push(age) }
  @key_ages(child, ages).map(((at, age)) => {
    meters = heights.meters(height_at(child, age))
    Key { at, x: meters, y: meters }
  })
}

fn height_at(child: Child, age: typical.Age) -> Height {
  child.stature_at(age).height() else panic("anyone with an age is born")
}
