// When each day of the timeline is on screen, including the pauses.
import ./growth { Child }
import ./timeline { Overtaking, Timeline }
import ./typical

const day_length = 6ms  // A year takes a little over two seconds.
const quiet_day_length = 400us
const opening = 1s
const pause_length = 2500ms
const closing = 5s

// From `start` up to `end`, both counted from the start of the movie.
pub data Span { start: Duration, end: Duration }

pub data Pause { overtaking: Overtaking, span: Span }

pub type Schedule {
  pub readonly timeline: Timeline,
  pub readonly pauses: List<Pause>,
  pub readonly length: Duration,
  holds: List<Span>,  // one for each day
}

pub fn Schedule.new(children: [Child], timeline: Timeline) -> Schedule {
  overtakings = timeline.overtakings(children)
  var holds = List<Span>(), pauses = List<Pause>(), now = 0s
  for day in timeline.first_day..=timeline.last_day {
    start = now
    if day == timeline.first_day { now += opening }
    while overtakings.get(pauses.size) is some(overtaking) and overtaking.day == day {
      pauses.push(Pause { overtaking, span: Span { start: now, end: now + pause_length } })
      now += pause_length
    }

    if day == timeline.last_day { now += closing }
    holds.push(Span { start, end: now })
    if day < timeline.last_day {
      now += if is_anyone_growing(children, timeline, day) { day_length } else { quiet_day_length }
    }
  }

  Schedule { timeline, pauses, length: now, holds }
}

fn is_anyone_growing(children: [Child], timeline: Timeline, day: Int) -> Bool {
  children.any(child => 0 <= timeline.age_on(child, day) < typical.grown_up)
}

// When the movie reaches `day`, and when it moves on. They only differ if it stands still there.
pub fn Schedule.hold(self, day: Int) -> Span { @holds[day - @timeline.first_day] }

// When the days from `first` through `last` are on screen. They may reach outside the timeline.
pub fn Schedule.span(self, first: Int, last: Int) -> Span {
  Span { start: @time_of(first), end: @time_of(last + 1) }
}

fn Schedule.time_of(self, day: Int) -> Duration {
  if day > @timeline.last_day { @length } else { @hold(max(day, @timeline.first_day)).start }
}

// The moments at which to pin a changing value, each with its day, so that it's exact on each of
// `days` and stands still whenever the movie does. Days outside the timeline are left out.
pub fn Schedule.key_moments(self, days: [Int]) -> List<(Duration, Int)> {
  var key_days = days.filter(day => @timeline.first_day < day < @timeline.last_day)
  key_days.extend([@timeline.first_day, @timeline.last_day])
  key_days.append(@pauses.map(pause => pause.overtaking.day))
  key_days.sort()
  key_days.dedup()

  var moments = List<(Duration, Int)>()
  for day in key_days {
    hold = @hold(day)
    moments.push((hold.start, day))
    if hold.end > hold.start { moments.push((hold.end, day)) }
  }

  moments
}
