// When each day of the timeline is on screen, including the pauses.
import ./growth { Child }
import ./timeline { Overtaking, Timeline }
import ./typical

const day_length = 6ms  // A year takes a little over two seconds.
const quiet_day_length = 400us
const opening = 1s
const pause_length = 2500ms
const closing = 5s

// From `start` up to `end`, both counted from the start of the movie.
pub data Span { start: Duration, end: Duration }

pub spec fn Span.has(self, at: Duration) -> Bool { @start <= at < @end }

pub data Pause { overtaking: Overtaking, span: Span }

pub type Schedule {
  pub readonly timeline: Timeline,
  pub readonly pauses: List<Pause>,
  pub readonly length: Duration,
  pub readonly holds: List<Span>,  // one for each day
}
  // The days take turns, from the start of the movie to its end, and each has some time.
  claim @holds.size == @timeline.last_day - @timeline.first_day + 1
  claim @holds[0].start == 0s
    and @holds[@holds.size - 1].start < @holds[@holds.size - 1].end
    and @holds[@holds.size - 1].end == @length
  claim are_apart(@holds)

  // The movie stands still on an overtaking's day for the whole of its pause.
  claim every pause in @pauses { is_held(pause, @holds, @timeline.first_day) }

spec fn are_apart(holds: [Span]) -> Bool {
  every j in 0..holds.size {
    holds[j].start <= holds[j].end and every i in 0..j { holds[i].end < holds[j].start }
  }
}

spec fn is_held(pause: Pause, holds: [Span], first_day: Int) -> Bool {
  at = pause.overtaking.day - first_day
  0 <= at < holds.size
    and holds[at].start <= pause.span.start
    and pause.span.end <= holds[at].end
    and pause.span.end.micros() - pause.span.start.micros() == 2_500_000
}

// A day is on screen from when the movie reaches it until it reaches the next.
pub spec fn Schedule.shows(self, day: Int, at: Duration) -> Bool {
  @timeline.has_day(day)
    and @held(day).start <= at
    and at < if day < @timeline.last_day { @held(day + 1).start } else { @length }
}

pub spec fn Schedule.held(self, day: Int) -> Span {
  @holds.get(day - @timeline.first_day) else Span { start: 0s, end: 0s }
}

pub fn Schedule.new(children: [Child], timeline: Timeline) -> Schedule {
  claim result.timeline == timeline

  // Each overtaking has one pause.
  claim result.pauses.map(pause => pause.overtaking) == timeline.overtakings(children)

  overtakings = timeline.overtakings(children)
  var holds = List<Span>(), pauses = List<Pause>(), now = 0s
  for day in timeline.first_day..timeline.last_day + 1 {
    invariant holds.size == day - timeline.first_day and are_apart(holds)
    invariant if holds.size == 0 { now == 0s } else { holds[0].start == 0s }
    invariant if day <= timeline.last_day {
      every hold in holds { hold.end < now }
    } else {
      holds[holds.size - 1].start < holds[holds.size - 1].end and holds[holds.size - 1].end == now
    }

    invariant pauses.size <= overtakings.size
      and every at, pause in pauses { pause.overtaking == overtakings[at] }
    invariant if pauses.size < overtakings.size { overtakings[pauses.size].day >= day }

    start = now
    if day == timeline.first_day { now = after(now, opening) }
    while overtakings.get(pauses.size) is some(overtaking) and overtaking.day == day {
      invariant start <= now
      invariant every pause in pauses {
        is_held(pause, holds + [Span { start, end: now }], timeline.first_day)
      }

      invariant pauses.size <= overtakings.size
        and every at, pause in pauses { pause.overtaking == overtakings[at] }
      invariant if pauses.size < overtakings.size { overtakings[pauses.size].day >= day }

      span = Span { start: now, end: after(now, pause_length) }
      pauses.push(Pause { overtaking, span })
      now = span.end
    }

    if day == timeline.last_day { now = after(now, closing) }
    holds.push(Span { start, end: now })
    if day < timeline.last_day {
      is_quiet = not is_anyone_growing(children, timeline, day)
      now = after(now, if is_quiet { quiet_day_length } else { day_length })
    }
  }

  Schedule { timeline, pauses, length: now, holds }
}

// `+` would stop at the longest Duration, and leave the later days no time.
fn after(start: Duration, wait: Duration) -> Duration {
  claim result.micros() == start.micros() + wait.micros()

  Duration.checked_from_micros(start.micros() + wait.micros())
    else panic("a movie lasts less than 36,000 years")
}

fn is_anyone_growing(children: [Child], timeline: Timeline, day: Int) -> Bool {
  children.any(child => 0 <= timeline.age_on(child, day) < typical.grown_up)
}

// When the movie reaches `day`, and when it moves on. They only differ if it stands still there.
pub fn Schedule.hold(self, day: Int) -> Span { @holds[day - @timeline.first_day] }

// When the days from `first` through `last` are on screen. They may reach outside the timeline.
pub fn Schedule.span(self, first: Int, last: Int) -> Span {
  claim every day in @timeline.first_day..=@timeline.last_day {
    every at: Duration {
      if @shows(day, at) { result.has(at) == (first <= day <= last) }
    }
  }

  Span { start: @time_of(first), end: @time_of(last + 1) }
}

fn Schedule.time_of(self, day: Int) -> Duration {
  if day > @timeline.last_day { @length } else { @hold(max(day, @timeline.first_day)).start }
}

// The moments at which to pin a changing value, each with its day, so that it's exact on each of
// `days` and stands still whenever the movie does. Days outside the timeline are left out.
pub fn Schedule.key_moments(self, days: [Int]) -> List<(Duration, Int)> {
  // The moments are in order, and each is the start or the end of its day's hold.
  claim every (at, day) in result {
    @timeline.has_day(day) and (at == @held(day).start or at == @held(day).end)
  }

  claim every j in 0..result.size {
    every i in 0..j { result[i].0 < result[j].0 and result[i].1 <= result[j].1 }
  }

  // No day that's needed is left out.
  claim every day in days {
    if @timeline.has_day(day) { @pins(result, day) }
  }

  claim every pause in @pauses { @pins(result, pause.overtaking.day) }
  claim @pins(result, @timeline.first_day) and @pins(result, @timeline.last_day)

  var key_days = days.filter(day => @timeline.first_day < day < @timeline.last_day)
  key_days.extend([@timeline.first_day, @timeline.last_day])
  key_days.append(@pauses.map(pause => pause.overtaking.day))
  key_days.sort()
  key_days.dedup()

  var moments = List<(Duration, Int)>()
  prove every day in key_days { @timeline.has_day(day) }
  for index, day in key_days {
    invariant every moment in moments { index > 0 and moment.1 <= key_days[index - 1] }
    invariant every i in 0..index { @pins(moments, key_days[i]) }

    hold = @hold(day)
    moments.push((hold.start, day))
    if hold.end > hold.start { moments.push((hold.end, day)) }
  }

  moments
}

// There's a moment for when the movie reaches `day`, and for when it moves on.
pub spec fn Schedule.pins(self, moments: [(Duration, Int)], day: Int) -> Bool {
  (any moment in moments { moment.0 == @held(day).start and moment.1 == day })
    and any moment in moments { moment.0 == @held(day).end and moment.1 == day }
}
