// Decides which of one child's marks to believe.
import ./growth { Measurement }
import ./heights { Height, centimeter }
import ./typical { Age, years }

part proofs/screening

pub const longest_life = years(125)

// Whether a mark could be right by itself.
pub fn is_within_limits(mark: Measurement) -> Bool {
  claim result == could_be_right(mark)

  mark.age <= longest_life and is_possible(mark.age, mark.height)
}

// Wide enough for a premature baby or a very tall teenager. Inches that were taken for centimeters
// come to 39% of the real height, and the reverse to 254%.
pub fn is_possible(age: Age, height: Height) -> Bool {
  claim result == is_within_height_limits(age, height)

  55 * typical.height(age) <= 100 * height <= 145 * typical.height(age)
}

// The spec functions in this file are the limits in NOTES.md, in micrometers and days. They share
// no constants with the code, so that a slip in one is caught by the other.
pub spec fn is_within_height_limits(age: Age, height: Height) -> Bool {
  not (20 * height < 11 * typical.height(age) or 20 * height > 29 * typical.height(age))
}

// 45,656 days is 125 years.
pub spec fn could_be_right(mark: Measurement) -> Bool {
  mark.age <= 45_656 and is_within_height_limits(mark.age, mark.height)
}

// Whether a child could have grown from one mark to the other.
pub spec fn agree(earlier: Measurement, later: Measurement) -> Bool {
  earlier.age < later.age
    and earlier.height <= later.height
    and not is_too_fast(earlier, later)
    and not is_too_slow(earlier, later)
}

spec fn is_too_fast(earlier: Measurement, later: Measurement) -> Bool {
  usual = typical.height(later.age) - typical.height(earlier.age)
  days_from_8_to_19 = max(min(later.age, 6_939) - max(earlier.age, 2_922), 0)
  spurt = min(60_000 * days_from_8_to_19 / 365, 120_000)
  later.height - earlier.height > usual * 3 / 2 + spurt + 20_000
}

spec fn is_too_slow(earlier: Measurement, later: Measurement) -> Bool {
  usual_until_11 = min(typical.height(later.age), 1_440_000) - typical.height(earlier.age)
  later.height - earlier.height < usual_until_11 / 2 - 20_000
}

// Some of `marks`, each of which agrees with the next.
pub spec fn is_run_of(run: [Measurement], marks: [Measurement]) -> Bool {
  (every mark in run { marks.has(mark) })
    and every at in 1..run.size { agree(run[at - 1], run[at]) }
}

// Why two marks can't both be right.
pub type Conflict = same_day | shrinks | too_fast | too_slow

// Shoes, slouching and a tilted pencil.
const measuring_error = 2 * centimeter

// Children have their growth spurts at very different ages, and stop at different ages too.
const earliest_spurt = years(8)
const earliest_stop = years(11)
const latest_spurt = years(19)
const spurt_per_year = 6 * centimeter

// A mark, with how tall a typical child is at its age. Looking that up for every pair would be
// slow.
type Candidate { mark: Measurement, usual: Height }
  claim @usual == typical.height(@mark.age)

fn Candidate.new(mark: Measurement) -> Candidate {
  Candidate { mark, usual: typical.height(mark.age) }
}

const usual_at_earliest_stop = typical.height(earliest_stop)

fn conflict(earlier: Candidate, later: Candidate) -> Conflict? {
  claim (result is none) == agree(earlier.mark, later.mark)
  claim if result is some(why) and earlier.mark.age <= later.mark.age {
    describes(why, earlier.mark, later.mark)
  }

  if later.mark.age <= earlier.mark.age { return :same_day }
  gain = later.mark.height - earlier.mark.height
  if gain < 0 { return :shrinks }
  if gain > most_gain(earlier, later) { return :too_fast }
  if gain < least_gain(earlier, later) { return :too_slow }
  none
}

pub fn can_follow(earlier: Measurement, later: Measurement) -> Bool {
  claim result == agree(earlier, later)

  conflict(Candidate(earlier), Candidate(later)) is none
}

spec fn describes(why: Conflict, earlier: Measurement, later: Measurement) -> Bool {
  match why {
    :same_day => earlier.age == later.age
    :shrinks => earlier.age < later.age and later.height < earlier.height
    :too_fast => earlier.age < later.age and is_too_fast(earlier, later)
    :too_slow => earlier.age < later.age and is_too_slow(earlier, later)
  }
}

fn most_gain(earlier: Candidate, later: Candidate) -> Int {
  spurt_days = min(later.mark.age, latest_spurt) - max(earlier.mark.age, earliest_spurt)
  spurt = spurt_per_year * spurt_days.clamp(0, years(2)) / years(1)
  (later.usual - earlier.usual) * 3 / 2 + spurt + measuring_error
}

fn least_gain(earlier: Candidate, later: Candidate) -> Int {
  (min(later.usual, usual_at_earliest_stop) - earlier.usual) / 2 - measuring_error
}

// How far a step is from typical growth, allowing more for a longer one.
fn step_surprise(earlier: Candidate, later: Candidate) -> F64 {
  usual_gain = later.usual - earlier.usual
  excess = later.mark.height - earlier.mark.height - usual_gain
  (F64(excess) / F64(centimeter + usual_gain / 5)).powi(2)
}

// Children of one age differ in height by about 4%.
fn first_surprise(first: Candidate) -> F64 {
  (F64(first.mark.height - first.usual) / (0.04 * F64(first.usual))).powi(2)
}

// The best run of marks that ends at some candidate. `previous` is the candidate before that one.
type Run { size: Int, exact_dates: Int, surprise: F64, previous: Size? }

fn Run.beats(self, other: Run) -> Bool {
  if @size != other.size { return @size > other.size }
  if @exact_dates != other.exact_dates { return @exact_dates > other.exact_dates }
  @surprise < other.surprise
}

// Keeps as many marks as possible with no conflict between one and the next. Of several ways to do
// that, it takes the one with the most exact dates, and then the closest to typical growth.
pub fn believable(marks: [Measurement]) -> List<Measurement> {
  claim growth.is_in_order(result)
  claim result.is_empty() == marks.is_empty()

  // They're among the marks that were given, each agrees with the next, and no more of them could.
  claim is_run_of(result, marks)
  claim every other: List<Measurement> {
    if is_run_of(other, marks) { other.size <= result.size }
  }

  if marks.is_empty() { return [] }
  candidates = marks.sorted_by(mark => mark.age).map(mark => Candidate(mark))
  runs = best_runs(candidates)
  var at = best_of(runs)
  spec longest = runs[at].size
  prove every mark in marks {
    any candidate in candidates { candidate.mark == mark }
  }

  prove every other: List<Measurement> {
    if is_run_of(other, marks) { other.size <= longest }
  } by {
    no_run_is_longer(other, marks, candidates, runs, longest)
  }

  var kept: List<Measurement> = [candidates[at].mark]
  while runs[at].previous is some(previous) {
    invariant kept.size > 0 and kept[kept.size - 1] == candidates[at].mark
    invariant growth.is_in_order(kept.reversed())
    invariant every mark in kept { marks.has(mark) }
    invariant every i in 1..kept.size { agree(kept[i], kept[i - 1]) }
    invariant kept.size + runs[at].size == longest + 1

    at = previous
    kept.push(candidates[at].mark)
  }

  kept.reversed()
}

fn best_of(runs: [Run]) -> Size {
  require runs.size > 0
  claim result < runs.size and every run in runs { run.size <= runs[result].size }

  var best = 0
  for at, run in runs {
    if run.beats(runs[best]) { best = at }
  }

  best
}

fn best_runs(candidates: [Candidate]) -> List<Run> {
  claim result.size == candidates.size
  claim every at, run in result { is_linked(candidates, result, at, run) }
  claim is_longest_at_each(candidates, result)

  var runs = List<Run>()
  for at, candidate in candidates {
    exact = if candidate.mark.loose is none { 1 } else { 0 }
    var best = Run {
      size: 1,
      exact_dates: exact,
      surprise: first_surprise(candidate),
      previous: none,
    }

    for previous in reverse 0..at {
      // `best` is as long as any run that goes on from a candidate that's been tried.
      invariant every i in previous..at {
        if agree(candidates[i].mark, candidate.mark) { runs[i].size < best.size }
      }

      if runs[previous].size + 1 < best.size { continue }
      if conflict(candidates[previous], candidate) is not none { continue }
      surprise = runs[previous].surprise + step_surprise(candidates[previous], candidate)
      exact_dates = runs[previous].exact_dates + exact
      run = Run { size: runs[previous].size + 1, exact_dates, surprise, previous }
      if not best.beats(run) { best = run }  // Of two equal marks, this keeps the first.
    }

    runs.push(best)
  }

  runs
}

// A mark that was left out, and the kept mark that it disagrees with.
pub data Disagreement { mark: Measurement, conflict: Conflict, kept: Measurement }

pub spec fn is_true_of(found: Disagreement, kept: [Measurement]) -> Bool {
  kept.has(found.kept)
    and (describes(found.conflict, found.kept, found.mark)
      or describes(found.conflict, found.mark, found.kept))
}

// Explains why a mark with an exact date was left out of `kept`.
pub fn disagreement(mark: Measurement, kept: [Measurement]) -> Disagreement {
  claim result.mark == mark and is_true_of(result, kept)

  next = kept.partition_point(other => other.age <= mark.age)
  if kept.get(next - 1) is some(before)
      and conflict(Candidate(before), Candidate(mark)) is some(why) {
    return Disagreement { mark, conflict: why, kept: before }
  }

  if kept.get(next) is some(after) and conflict(Candidate(mark), Candidate(after)) is some(why) {
    return Disagreement { mark, conflict: why, kept: after }
  }

  panic("a mark that agreed with both of its neighbors would have been used")
}
