// Decides which of one child's marks to believe.
import ./growth { Measurement }
import ./heights { Height, centimeter }
import ./typical { Age, years }

// Wide enough for a premature baby or a very tall teenager. Inches that were taken for centimeters
// come to 39% of the real height, and the reverse to 254%.
pub fn is_possible(age: Age, height: Height) -> Bool {
  55 * typical.height(age) <= 100 * height <= 145 * typical.height(age)
}

// Why two marks can't both be right.
pub type Conflict = repeated | same_day | shrinks | too_fast | too_slow

// Shoes, slouching and a tilted pencil.
const measuring_error = 2 * centimeter

// Children have their growth spurts at very different ages, and stop at different ages too.
const earliest_spurt = years(8)
const earliest_stop = years(11)
const latest_spurt = years(19)
const spurt_per_year = 6 * centimeter

// A mark, with how tall a typical child is at its age. Looking that up for every pair would be
// slow.
type Candidate { mark: Measurement, usual: Height }

fn Candidate.new(mark: Measurement) -> Candidate {
  Candidate { mark, usual: typical.height(mark.age) }
}

const usual_at_earliest_stop = typical.height(earliest_stop)

fn conflict(earlier: Candidate, later: Candidate) -> Conflict? {
  claim if result is none {
    earlier.mark.age < later.mark.age and earlier.mark.height <= later.mark.height
  }

  gain = later.mark.height - earlier.mark.height
  if later.mark.age <= earlier.mark.age {
    return if gain == 0 { :repeated } else { :same_day }
  }

  if gain < 0 { return :shrinks }
  if gain > most_gain(earlier, later) { return :too_fast }
  if gain < least_gain(earlier, later) { return :too_slow }
  none
}

fn most_gain(earlier: Candidate, later: Candidate) -> Int {
  spurt_days = min(later.mark.age, latest_spurt) - max(earlier.mark.age, earliest_spurt)
  spurt = spurt_per_year * spurt_days.clamp(0, years(2)) / years(1)
  (later.usual - earlier.usual) * 3 / 2 + spurt + measuring_error
}

fn least_gain(earlier: Candidate, later: Candidate) -> Int {
  (min(later.usual, usual_at_earliest_stop) - earlier.usual) / 2 - measuring_error
}

// How far a step is from typical growth, allowing more for a longer one.
fn step_surprise(earlier: Candidate, later: Candidate) -> F64 {
  usual_gain = later.usual - earlier.usual
  excess = later.mark.height - earlier.mark.height - usual_gain
  (F64(excess) / F64(centimeter + usual_gain / 5)).powi(2)
}

// Children of one age differ in height by about 4%.
fn first_surprise(first: Candidate) -> F64 {
  (F64(first.mark.height - first.usual) / (0.04 * F64(first.usual))).powi(2)
}

// The best run of marks that ends at some candidate. `previous` is the candidate before that one.
type Run { size: Int, surprise: F64, previous: Size? }

fn Run.beats(self, other: Run) -> Bool {
  @size > other.size or (@size == other.size and @surprise < other.surprise)
}

// Keeps as many marks as possible with no conflict between one and the next. Of several ways to do
// that, it takes the one that's closest to typical growth.
pub fn believable(marks: [Measurement]) -> List<Measurement> {
  claim growth.is_in_order(result)
  claim result.is_empty() == marks.is_empty()

  candidates = marks.sorted_by(mark => mark.age).map(mark => Candidate(mark))
  runs = best_runs(candidates)
  var at = runs.find_min_by(run => (-run.size, run.surprise)) else return []
  var kept: List<Measurement> = [candidates[at].mark]
  while runs[at].previous is some(previous) {
    invariant kept.size > 0 and kept[kept.size - 1] == candidates[at].mark
    invariant growth.is_in_order(kept.reversed())

    at = previous
    kept.push(candidates[at].mark)
  }

  kept.reversed()
}

fn best_runs(candidates: [Candidate]) -> List<Run> {
  claim result.size == candidates.size
  claim every at, run in result { is_linked(candidates, at, run) }

  var runs = List<Run>()
  for at, candidate in candidates {
    var best = Run { size: 1, surprise: first_surprise(candidate), previous: none }
    for previous in reverse 0..at {
      if runs[previous].size + 1 < best.size { continue }
      if conflict(candidates[previous], candidate) is not none { continue }
      surprise = runs[previous].surprise + step_surprise(candidates[previous], candidate)
      run = Run { size: runs[previous].size + 1, surprise, previous }
      if not best.beats(run) { best = run }  // Of two equal marks, this keeps the first.
    }

    runs.push(best)
  }

  runs
}

spec fn is_linked(candidates: [Candidate], at: Int, run: Run) -> Bool {
  if run.previous is some(previous) {
    previous < at < candidates.size
      and candidates[previous].mark.age < candidates[at].mark.age
      and candidates[previous].mark.height <= candidates[at].mark.height
  } else {
    true
  }
}

// A mark that was left out, and the kept mark that it disagrees with.
pub data Disagreement { mark: Measurement, conflict: Conflict, kept: Measurement }

// Explains why `believable` left `mark` out of `kept`.
pub fn disagreement(mark: Measurement, kept: [Measurement]) -> Disagreement {
  next = kept.partition_point(other => other.age <= mark.age)
  if kept.get(next - 1) is some(before)
      and conflict(Candidate(before), Candidate(mark)) is some(why) {
    return Disagreement { mark, conflict: why, kept: before }
  }

  if kept.get(next) is some(after) and conflict(Candidate(mark), Candidate(after)) is some(why) {
    return Disagreement { mark, conflict: why, kept: after }
  }

  panic("a mark that agreed with both of its neighbors would have made the run longer")
}
