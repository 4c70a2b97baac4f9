// Why `believable` finds a longest run.
part of screening

// `run` ends at candidate `at`, and is one longer than the run that it goes on from.
spec fn is_linked(candidates: [Candidate], runs: [Run], at: Int, run: Run) -> Bool {
  run.size >= 1
    and if run.previous is some(previous) {
      previous < at < candidates.size
        and previous < runs.size
        and agree(candidates[previous].mark, candidates[at].mark)
        and run.size == runs[previous].size + 1
    } else {
      run.size == 1
    }
}

// No run could be made longer by going on from a different one.
spec fn is_longest_at_each(candidates: [Candidate], runs: [Run]) -> Bool {
  runs.size <= candidates.size and every at in 0..runs.size {
    runs[at].size >= 1 and every previous in 0..at {
      if agree(candidates[previous].mark, candidates[at].mark) {
        runs[previous].size < runs[at].size
      }
    }
  }
}

spec fn is_search_of(marks: [Measurement], candidates: [Candidate], runs: [Run]) -> Bool {
  runs.size == candidates.size
    and is_longest_at_each(candidates, runs)
    and (every mark in marks {
      any candidate in candidates { candidate.mark == mark }
    })
    and every j in 0..candidates.size {
      every i in 0..j { candidates[i].mark.age <= candidates[j].mark.age }
    }
}

proof fn no_run_is_longer(
  other: [Measurement],
  marks: [Measurement],
  candidates: [Candidate],
  runs: [Run],
  longest: Int,
) {
  require is_run_of(other, marks), is_search_of(marks, candidates, runs)
  require longest >= 0, every run in runs { run.size <= longest }
  claim other.size <= longest

  if other.last() is some(last) and candidates.find_where(each => each.mark == last) is some(at) {
    keeps_up(other, other.size - 1, at, marks, candidates, runs)
  }
}

// By induction along any other run: the one that was found up to the same mark is as long.
proof fn keeps_up(
  other: [Measurement],
  step: Int,
  at: Int,
  marks: [Measurement],
  candidates: [Candidate],
  runs: [Run],
) {
  require is_run_of(other, marks), is_search_of(marks, candidates, runs)
  require 0 <= step < other.size, 0 <= at < candidates.size, candidates[at].mark == other[step]
  claim runs[at].size > step
  decreases step

  if step > 0 and candidates.find_where(each => each.mark == other[step - 1]) is some(previous) {
    keeps_up(other, step - 1, previous, marks, candidates, runs)
  }
}
