// Why `choose` keeps to the limits, and only has to try some marks again.
part of placing

spec fn is_insertion(
  before: [Measurement],
  gap: Int,
  placed: Measurement,
  after: [Measurement],
) -> Bool {
  fits_in(placed, gap, before)
    and after.size == before.size + 1
    and after[gap] == placed
    and (every at in 0..gap { after[at] == before[at] })
    and every at in gap + 1..after.size { after[at] == before[at - 1] }
}

proof fn stays_within_limits(
  before: [Measurement],
  gap: Size,
  placed: Measurement,
  after: [Measurement],
) {
  require keeps_to_limits(before), is_insertion(before, gap, placed, after)
  require could_be_right(placed), is_move_of(placed, placed), not repeats_any(placed, before)
  claim keeps_to_limits(after)
}

// A mark that can't go in the gap that was split has no more room than it had.
proof fn other_gaps_stay(
  mark: Measurement,
  before: [Measurement],
  gap: Size,
  placed: Measurement,
  after: [Measurement],
) {
  require is_insertion(before, gap, placed, after)
  claim if (has_no_place(mark, before) or are_repeats(mark, placed))
      and not may_go_in(mark, gap, before) {
    has_no_place(mark, after)
  }

  // Every other gap was there before, between the same two marks.
  prove every moved: Measurement {
    every at in 0..=after.size {
      if is_move_of(moved, mark)
          and fits_in(moved, at, after)
          and not may_go_in(mark, gap, before) {
        fits_in(moved, if at < gap { at } else { at - 1 }, before)
      }
    }
  }
}
