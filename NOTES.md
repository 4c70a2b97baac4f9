# Notes

## Open questions
- The spec has children appear no earlier than their birth, but a doorframe only has names, dates
  and heights. So the parent adds a `born` line for each child. A child without one isn't drawn,
  and their marks are set aside with that reason. No birth date is ever made up.
- A figure can't both match every mark and never shrink if a later mark is even 1 mm lower. One of
  the two is then set aside, though it's more likely a slouch than a copying mistake.
- "A place in line" is read as a fixed place, with the eldest nearest the door. Children don't swap
  places when one overtakes another.

## Rules that must always hold
1. On the date of a mark that was accepted, my child's figure is exactly that tall.
2. Nobody ever shrinks.
3. Every mark that I copied down is either used, or listed as set aside with a reason.
4. Nobody appears before they were born.
5. A height from before a child's first mark or after their last is visibly a guess.
6. The movie pauses when one child overtakes another.
7. My list of marks is never overwritten. It may be the only copy, once the doorframe is painted.
