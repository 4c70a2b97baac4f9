# Notes

## Open questions
- `4 ft.2 in` is read as 4 ft 0.2 in, though the dot may belong to `ft.`. Should it be refused?
- If the movie can't be written, as on a full disk or after `| head`, the run fails without printing
  the report. Is that a lost report, by rule 9? A second run gives it.

## Rules that must always hold
1. On the date of a mark that was accepted, my child's figure is exactly that tall.
2. Nobody ever shrinks.
3. Every mark that I copied down is either used, or listed as set aside with a reason.
4. Nobody appears before they were born.
5. A height from before a child's first mark or after their last is visibly a guess.
6. The movie pauses when one child overtakes another.
7. My list of marks is never overwritten. It may be the only copy, once the doorframe is painted.
8. A height that I wrote in feet is used only if it's whole feet and under 12 inches. Otherwise it's
   listed with a reason.
9. A movie that goes to standard output never has the report mixed into it, and the report is never
   lost.

## Other rules
- Each child needs a `born` line. A child without one isn't drawn, and their marks are set aside
  with that reason. No birth date is ever made up.
- A mark is set aside if it's dated before birth, after today or past the age of 125, or if it's
  under 55% or over 145% of a typical height for that age.
- Of the rest, as many as possible are kept such that each step is believable: no shrinking, at most
  1.5 times typical growth plus 2 cm (and for a spurt between 8 and 19, 6 cm more a year, up to 12),
  and until 11, at least half of typical growth less 2 cm.
- Ties go to the marks that are closest to typical, by a sum of squares: the first height's distance
  from typical in units of 4%, and each gain's in units of 1 cm plus a fifth of the typical gain.
- Of two marks that would mean shrinking, even by 1 mm, one is set aside.
- Only one mark is used for a child on one day. A repeat is listed too.
- A name with two different birth dates isn't drawn, and all of its lines are set aside.
- Names match whatever their case. Dates such as 5/3/2019 are refused, since they're ambiguous.
- Feet with a decimal point, even `4.0 ft`, or with inches that come to 12 or more, are set aside
  with no suggested height. Feet that are followed by cm, mm or m get "can't read the height",
  which comes first whenever both apply.
- A line ends with LF, CR LF, CR alone or any of Unicode's other line breaks.
- A line that starts with `#` is a comment. But one like `#2, 2019-03-05, 104`, with columns and no
  space after the `#`, may be a mark, so it's set aside and listed.
- A line that says `name, date, height` is taken as headings and ignored.
- `-o` leads to standard output if it's the same file, pipe or device, under any name. That includes
  `-o /dev/null > /dev/null`, but `/dev/tty` is a device of its own.
- Guesses, and the shape of the curve between marks, follow one rough growth chart for both sexes.
  They aren't medical estimates.
- Places in line are fixed, with the eldest nearest the door. Children don't swap places when one
  overtakes another.
- By date, the movie opens as late as it can while showing the two years before each child's first
  mark, or all of their life until then if that's shorter. By date or by age, it ends on the last
  mark, holds for 5 seconds, and starts again.
- A year takes about 2.2 seconds, and much less while nobody on screen is under 20.
- An overtaking goes from at least 1 mm behind to at least 1 mm ahead. It pauses the movie for 2.5
  seconds on the day that the lead changes, and is called a guess if either height is one.
- Every overtaking pauses, even between two guesses, and however large the crowd.
- A pencil mark has no label if the one before is too close, but it always has a tooltip.
- A viewer that can't animate shows the last frame.
