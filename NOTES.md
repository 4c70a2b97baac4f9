# Notes

## Rules that must always hold
1. On the date of a mark that was accepted, my child's figure is exactly that tall. A loose mark
   counts as made on its chosen day, here and for guesses and pauses.
2. Nobody ever shrinks.
3. Every mark that I copied down is either used, or listed as set aside with a reason.
4. Nobody appears before they were born.
5. A height from before a child's first mark or after their last is visibly a guess.
6. The movie pauses when one child overtakes another.
7. My list of marks is never overwritten. It may be the only copy, once the doorframe is painted.
8. A height that I wrote in feet is used only if it's whole feet and under 12 inches. Otherwise it's
   listed with a reason.
9. A movie that goes to standard output never has the report mixed into it, and the report is never
   lost, except that a run that can't write its movie may fail without one.
10. A loose mark is only used on a day within the period that I wrote, and that day is never shown
    as though I'd written it.
11. Apart from repeats, no mark is set aside that would fit beside the used ones on some day of its
    period.
12. Every mark that's used is in the `--put-back` section exactly once, at its own height, and no
    line that's set aside is.
13. Asking for that section changes nothing in the movie, the rest of the report or the exit code.
14. Making room for an exact mark never costs a used mark, or moves one outside its period.
15. The section "Used, but far from the usual height" has every used mark outside 80% to 120% of the
    typical height on its day, and no other line.
16. Pointing at a height on the finished doorframe gives all of that child's dates for it, unless a
    mark of nearly equal height covers it.

## Other rules
These are the ones that neither SPEC.md nor README.md gives.

### Reading the list
- A line ends with LF, CR LF, CR alone or any of Unicode's other line breaks.
- A line that starts with `#` is ignored, and so are the headings `name, date, height`. But one like
  `#2, 2019-03-05, 104`, with columns and no space after the `#`, may be a mark, so it's set aside.
- A name with no `born` line, or with two different birth dates, isn't drawn, and all of its lines
  are set aside with that reason. No birth date is ever made up.
- A month's name can be cut to three letters or more. `year` and `month` may have an `s` or not, a
  birthday may have any of `st`, `nd`, `rd` and `th`, and `1 year 18 months` is 30 months. Other
  forms that README.md doesn't give, such as `5/3/2019`, `5½ years` and `age 5.5`, can't be read.
- An exact date is a period of one day, but a loose date stays loose even if only one day is left.
  If a month lacks the day of birth, an age is reached on the 1st of the next.
- Today is the date at UTC+14, the time zone that's furthest ahead, so that no mark from today is in
  the future. A loose mark's chosen day can therefore be your tomorrow.
- Heights are read to the nearest thousandth of a millimeter.
- Feet with any decimal point, even `4.0 ft`, or with inches that come to 12 or more, are set aside
  with no suggested height. Feet that are followed by cm, mm or m, or straight away by a dot, get
  "can't read the height", which comes first whenever both apply.

### The limits
- A mark isn't past the age of 125, or under 55% or over 145% of a typical height for that age.
- From one used mark to the next, at least a day passes, and the child doesn't shrink, even by 1 mm.
  They gain at most 1.5 times typical growth plus 2 cm (and for a spurt between 8 and 19, 6 cm more
  a year, up to 12), and until 11, at least half of typical growth less 2 cm.

### The steps that choose a child's marks
A repeat is a mark with a used mark's period and height. It's always set aside.

1. Each mark is put on its period's middle day, or the earlier of two, and as many as possible are
   kept within the limits. Ties go to the set with more exact dates, and then to the one that's
   closest to typical, by a sum of squares: the first height's distance from typical in units of 4%,
   and each gain's in units of 1 cm plus a fifth of the typical gain.
2. The marks that are left out get a second chance. The first in the list that keeps to all the
   limits beside the used marks, on some days of its period, is used on the middle one of those
   days, until none is left. That may be an exact mark, or one that broke a limit by itself on its
   middle day.
3. Each exact mark that's left out is tried, in the order of the list, unless it's a repeat or
   breaks a limit by itself. Loose neighbors that it doesn't fit are taken out until it fits on both
   sides, and it stays out if an exact one is in its way. It's put in, and just the marks that were
   taken out get the second chance. If they're all used again, that's kept, every left-out mark gets
   its second chance, and this step starts over. Otherwise nothing changes.

### The report
- A loose mark that's left out gets no suggested height. Its reason is the first that applies: its
  period is wholly before birth or in the future, it breaks a limit by itself on its middle day, it
  repeats a line, or no day fits. If birth itself is after today, a period that reaches it is in the
  future.
- An exact mark whose reason would cite a loose one "doesn't fit" that line, with no count of days,
  even if it's a repeat. A mark that cites another on the same day gets no suggested height.
- A mark that's far from the usual height is judged before any rounding, and cites its child's first
  `born` line. That section comes after the set-aside part, and is left out if it's empty.
- `-o` leads to standard output if it's the same file, pipe or device, under any name. That includes
  `-o /dev/null > /dev/null`, but `/dev/tty` is a device of its own.

### The movie
- Places in line are fixed, with the eldest nearest the door, even when one child overtakes another.
- By date, the movie opens as late as it can while showing the two years before each child's first
  mark, or all of their life until then if that's shorter. A year takes about 2.2 seconds, and much
  less while nobody on screen is under 20. By date or by age, it ends on the last mark, holds for 5
  seconds, and starts again.
- An overtaking goes from at least 1 mm behind to at least 1 mm ahead, and is called a guess if
  either height is one. Each pauses the movie for 2.5 seconds on the day that the lead changes, even
  between two guesses, and however large the crowd.
- A pencil mark has a label unless it's under 10 pixels above that child's last labeled mark. The
  label gives the month or the age on the mark's day. It's to the left of its line, so that on the
  finished doorframe it touches no other label and no pencil line.
- Each pencil mark has a tooltip with its own date. Once a child's last mark at exactly one height
  is made, that height's line and label give all its dates instead.
- The legend explains dotted lines if there are any.
