# Reviews

## 2027-01-09, at cedc1a7
One small bug, and four things for the owner to decide.

### What was tried
- 4,000 random lists, with every kind of date, slips, ties, and births on a month's last day, against
  a separate model of the rules in NOTES.md. The marks used, their days and the `--put-back` section
  always matched, and the option never changed the movie or the exit code.
- About 120 odd heights, dates and names. A list that's empty, cut short, doubled or in UTF-16, and
  the movie piped back in as a list.
- `-o` leading to the list by links, descriptors and pipes, a file that appears there during the
  run, and full or closed outputs. The command never changed the list.
- Four children measured daily for 18 years, and a class of 30, each in 0.3 s or less. A hundred
  children of one age take 5 s and make a 400 MB movie, which wasn't played.
- Two frames in Chromium, one with loose marks. Both looked right.

### Bugs
**1. A Turkish name doesn't match itself in capitals.** This is minor, since the line is listed.

    Işık, 2010-03-14, born
    Işık, 2013-03-14, 93.5
    IŞIK, 2014-08-30, 104

Both marks should be used, as NOTES.md says that names match whatever their case, and `IŞIK` is
`Işık` in capitals. Line 3 is set aside with "this name has no birth date". `İpek` and `ipek` don't
match either.

### For the owner to decide
Each of these follows NOTES.md or README.md, but could hurt.

**1. Two loose marks can push out a correct mark with an exact date.**

    Maya, 2010-03-14, born
    Maya, 2015-04-20, 108.5
    Maya, age 5, 107.5
    Maya, 2015, 107

All three can be right: with lines 3 and 4 dated 2015-03-14 and 2015-02-01, all are used. But line 2
is set aside with "doesn't fit line 4, which says 107.0 cm for 2015", though it only disagrees with
the day that the command chose, and both are used if line 3 is deleted. So `--put-back` leaves out
the one mark whose day is known. Of 500 generated lists with no slips, each of 20 marks of which
about half were a year or an age, 22 had a mark set aside, and in 11 that included an exact one.
Should loose marks move to make room for an exact one?

**2. A loose date can hide a large slip, which is then penciled back.** For a child born on
2010-03-14, the only mark `2010, 104` is impossible on its middle day. It's moved to 2010-12-29 and
used, making a baby of nine months 104 cm tall, and the report says "Nothing was set aside". Should
the report point out a mark that had to be moved?

**3. `--put-back` departs from its ticket for loose marks.** The ticket wants every date as
`2019-03-05`, and these read `about 2014-08-16`. It's the open question in NOTES.md. If that's
copied onto the wood and later into a list, the mark is set aside with "can't read the date".

**4. The shell can destroy the list.** `tmp/main list 2> list` empties it before it's read, and
`tmp/main list -o m.svg >> list` adds the report to it and exits with 0. The command can't stop the
first. Should it refuse the second?

## 2027-01-09, at 1335f24
A second look, mostly at the movie and at slips with a known answer. One small bug, and five more
things for the owner to decide. The code hasn't changed, so the findings above still stand.

### What was tried
- 80 random families in Chromium, by date or by age, with adults, leap-day births and marks on the
  day of birth. In 19,000 frames, some from the second time round, the heights, births, guesses,
  captions and banners were always right, and nobody shrank.
- Ten frames by eye, with inches, a long name, people over 2 m, and crowds of 12 and 30. Pointing
  at pencil marks for their tooltips.
- 32 names with markup, control characters or other scripts. The SVG was always valid XML.
- About 3,900 lists from a separate growth model, most with one slip in a height, a year or the
  birth date, and 2,300 pairs of children where the same one is taller at every mark.
- 6,570 loose marks for one child (0.1 s), ages of 0 and nearly 125, bad options, and twelve runs
  saving to one file at once, which left one whole movie.

### Bugs
**1. A mark's tooltip can't be reached if a later mark has the same height.** This is minor, but
it's usual once a child stops growing.

    Maya, 2005-03-14, born
    Maya, 2020-03-14, 162
    Maya, 2021-03-14, 164
    Maya, 2022-03-14, 164

NOTES.md says that a mark with no label "always has a tooltip", so pointing at 164 cm should give
both dates. Line 3 has no label, and its tooltip is in the file, but on the finished doorframe in
Chromium every point on that line belongs to line 4. So the day she reached 164 cm can't be read.

### For the owner to decide
**1. A slip in the birth year is blamed on correct marks.** In examples/kitchen.txt, change Maya's
birth from `2010-03-14` to `2001-03-14`. Five correct marks are set aside, four of them for "too
much growth", so `--put-back` would leave them out. The rest make her 86 cm tall at 11. With `2007`
she's three years too old all through the movie, and nothing more is listed. The report doesn't
doubt the `born` line or show its date in either case. Should the summary give each birth date, or
point to it when a child's marks are all far from typical?

**2. A slip in a child's last mark often gets through, and can push out a correct one.** Here the
last height should be 176, and with that all four marks are used.

    Theo, 2004-10-19, born
    Theo, 2017-08-05, 154.5
    Theo, 2018-06-20, 161.5
    Theo, 2019-09-25, 171.5
    Theo, 2021-01-23, 167

The slip is used and penciled back. Line 4, which is right, is set aside with "the other marks
suggest 165.1 cm". This follows the rule for ties, but the report doesn't say that dropping line 5
would do as well. In the generated lists, an extra 10 cm was used in 69 of 148 last marks, against
5 of 163 in the middle. README.md only warns of hidden slips for loose dates. Should the report ask
for both lines to be checked when either could be the slip?

**3. The movie can announce, as a fact, an overtaking that no mark shows.** Ben is taller each time
that these twins are measured.

    Ann, 2004-01-01, born
    Ben, 2004-01-01, born
    Ann, 2014-01-01, 137
    Ben, 2014-01-01, 140
    Ann, 2018-01-01, 160
    Ben, 2018-01-01, 161
    Ann, 2021-01-01, 162
    Ben, 2021-01-01, 178

It pauses for "Ann overtakes Ben!", shows her at 154 cm to his 152 in June 2016, and pauses again
for "Ben overtakes Ann!". Only the fitted curves cross. It's rare, at 1 of the 2,300 pairs. Should
such an overtaking be called a guess?

**4. A child who's measured often gets almost no labels.** A label is dropped if the mark before is
close, even if that one has no label either, as NOTES.md says. From age 2 to 13, yearly marks got
11 labels for 12 marks, half-yearly ones 4 for 23, and quarterly ones 1 for 45. Should a mark be
labeled whenever it's clear of the last label?

**5. "Today" can be tomorrow.** The command takes the date in the time zone that's furthest ahead,
which neither README.md nor NOTES.md says. This was run on the evening of 2027-01-08 in Hawaii
(`TZ=Pacific/Honolulu`):

    Maya, 2014-03-14, born
    Maya, 2027-01-08, 150
    Maya, Jan 2027, 150.5

Line 3 is "taken as 2027-01-09", though README.md says that days after today are left out. It's
never more than a day or two out. Should it use the local date, or should NOTES.md give the rule?
