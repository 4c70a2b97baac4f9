# Reviews

## 2027-01-09, at cedc1a7
One small bug, and four things for the owner to decide.

### What was tried
- 4,000 random lists, with every kind of date, slips, ties, and births on a month's last day, against
  a separate model of the rules in NOTES.md. The marks used, their days and the `--put-back` section
  always matched, and the option never changed the movie or the exit code.
- About 120 odd heights, dates and names. A list that's empty, cut short, doubled or in UTF-16, and
  the movie piped back in as a list.
- `-o` leading to the list by links, descriptors and pipes, a file that appears there during the
  run, and full or closed outputs. The command never changed the list.
- Four children measured daily for 18 years, and a class of 30, each in 0.3 s or less. A hundred
  children of one age take 5 s and make a 400 MB movie, which wasn't played.
- Two frames in Chromium, one with loose marks. Both looked right.

### Bugs
**1. A Turkish name doesn't match itself in capitals.** This is minor, since the line is listed.

    Işık, 2010-03-14, born
    Işık, 2013-03-14, 93.5
    IŞIK, 2014-08-30, 104

Both marks should be used, as NOTES.md says that names match whatever their case, and `IŞIK` is
`Işık` in capitals. Line 3 is set aside with "this name has no birth date". `İpek` and `ipek` don't
match either.

### For the owner to decide
Each of these follows NOTES.md or README.md, but could hurt.

**1. Two loose marks can push out a correct mark with an exact date.**

    Maya, 2010-03-14, born
    Maya, 2015-04-20, 108.5
    Maya, age 5, 107.5
    Maya, 2015, 107

All three can be right: with lines 3 and 4 dated 2015-03-14 and 2015-02-01, all are used. But line 2
is set aside with "doesn't fit line 4, which says 107.0 cm for 2015", though it only disagrees with
the day that the command chose, and both are used if line 3 is deleted. So `--put-back` leaves out
the one mark whose day is known. Of 500 generated lists with no slips, each of 20 marks of which
about half were a year or an age, 22 had a mark set aside, and in 11 that included an exact one.
Should loose marks move to make room for an exact one?

**2. A loose date can hide a large slip, which is then penciled back.** For a child born on
2010-03-14, the only mark `2010, 104` is impossible on its middle day. It's moved to 2010-12-29 and
used, making a baby of nine months 104 cm tall, and the report says "Nothing was set aside". Should
the report point out a mark that had to be moved?

**3. `--put-back` departs from its ticket for loose marks.** The ticket wants every date as
`2019-03-05`, and these read `about 2014-08-16`. It's the open question in NOTES.md. If that's
copied onto the wood and later into a list, the mark is set aside with "can't read the date".

**4. The shell can destroy the list.** `tmp/main list 2> list` empties it before it's read, and
`tmp/main list -o m.svg >> list` adds the report to it and exits with 0. The command can't stop the
first. Should it refuse the second?
