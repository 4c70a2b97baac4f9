#!/bin/sh
# Twelve children who were measured every week for 18 years, with a slip in every 50th mark.
set -eu

python3 - > marks <<'END'
from datetime import date, timedelta
for child in range(12):
    born = date(1990 + child, 1 + child, 1)
    print(f"Child {child}, {born}, born")
    for week in range(104, 104 + 18 * 52):
        height = 85 + (week - 104) * (0.090 + 0.002 * (child % 5)) + (27 if week % 50 == 0 else 0)
        print(f"Child {child}, {born + timedelta(weeks=week)}, {height:.1f}")
END

for alignment in date age; do
  "$PROGRAM" marks --by "$alignment" -o movie.svg > report
  test "$(grep -c ': used 918 marks' report)" = 12
  test "$(grep -c '^  line ' report)" = 216
  test "$(grep -c "id='mark-" movie.svg)" = 11016
done

# Every mark that's used is penciled back, from the floor up, and nothing else changes.
"$PROGRAM" marks --by age --put-back -o again.svg > longer
cmp movie.svg again.svg
head -n -11018 longer | cmp - report
tail -n 11016 longer | LC_ALL=C sort -c -s -n
test "$(grep ' cm: Child ' longer | sort -u | wc -l)" = 11016

# With only their months, all but the slips and the repeats find a day.
sed -E '/born/!s/(-[0-9]{2})-[0-9]{2},/\1,/' marks > months
"$PROGRAM" months -o movie.svg > report
different=$(grep -v born months | sort -u | wc -l)
test "$(grep -c ', taken as ' report)" = $((different - 216))
test "$(grep -c 'no day in that period fits' report)" = 216

# With only their years, most have to be moved, and each move may make room for another.
sed -E '/born/!s/-[0-9]{2}-[0-9]{2},/,/' marks > years
"$PROGRAM" years -o movie.svg > report
used=$(grep -cE '^  line [0-9]+: ([0-9]{4}), taken as \1-' report)
test "$(grep -c "id='mark-" movie.svg)" = "$used"
test "$(grep -c '^  line [0-9]*: Child ' report)" = $((11232 - used))

# Room is made for an exact mark 50 times, and each time 6,000 loose ones get their second chance.
python3 - > rooms <<'END'
print("Al, 1901-03-14, born")
for year in range(1925, 2025, 2):
    height = 150 + (year - 1925) * 0.4
    print(f"Al, {year}-04-20, {height + 0.6:.1f}")
    print(f"Al, age {year - 1901}, {height + 0.4:.1f}")
    print(f"Al, {year}, {height:.1f}")
    for step in range(120):
        print(f"Al, {year + 1}, {height + 0.61 + step * 0.001:.3f}")
END

"$PROGRAM" rooms -o movie.svg --put-back > report
test "$(grep -c ' cm: Al, [0-9]*-04-20$' report)" = 50
