#!/bin/sh
# Tests the output and exit codes of the built program, $PROGRAM. It runs in an empty folder.
set -eu

# Runs a command, saves what it prints in the files out and err, and checks its exit code.
expect_exit() {
  expected_code=$1
  shift
  code=0
  "$@" > out 2> err || code=$?
  if [ "$code" != "$expected_code" ]; then
    echo "$*: expected exit code $expected_code, but got $code: $(cat err)"
    exit 1
  fi
}

expect_text() {
  grep -qF -- "$2" "$1" || { echo "expected '$2' in $1, but got: $(cat "$1")"; exit 1; }
}

printf 'Ann, 2015-06-01, born\nAnn, 2020-06-01, 110\nAnn, 2999-06-01, 116\n' > marks
expect_exit 0 "$PROGRAM" marks -o movie.svg
expect_text out 'dated in the future'

# A flag before the list doesn't hide it from the limits on what may be read.
expect_exit 0 "$PROGRAM" --put-back marks -o movie.svg
expect_text out '  110.0 cm: Ann, 2020-06-01'

# The list is safe under any of its names.
cp marks original
ln marks hard
ln -s marks soft
ln -s . here
for name in hard soft here/marks "$PWD/marks"; do
  expect_exit 2 "$PROGRAM" marks -o "$name"
  expect_text err 'would overwrite the list'
  expect_exit 2 "$PROGRAM" "$name" -o marks
  expect_text err 'would overwrite the list'
  cmp marks original
done

# It's also safe when it's piped in, which hides its name.
sed s/2999/2021/ marks | expect_exit 2 "$PROGRAM" /dev/stdin -o marks
cmp marks original

# Under any name for standard output, each stream gets what it gets without -o. That's tried with a
# pipe, and with the file `out`, which has names of its own.
"$PROGRAM" marks > movie 2> report
ln -s /dev/stdout to_stdout
for name in /dev/stdout /dev/fd/1 /dev/./stdout /dev/fd/3 to_stdout; do
  "$PROGRAM" marks -o "$name" 3>&1 2> err | cmp - movie
  cmp err report
done

ln out hard_out
ln -s out soft_out
for name in /dev/stdout /dev/fd/1 /dev/fd/3 to_stdout out hard_out soft_out here/out; do
  expect_exit 0 "$PROGRAM" marks -o "$name" 3>> out
  cmp out movie
  cmp err report
done

# Any other stream gets just the movie, with the report on standard output.
expect_exit 0 "$PROGRAM" marks -o /dev/stderr
cmp err movie
cmp out report

# What can't be overwritten is still refused when standard output leads to it.
cp marks notes
for file in marks notes; do
  expect_exit 2 sh -c '"$PROGRAM" marks -o /dev/stdout >> "$0"' "$file"
  expect_text err 'would overwrite'
  cmp "$file" original
done

# A run doesn't end well if its report was lost, whichever stream that goes to.
if [ -w /dev/full ]; then
  expect_exit 3 sh -c '"$PROGRAM" marks -o movie.svg > /dev/full'
  expect_exit 3 sh -c '"$PROGRAM" marks 2> /dev/full'
  expect_exit 3 sh -c '"$PROGRAM" marks -o /dev/stdout 2> /dev/full'
fi

expect_exit 2 "$PROGRAM" missing
expect_text err 'no such file or folder'

expect_exit 0 "$PROGRAM" --help
expect_text out usage
expect_text out --put-back
