#!/bin/sh
# Tests the output and exit codes of the built program, $PROGRAM. It runs in an empty folder.
set -eu

# Runs a command, saves what it prints in the files out and err, and checks its exit code.
expect_exit() {
  expected_code=$1
  shift
  code=0
  "$@" > out 2> err || code=$?
  if [ "$code" != "$expected_code" ]; then
    echo "$*: expected exit code $expected_code, but got $code: $(cat err)"
    exit 1
  fi
}

expect_text() {
  grep -qF -- "$2" "$1" || { echo "expected '$2' in $1, but got: $(cat "$1")"; exit 1; }
}

printf 'Ann, 2015-06-01, born\nAnn, 2020-06-01, 110\nAnn, 2999-06-01, 116\n' > marks
expect_exit 0 "$PROGRAM" marks -o movie.svg
expect_text out 'dated in the future'

# The list is safe under any of its names.
cp marks original
ln marks hard
ln -s marks soft
ln -s . here
for name in hard soft here/marks "$PWD/marks"; do
  expect_exit 2 "$PROGRAM" marks -o "$name"
  expect_text err 'would overwrite the list'
  expect_exit 2 "$PROGRAM" "$name" -o marks
  expect_text err 'would overwrite the list'
  cmp marks original
done

# It's also safe when it's piped in, which hides its name.
sed s/2999/2021/ marks | expect_exit 2 "$PROGRAM" /dev/stdin -o marks
cmp marks original

# The movie can still go to a pipe.
"$PROGRAM" marks -o /dev/stdout | grep '</svg>' > /dev/null

# A run doesn't end well if its report was lost, whichever stream that goes to.
if [ -w /dev/full ]; then
  expect_exit 3 sh -c '"$PROGRAM" marks -o movie.svg > /dev/full'
  expect_exit 3 sh -c '"$PROGRAM" marks 2> /dev/full'
fi

expect_exit 2 "$PROGRAM" missing
expect_text err 'no such file or folder'

expect_exit 0 "$PROGRAM" --help
expect_text out usage
