#!/bin/sh
# Tests the output and exit codes of the built program, $PROGRAM. It runs in an empty folder.
set -eu

# Runs a command, saves what it prints in the files out and err, and checks its exit code.
expect_exit() {
  expected_code=$1
  shift
  code=0
  "$@" > out 2> err || code=$?
  if [ "$code" != "$expected_code" ]; then
    echo "$*: expected exit code $expected_code, but got $code: $(cat err)"
    exit 1
  fi
}

expect_text() {
  grep -qF -- "$2" "$1" || { echo "expected '$2' in $1, but got: $(cat "$1")"; exit 1; }
}

printf 'team,striker,non_striker,runs,extras,call,dismissed\nOwls,Ann,Bea,4,0,,\n' > log.csv
expect_exit 0 "$PROGRAM" log.csv
expect_text out 'Owls are batting first'
mv out printed.svg
expect_exit 0 "$PROGRAM" -o saved.svg < log.csv
cmp printed.svg saved.svg

# --out can't be a log, by any name, however the one that's drawn comes in.
cp log.csv kept.csv
ln -s log.csv link.csv
for name in log.csv ./log.csv link.csv kept.csv; do
  expect_exit 2 "$PROGRAM" log.csv -o $name
  expect_text err '--out is a log'
  expect_exit 2 "$PROGRAM" -o $name < log.csv
  expect_text err '--out is a log'
  cat log.csv | expect_exit 2 "$PROGRAM" -o $name
  expect_text err '--out is a log'
  cmp log.csv kept.csv
done

# Nor can it be one that's written on the way in.
{ sleep 1; cat log.csv; } | tee match.csv | expect_exit 2 "$PROGRAM" -o match.csv
expect_text err '--out is a log'
cmp log.csv match.csv

# Only an empty file or a picture is replaced, by any name.
tr , ';' < log.csv | tee old.csv > kept.csv
ln -s old.csv old_link.csv
for name in old.csv old_link.csv; do
  expect_exit 2 "$PROGRAM" log.csv -o $name
  expect_text err "--out isn't empty"
  expect_exit 2 sh -c '"$PROGRAM" log.csv -o "$0" >> old.csv' $name
  cmp old.csv kept.csv
done

for before in '' '<svg/>'; do
  printf "$before" > other.svg
  expect_exit 0 "$PROGRAM" -o other.svg < log.csv
  cmp printed.svg other.svg
done

# A stream is written to, and never read.
expect_exit 0 "$PROGRAM" log.csv -o /dev/stdout
cmp printed.svg out
"$PROGRAM" log.csv -o /dev/stdout | cmp printed.svg -

# It's still a stream when it's sent to a file, though it can't be added to a log.
ln -s /dev/stdout stream
for name in /dev/stdout /dev/stderr /dev/fd/1 stream; do
  { echo '<html>'; "$PROGRAM" log.csv -o $name; } > page.html 2>&1
  { echo '<html>'; cat printed.svg; } | cmp page.html -
done

expect_exit 2 sh -c '"$PROGRAM" log.csv -o /dev/stdout >> match.csv'
cmp log.csv match.csv

# An --out that can't even be looked at is a failure to write.
ln -s loop loop
expect_exit 3 "$PROGRAM" log.csv -o loop
expect_exit 3 "$PROGRAM" -o loop < log.csv
expect_text err "the picture wasn't written"

echo 'Owls,Ann,Bea,0,0,,Cat' >> log.csv
expect_exit 1 "$PROGRAM" log.csv
expect_text err 'line 3: the dismissed batter'

expect_exit 2 "$PROGRAM" missing
expect_text err 'no such file or folder'

expect_exit 0 "$PROGRAM" --help
expect_text out usage
expect_text out '--best-stands N'
expect_text out '--all-out'
expect_text out 'no result for rain'
