#!/bin/sh
# Tests the output and exit codes of the built program, $PROGRAM. It runs in an empty folder.
set -eu

# Runs a command, saves what it prints in the files out and err, and checks its exit code.
expect_exit() {
  expected_code=$1
  shift
  code=0
  "$@" > out 2> err || code=$?
  if [ "$code" != "$expected_code" ]; then
    echo "$*: expected exit code $expected_code, but got $code: $(cat err)"
    exit 1
  fi
}

expect_text() {
  grep -qF -- "$2" "$1" || { echo "expected '$2' in $1, but got: $(cat "$1")"; exit 1; }
}

cat > week.csv <<END
road, Ashby, Surgery, 10
volunteer, Ann, Ashby, seats 1
hours, Ann, mon, 08:00-12:00
ride, Tom, mon, Ashby, 09:00, Surgery, by 09:30
END
expect_exit 0 "$PROGRAM" week.csv
expect_text out 'Placed 1 of 1 ride, with 20 minutes of driving.'

echo 'ride, Zoe' >> week.csv
expect_exit 1 "$PROGRAM" week.csv
expect_text err 'line 5: expected ride, NAME'

expect_exit 2 "$PROGRAM" missing
expect_text err 'no such file or folder'

expect_exit 0 "$PROGRAM" --help
expect_text out usage
