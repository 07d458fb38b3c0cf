#!/bin/sh
# Tests the output and exit codes of the built program, $PROGRAM. It runs in an empty folder.
set -eu

# Runs a command, saves what it prints in the files out and err, and checks its exit code.
expect_exit() {
  expected_code=$1
  shift
  code=0
  "$@" > out 2> err || code=$?
  if [ "$code" != "$expected_code" ]; then
    echo "$*: expected exit code $expected_code, but got $code: $(cat err)"
    exit 1
  fi
}

expect_text() {
  grep -qF -- "$2" "$1" || { echo "expected '$2' in $1, but got: $(cat "$1")"; exit 1; }
}

cat > plot <<'END'
length: 20'
section: 1-1/2 sch40 steel
line: 500 lb at 0'
line: 500 lb at 10'
line: 500 lb at 20'
fixture: 200 lb at 5'
END

expect_exit 0 "$PROGRAM" plot -o out.ppm
expect_text out '154.42 lb'
expect_text out SLACK
[ "$(head -n 2 out.ppm | tr '\n' ' ')" = 'P6 1400 720 ' ]
[ "$(wc -c < out.ppm)" -eq $((16 + 3 * 1400 * 720)) ]

# A report that can't be written must not pass for an answer.
if [ -c /dev/full ]; then
  expect_exit 3 sh -c '"$PROGRAM" plot -o out.ppm > /dev/full'
  expect_text err 'the report is incomplete'
fi

echo "fixture: 5 lb at 21'" >> plot
expect_exit 2 "$PROGRAM" plot -o out.ppm
expect_text err 'line 7'

expect_exit 0 "$PROGRAM" --help
expect_text out usage
