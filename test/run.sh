#!/bin/sh
# Tests the output and exit codes of the built program, $PROGRAM. It runs in an empty folder.
set -e
set -u

# Runs a command, saves what it prints in the files out and err, and checks its exit code.
expect_exit() {
  expected_code=$1
  shift
  code=0
  "$@" > out 2> err || code=$?
  if [ "$code" != "$expected_code" ]; then
    echo "$*: expected exit code $expected_code, but got $code: $(cat err)"
    exit 1
  fi
}

expect_text() {
  grep -qF -- "$2" "$1" || { echo "expected '$2' in $1, but got: $(cat "$1")"; exit 1; }
}

cat > inn <<PLAN
bells: C5 D5 E5 G5 A5 C6
room Front door: normal, E5 - - C5
room Kitchen: urgent
room Snug: normal
room Garden: calm
PLAN
expect_exit 0 "$PROGRAM" inn --out set
cmp out set/report.txt
expect_text set/chart.svg "Front door"
expect_text set/answer-key.txt Kitchen
expect_text set/rooms/01-front-door.wav WAVEfmt
expect_text out 'kept    E5 - - C5'

echo 'minimum difference: 99' >> inn
expect_exit 1 "$PROGRAM" inn
expect_text out '  Garden (calm)'

expect_exit 2 "$PROGRAM" missing
expect_text err 'no such file or folder'

expect_exit 0 "$PROGRAM" --help
expect_text out usage
