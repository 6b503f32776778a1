#!/bin/sh
# Runs a large inn through the built program, $PROGRAM, and then feeds its saved plan back in.
set -e

echo 'bells: C5 D5 E5 F5 G5 A5 B5 C6' > inn
for floor in $(seq 20); do
  echo "room ${floor}A: urgent"
  echo "room ${floor}B: normal"
  echo "room ${floor}C: normal"
  echo "room ${floor}D: calm"
done >> inn

"$PROGRAM" inn --out set > first
test "$(grep -c ' new ' first)" = 80
test "$(ls set/rooms | wc -l)" -eq 80
test "$(ls set/quiz/*.wav | wc -l)" -eq 120

# Chimes in use are checked against each other afresh, so any fault would show as a warning.
"$PROGRAM" set/plan.txt > second
sed 's/ new  / kept /' first | diff - second
