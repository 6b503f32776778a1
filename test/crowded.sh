#!/bin/sh
# Runs crowded plans through the built program, $PROGRAM. They have too many bells for
# src/main.tests.
set -e

# If the calm rooms chose last, seven of them would be left out.
printf 'bells: C5 D5 E5 F5 G5 A5 B5 C6\nminimum difference: 6\n' > inn
for floor in $(seq 10); do
  echo "room ${floor}A: urgent"
  echo "room ${floor}B: normal"
  echo "room ${floor}C: normal"
  echo "room ${floor}D: calm"
done >> inn

"$PROGRAM" inn > out || test $? = 1
test "$(grep -c '^[0-9]*[ABC] .* new ' out)" = 30
test "$(grep -c '^[0-9]*D .* new ' out)" -ge 8
