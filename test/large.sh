#!/bin/sh
# Runs a large inn through the built program, $PROGRAM, and then feeds its saved plan back in:
# as it is, to mark its quiz, to replace chimes, and to close rooms.
set -e
. "$(dirname "$0")/helpers/floors.sh"

inn_with_floors 20 > inn
"$PROGRAM" inn --out set > first
test "$(grep -c ' new ' first)" = 80
test "$(ls set/rooms | wc -l)" -eq 80
test "$(ls set/quiz/*.wav | wc -l)" -eq 120

# Chimes in use are checked against each other afresh, so any fault would show as a warning.
"$PROGRAM" set/plan.txt > second
sed 's/ new  / kept /' first | diff - second

# A thousand listeners who get everything right, and as many who answer nothing.
for number in $(seq 1000); do
  echo "listener: Keen $number"
  grep '^quiz: \|^[0-9]*\. ' set/answer-key.txt
  echo "listener: Absent $number"
done > sheets
"$PROGRAM" set/plan.txt --key set/answer-key.txt --mark sheets > marks
test "$(grep -c '^Keen [0-9]*: 160 of 160$' marks)" = 1000
test "$(grep -c '^Absent [0-9]*: 0 of 160$' marks)" = 1000
test "$(grep -c '^  [0-9]*[A-D]: 2000 of 4000$' marks)" = 80

# Two rooms get new chimes, and no other line of the plan changes.
"$PROGRAM" set/plan.txt --replace 20d --replace 1a --out next > third
test "$(grep -c ' replaced ' third)" = 2
grep -v '^room \(1A\|20D\):' set/plan.txt > expected
sed -n 's/^room \(1A\|20D\): [a-z]*,/retired:/p' set/plan.txt >> expected
grep -v '^room \(1A\|20D\):' next/plan.txt | diff expected -

# Half the rooms close. The rest keep their sounds' numbers, and the saved plan doesn't change.
set --
for floor in $(seq 20); do set -- "$@" --closed "${floor}d" --closed "${floor}b"; done
"$PROGRAM" set/plan.txt "$@" --out winter > fourth
test "$(grep -c ' kept ' fourth)" = 40
test "$(tail -n 1 fourth)" = "Closed: $(seq 20 | sed 's/.*/&B, &D/' | paste -sd, | sed 's/D,/D, /g')"
diff set/plan.txt winter/plan.txt
rm set/rooms/*[bd].wav
diff -r set/rooms winter/rooms
test "$(ls winter/quiz/*.wav | wc -l)" -eq 60
test "$(grep -c '^[0-9]*\. [0-9]*[AC]\( + [0-9]*[AC]\)\?$' winter/answer-key.txt)" = 60
test "$(grep -o '<option value=.[0-9]*[A-D]' winter/quiz/index.html | grep -c '[AC]$')" = 40
test "$(cat winter/quiz/index.html winter/chart.svg | grep -c '[0-9][BD]\b')" = 0
