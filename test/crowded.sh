#!/bin/sh
# Runs crowded plans through the built program, $PROGRAM. They have too many bells for
# src/scenes/.
set -e
. "$(dirname "$0")/helpers/floors.sh"

# If the calm rooms chose last, seven of them would be left out.
{ inn_with_floors 10; echo 'minimum difference: 6'; } > inn
"$PROGRAM" inn > out || test $? = 1
test "$(grep -c '^[0-9]*[ABC] .* new ' out)" = 30
test "$(grep -c '^[0-9]*D .* new ' out)" -ge 8

# Twelve rooms each have one bell as their chime, which leaves three bells for new ones.
taken='C4 D4 E4 F4 G4 A4 B4 C5 D5 E5 F5 G5'
number=0
for bell in $taken; do
  number=$((number + 1))
  echo "room Room $number: normal, $bell"
done > rooms
for number in $(seq 6); do echo "room Urgent $number: urgent"; done >> rooms

echo "bells: $taken A5 B5 C6" | cat - rooms > inn
"$PROGRAM" inn --out set > out
grep ' new ' out > new
diff - new <<REPORT
Urgent 1  urgent   new     B5 A5 C6 A5            Urgent 6   5 (rhythm 2, shape 3)
Urgent 2  urgent   new     A5 B5 - B5 B5 A5 - C6  Urgent 6   5 (rhythm 1, shape 4)
Urgent 3  urgent   new     C6 - A5 A5 A5 A5 B5    Urgent 6   5 (rhythm 2, shape 3)
Urgent 4  urgent   new     A5 B5 B5 - A5 - A5 A5  Urgent 6   5 (rhythm 3, shape 2)
Urgent 5  urgent   new     A5 A5 A5 - B5 C6 - C6  Urgent 6   5 (rhythm 3, shape 2)
Urgent 6  urgent   new     C6 C6 - A5 B5 B5 B5    Urgent 1   5 (rhythm 2, shape 3)
REPORT
test "$(head -n 1 set/plan.txt)" = "bells: $taken A5 B5 C6"

echo 'bells: A5 B5 C6' | cat - rooms > spare
"$PROGRAM" spare | diff - out
