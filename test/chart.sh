#!/bin/sh
# Runs a long doorbell and wide names through the built program, $PROGRAM. Each report is exact,
# and each chart has a dot for every note.
set -e

cat > doorbell.txt <<PLAN
bells: C5 D5 E5 G5 A5 C6
room Front door: calm, E5 - G#5 - F#5 - B4 - - - E5 - F#5 - G#5 - E5 - - - G#5 - E5 - F#5 - B4 - - - B4 - F#5 - G#5 - E5
room Desk: normal, F4
room Kitchen: urgent
room Sickroom: urgent
PLAN
"$PROGRAM" doorbell.txt --out doorbell > out
diff - out <<REPORT
Room        Urgency  Status  Chime                                                                                              Most like  Difference
Front door  calm     kept    E5 - Ab5 - F#5 - B4 - - - E5 - F#5 - Ab5 - E5 - - - Ab5 - E5 - F#5 - B4 - - - B4 - F#5 - Ab5 - E5  Sickroom   26 (rhythm 14, shape 12)
Desk        normal   kept    F4                                                                                                 Kitchen    6 (rhythm 3, shape 3)
Kitchen     urgent   new     D5 G5 A5 E5                                                                                        Desk       6 (rhythm 3, shape 3)
Sickroom    urgent   new     G5 - E5 D5 C5                                                                                      Desk       6 (rhythm 3, shape 3)
REPORT
test "$(grep -o '<circle' doorbell/chart.svg | wc -l)" -eq 25

cat > wide.txt <<PLAN
bells: C5 D5 E5 G5
room MEADOW WING MORNING ROOM: normal
room WWWWWWWWWWWWWWWWWWWWWWWW: urgent
room Snug: calm
PLAN
"$PROGRAM" wide.txt --out wide > out
diff - out <<REPORT
Room                      Urgency  Status  Chime               Most like                 Difference
MEADOW WING MORNING ROOM  normal   new     C5 G5 - - C5 - D5   WWWWWWWWWWWWWWWWWWWWWWWW  6 (rhythm 3, shape 3)
WWWWWWWWWWWWWWWWWWWWWWWW  urgent   new     D5 - C5 E5 G5       MEADOW WING MORNING ROOM  6 (rhythm 3, shape 3)
Snug                      calm     new     G5 - - - E5 - - D5  MEADOW WING MORNING ROOM  6 (rhythm 2, shape 4)
REPORT
test "$(grep -o '<circle' wide/chart.svg | wc -l)" -eq 11
