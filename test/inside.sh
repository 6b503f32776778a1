#!/bin/sh
# Runs the built program, $PROGRAM, on plans in which one chime in use is heard inside another.
# They have too many bells for src/scenes/.
set -e

# A desk bell is the doorbell's last note.
cat > inn <<PLAN
bells: D5 F5 G5 A5 B5 D6
room Desk: normal, C5
room Front door: normal, E5 - C5
room Kitchen: urgent
room Snug: normal
room Library: calm
PLAN
"$PROGRAM" inn > out
diff out - <<REPORT
Room        Urgency  Status  Chime                      Most like   Difference
Desk        normal   kept    C5                         Front door  2 (rhythm 1, shape 1)
Front door  normal   kept    E5 - C5                    Desk        2 (rhythm 1, shape 1)
Kitchen     urgent   new     D5 F5 G5 B5                Desk        6 (rhythm 3, shape 3)
Snug        normal   new     D6 - - G5 D5 A5            Desk        6 (rhythm 3, shape 3)
Library     calm     new     F5 - - - A5 - - D6 - - G5  Desk        6 (rhythm 3, shape 3)

These chimes in use were kept, but may be mistaken:
  Desk and Front door differ by only 2 (rhythm 1, shape 1).
  Desk can be heard inside Front door.
REPORT

# The doorbell is the end of a longer chime.
cat > inn <<PLAN
bells: D5 F5 A5 B5 D6
room Front door: normal, E5 - C5
room Dining room: calm, G5 - E5 - C5
room Kitchen: urgent
room Snug: normal
PLAN
"$PROGRAM" inn --seed 2 > out
diff out - <<REPORT
Room         Urgency  Status  Chime            Most like    Difference
Front door   normal   kept    E5 - C5          Dining room  2 (rhythm 1, shape 1)
Dining room  calm     kept    G5 - E5 - C5     Front door   2 (rhythm 1, shape 1)
Kitchen      urgent   new     F5 A5 B5 - D6    Front door   6 (rhythm 2, shape 4)
Snug         normal   new     A5 - - D5 A5 D5  Front door   6 (rhythm 3, shape 3)

These chimes in use were kept, but may be mistaken:
  Front door and Dining room differ by only 2 (rhythm 1, shape 1).
  Front door can be heard inside Dining room.
REPORT

# The longer chime has a stray note in between.
cat > inn <<PLAN
bells: F5 A5 B5 D6
room Front door: normal, E5 - C5 - G4
room Dining room: calm, E5 D5 C5 - G4 - C5
room Kitchen: urgent
PLAN
"$PROGRAM" inn > out
diff out - <<REPORT
Room         Urgency  Status  Chime               Most like    Difference
Front door   normal   kept    E5 - C5 - G4        Dining room  4 (rhythm 2, shape 2)
Dining room  calm     kept    E5 D5 C5 - G4 - C5  Front door   4 (rhythm 2, shape 2)
Kitchen      urgent   new     B5 D6 A5 B5         Front door   6 (rhythm 3, shape 3)

These chimes in use were kept, but may be mistaken:
  Front door can be heard inside Dining room.
REPORT
