#!/bin/sh
# Fills in the quiz's page, and checks exactly what it saves and how the built program, $PROGRAM,
# marks that.
set -e
helpers=$(dirname "$0")/helpers
. "$helpers/browser.sh"

cat > inn <<'PLAN'
bells: C5
room Bar + Grill: calm, C5
room "Snug": calm, D5
room Café · </script>: calm, E5
room The "Loft": calm, F5
PLAN
"$PROGRAM" inn --out set > report
diff - set/answer-key.txt <<'KEY'
Answer key. Where two rooms ring together, either order is right.

quiz: EBC83274
1. "Bar + Grill"
2. The "Loft"
3. """Snug"""
4. Café · </script>
5. The "Loft" + "Bar + Grill"
6. """Snug""" + Café · </script>
KEY

play set > sheets <<'LISTENERS'
  answer(" \u200b", ["Bar + Grill"]);
  expectRefused(["Bar + Grill", "?", "", "Dinning room"], 1);
  expectRefused(["Bar + Grill", "", "", "Dinning room"], 3);
  answer("Zoé", [
    "Bar + Grill", 'The "Loft"', '"Snug"', "Café · <\/script>",
    "Bar + Grill", 'The "Loft"', '"Snug"', "Café · <\/script>",
  ]);
  answer(" Bob\u2028B\u001b ", [
    '"bar + grill"', " ", '"snug"', '"Café · <\/script>"', "", ' "Snug" ', '"Snug"', '"Snug"',
  ]);
LISTENERS

# Nothing was saved for the listener who gave no name, or for those who named no room.
diff - sheets <<'SHEETS'
listener: Zoé
quiz: EBC83274
1. "Bar + Grill"
2. The "Loft"
3. """Snug"""
4. Café · </script>
5. "Bar + Grill" + The "Loft"
6. """Snug""" + Café · </script>
listener: Bob B
quiz: EBC83274
1. "Bar + Grill"
2.
3. """Snug"""
4. Café · </script>
5. """Snug"""
6. """Snug""" + """Snug"""
SHEETS
"$PROGRAM" inn --key set/answer-key.txt --mark sheets > marks
diff - marks <<'MARKS'
Zoé: 8 of 8
Bob B: 4 of 8

Missed:
  The "Loft": 2 of 4
  Bar + Grill: 1 of 4
  Café · </script>: 1 of 4
MARKS
