#!/bin/sh
# Fills in the quiz's page in Chromium, and has the built program, $PROGRAM, mark what it saves.
set -e
command -v chromium > /dev/null || { echo 'needs chromium' > "$SKIP_FILE"; exit 0; }

# Opens a saved folder's page, and runs the JavaScript on standard input there. It prints each sheet
# that's saved, and then anything that's thrown.
play() {
  listeners=$(cat)
  cat "$1/quiz/index.html" - > played.html <<DRIVER
<script>
  const boxes = Array.from(document.querySelectorAll("li input"));
  let saved = "";
  HTMLAnchorElement.prototype.click = function () {
    const request = new XMLHttpRequest();
    request.open("GET", this.href, false);
    request.send();
    saved += request.responseText;
  };

  // Returns true if a sheet was saved.
  function answer(name, typed) {
    const before = saved.length;
    document.querySelector("label input").value = name;
    boxes.forEach((box, index) => box.value = typed[index] ?? "");
    document.querySelector("button").click();
    return saved.length > before;
  }

  function expectRefused(typed, wrong) {
    const isRefused = !answer("Cy", typed)
      && document.activeElement === boxes[wrong]
      && /pick a room.*leave.*empty/i.test(boxes[wrong].validationMessage)
      && boxes.every((box, index) => box.value === (typed[index] ?? ""));
    if (!isRefused) throw "box " + wrong + " should be refused in " + JSON.stringify(typed);
  }

  try { $listeners } catch (error) { saved += error + "\n"; }
  document.documentElement.textContent = "\n" + btoa(unescape(encodeURIComponent(saved))) + "\n";
</script>
DRIVER
  timeout 60 chromium --headless --no-sandbox --disable-background-networking \
    --user-data-dir="$PWD/profile" --dump-dom "file://$PWD/played.html" > page 2> log
  sed -n '/^[A-Za-z0-9+\/=]*$/p' page | base64 -d
}

cat > inn <<'PLAN'
bells: C5
room Bar + Grill: calm, C5
room "Snug": calm, D5
room Café · </script>: calm, E5
room The "Loft": calm, F5
PLAN
"$PROGRAM" inn --out set > report
diff - set/answer-key.txt <<'KEY'
Answer key. Where two rooms ring together, either order is right.

quiz: EBC83274
1. "Bar + Grill"
2. The "Loft"
3. """Snug"""
4. Café · </script>
5. The "Loft" + "Bar + Grill"
6. """Snug""" + Café · </script>
KEY

play set > sheets <<'LISTENERS'
  answer(" \u200b", ["Bar + Grill"]);
  expectRefused(["Bar + Grill", "?", "", "Dinning room"], 1);
  expectRefused(["Bar + Grill", "", "", "Dinning room"], 3);
  answer("Zoé", [
    "Bar + Grill", 'The "Loft"', '"Snug"', "Café · <\/script>",
    "Bar + Grill", 'The "Loft"', '"Snug"', "Café · <\/script>",
  ]);
  answer(" Bob\u2028B\u001b ", [
    '"bar + grill"', " ", '"snug"', '"Café · <\/script>"', "", ' "Snug" ', '"Snug"', '"Snug"',
  ]);
LISTENERS

# Nothing was saved for the listener who gave no name, or for those who named no room.
diff - sheets <<'SHEETS'
listener: Zoé
quiz: EBC83274
1. "Bar + Grill"
2. The "Loft"
3. """Snug"""
4. Café · </script>
5. "Bar + Grill" + The "Loft"
6. """Snug""" + Café · </script>
listener: Bob B
quiz: EBC83274
1. "Bar + Grill"
2.
3. """Snug"""
4. Café · </script>
5. """Snug"""
6. """Snug""" + """Snug"""
SHEETS
"$PROGRAM" inn --key set/answer-key.txt --mark sheets > marks
diff - marks <<'MARKS'
Zoé: 8 of 8
Bob B: 4 of 8

Missed:
  The "Loft": 2 of 4
  Bar + Grill: 1 of 4
  Café · </script>: 1 of 4
MARKS

# These names' capitals, accents and quotes are easily mistaken, and some differ in little else.
cat > inn <<'PLAN'
bells: C5
room Dining room: calm, C4
room Straße: calm, D4
room ΟΔΟΣ ᾀ: calm, E4
room Işık: calm, F4
room Işik: calm, G4
room İpek: calm, A4
room Café: calm, B4
room Cafe: calm, C5
room Snug: calm, D5
room "Snug": calm, E5
room Snug + Cafe: calm, F5
room Attic: calm, G5
PLAN
"$PROGRAM" inn --closed Attic --out odd > report
{ echo '<pre id="key">'; cat odd/answer-key.txt; echo '</pre>'; } >> odd/quiz/index.html

# Each room is known in any case or spacing, so these listeners get all the lone calls right.
play odd > sheets <<'LISTENERS'
  const right = document.getElementById("key").textContent.match(/(?<=^\d+\. ).*/gm).slice(0, 11)
    .map(name => name.startsWith('"') ? name.slice(1, -1).replaceAll('""', '"') : name);
  const typings = [
    name => name,
    name => name.toLowerCase(),
    name => name.replace(/[^ı]/g, c => c.toUpperCase()),
    name => name.replace("Σ", "σ").replace("ß", "ẞ").normalize("NFD"),
    name => "\u00a0" + name.replaceAll(" ", " \u200b\u3000") + "\u00ad\u0085",
  ];
  typings.forEach((typing, index) => answer("Typist " + index, right.map(typing)));
LISTENERS
"$PROGRAM" inn --key odd/answer-key.txt --mark sheets > marks
test "$(grep -c '^Typist [0-4]: 11 of 23$' marks)" = 5

# Whatever else is typed, for a room or a listener, the page refuses it or saves what can be marked.
play odd > sheets <<'LISTENERS'
  const names = Array.from(document.querySelectorAll("option"), option => option.value);
  const slips = [
    ..."?#.+\"' \t\0\u001b\u0085\u00ad\u200e\u2028\u0301\ufeff\u{10fe80}\ud800eıß", "", "Attic",
  ];
  let seed = 1;
  const below = limit => (seed = seed * 48271 % 2147483647) % limit;
  function mistyped(name) {
    const at = below(name.length + 1);
    return name.slice(0, at) + slips[below(slips.length)] + name.slice(at + below(2));
  }

  for (let number = 0; number < 250; number++) {
    const typed = boxes.map(() => names[below(names.length)]), wrong = below(boxes.length);
    typed[wrong] = mistyped(typed[wrong]);
    if (!answer(mistyped("Ann") + " " + number, typed)) {
      typed[wrong] = boxes[wrong].value;
      expectRefused(typed, wrong);
    }
  }

  slips.forEach((slip, index) => answer(slip + "Bob" + slip + " " + index, []));
  for (const name of ["Attic", "Diningroom", "Snug + Café", "Ipek"]) expectRefused(["", name], 1);
LISTENERS
"$PROGRAM" inn --key odd/answer-key.txt --mark sheets > marks
test "$(grep -ac ' of 23$' marks)" -ge 50

# A quiz with no questions can't be marked, so its page saves nothing.
printf 'bells: C5\nroom Desk: calm, C5\nroom Snug: urgent\n' > inn
"$PROGRAM" inn --closed Desk --out empty > report || test $? = 1
echo 'saved += answer("Ann", [])' | play empty > sheets
test "$(cat sheets)" = false
