#!/bin/sh
# Whatever is mistyped, for a room or a listener, the quiz's page refuses it or saves a sheet that
# the built program, $PROGRAM, can mark.
set -e
helpers=$(dirname "$0")/helpers
. "$helpers/browser.sh"

cp "$helpers/odd_names.txt" inn
"$PROGRAM" inn --closed Attic --out odd > report

play odd > sheets <<'LISTENERS'
  const names = Array.from(document.querySelectorAll("option"), option => option.value);
  const slips = [
    ..."?#.+\"' \t\0\u001b\u0085\u00ad\u200e\u2028\u0301\ufeff\u{10fe80}\ud800eıß", "", "Attic",
  ];
  let seed = 1;
  const below = limit => (seed = seed * 48271 % 2147483647) % limit;
  function mistyped(name) {
    const at = below(name.length + 1);
    return name.slice(0, at) + slips[below(slips.length)] + name.slice(at + below(2));
  }

  for (let number = 0; number < 250; number++) {
    const typed = boxes.map(() => names[below(names.length)]), wrong = below(boxes.length);
    typed[wrong] = mistyped(typed[wrong]);
    if (!answer(mistyped("Ann") + " " + number, typed)) {
      typed[wrong] = boxes[wrong].value;
      expectRefused(typed, wrong);
    }
  }

  slips.forEach((slip, index) => answer(slip + "Bob" + slip + " " + index, []));
  for (const name of ["Attic", "Diningroom", "Snug + Café", "Ipek"]) expectRefused(["", name], 1);
LISTENERS
"$PROGRAM" inn --key odd/answer-key.txt --mark sheets > marks
test "$(grep -ac ' of 23$' marks)" -ge 50
