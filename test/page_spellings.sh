#!/bin/sh
# The quiz's page knows each room in any case or spacing, as the built program, $PROGRAM, does.
set -e
helpers=$(dirname "$0")/helpers
. "$helpers/browser.sh"

cp "$helpers/odd_names.txt" inn
"$PROGRAM" inn --closed Attic --out odd > report
{ echo '<pre id="key">'; cat odd/answer-key.txt; echo '</pre>'; } >> odd/quiz/index.html

# However they type them, these listeners get all the lone calls right.
play odd > sheets <<'LISTENERS'
  const right = document.getElementById("key").textContent.match(/(?<=^\d+\. ).*/gm).slice(0, 11)
    .map(name => name.startsWith('"') ? name.slice(1, -1).replaceAll('""', '"') : name);
  const typings = [
    name => name,
    name => name.toLowerCase(),
    name => name.replace(/[^ı]/g, c => c.toUpperCase()),
    name => name.replace("Σ", "σ").replace("ß", "ẞ").normalize("NFD"),
    name => "\u00a0" + name.replaceAll(" ", " \u200b\u3000") + "\u00ad\u0085",
  ];
  typings.forEach((typing, index) => answer("Typist " + index, right.map(typing)));
LISTENERS
"$PROGRAM" inn --key odd/answer-key.txt --mark sheets > marks
test "$(grep -c '^Typist [0-4]: 11 of 23$' marks)" = 5
