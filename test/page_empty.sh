#!/bin/sh
# A quiz with no questions can't be marked, so its page saves nothing.
set -e
helpers=$(dirname "$0")/helpers
. "$helpers/browser.sh"

printf 'bells: C5\nroom Desk: calm, C5\nroom Snug: urgent\n' > inn
"$PROGRAM" inn --closed Desk --out empty > report || test $? = 1
echo 'saved += answer("Ann", [])' | play empty > sheets
test "$(cat sheets)" = false
