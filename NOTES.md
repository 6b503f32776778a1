# Notes

## Rules that must always hold

1. A chime that's in use stays note for note as it was, unless its room is named with `--replace`.
2. No room's chime is the beginning of another's.
3. Every new chime differs from all the rest, and from each retired one, by at least the minimum. It
   isn't the beginning of a retired one, and none is the beginning of it.
4. No two calls imitate a new chime, and no new chime supplies a missing note to an imitation of
   another room.
5. A tune is refused only if it would itself break one of those rules.
6. Every room gets a chime, or is named as left without one. It's left out only once every candidate
   has been refused.
7. A new chime uses only the listed bells, and suits its room's urgency.
8. A closed room counts like any other in those rules, so closing it never changes which chimes are
   composed, which rooms are left out, or their tallies.
9. However often a plan is saved and reused, it keeps each room's own chime, open or closed, and
   every retired chime and comment.
10. Every room has a name, and no two have the same one.
11. Each WAV plays the chime that it's meant to, and the answer key says what the quiz plays.
12. Every note of an open room's chime is drawn on that room's card, and none covers another's name.
13. The quiz asks every open room that has a chime, and never plays or offers a closed room.
14. Any sheet that the page saves can be marked against its own key, and a sheet that names one quiz
    is never marked against another's.
15. When a quiz is marked, each call is counted exactly once for each listener, as right or missed.

## Other rules

### Files and names

- In a plan, a key or a sheet, a line ends with LF or CR LF, a comment needs a line of its own, and
  blank lines are skipped.
- When names are compared, U+00AD, U+200B, U+200C, U+200D, U+2060 and U+FEFF are ignored. Then any
  run of white space, including no-break spaces, counts as one space, or as none at either end. That
  goes for rooms and listeners, in the files, on the command line and on the quiz's page.
- A name can't have a tab or any other control character. A room's may have a colon, but not one
  that's followed by urgent, normal or calm.

### The plan

- The step is from 20 to 2000 ms, and chimes in use are played at it too.
- A chime in use is one note at a time. It may have pitches that aren't among the bells, and any
  length that fits in a WAV along with its partner in the quiz.
- A chime is the beginning of another if the other starts with the same bells at the same times.
  That includes an identical chime, but not the same tune in another key. When a plan is refused for
  that, both rooms are named, and the message advises `--replace` for one of them.
- A plan may have any number of `retired:` lines, anywhere, and a chime in use may match one.

### Composing

- A new chime's last note is struck within 14 steps of its first. Its urgency sets its pace:
  - Urgent: four to six notes, each 1 or 2 steps after the last, and 1 to 1.4 on average.
  - Normal: four to six notes, each 1 to 3 steps after the last, and 1.5 to 2.25 on average.
  - Calm: three to five notes, each 2 to 4 steps after the last, and 2.5 to 3.5 on average.
- The most urgent rooms choose first, and prefer short, smooth tunes. If that leaves rooms out, a
  second attempt prefers longer ones, and then both are made again in the order calm, urgent,
  normal. The set that leaves fewest out is used, counting the most urgent first. A tie goes to the
  earliest.
- A room is left out without trying other seeds, or tunes outside its pace.
- A bell that's a whole chime in use counts as not listed, though it stays in the saved plan. If
  every bell is one, the tallies count the tunes on all of them.
- What rings before an imitation's first note or after its last is ignored.
- A retired chime plays no part in an overlap, or in which acceptable tune is preferred.
- The same plan and seed give the same chimes and the same quiz.

### The report

- The most urgent of the rooms that are left out come first, with the tallies of the set that's
  used. The count of tunes tried includes those that other rooms took, and the reasons don't.
- A tune is tallied under the first reason that applies, for a chime that rings or a retired one:
  sharing a beginning, then being too alike, then an overlap.
- If a chime in use is heard inside another, its warning says so, in place of how two calls could
  imitate it. It names the first such room in the plan.
- Warnings, "Most like", the chart's scales and the quiz's pairs come from the open rooms alone. So
  there's no warning of an imitation that needs a closed room's call.
- Closed rooms are listed in the plan's order and spelling. The one room that stays open may be left
  without a chime.

### What's saved

- When some rooms are left out, the others' files are still saved.
- If saving fails partway, the folder has no report.txt, and has to be emptied before it's used
  again.
- A pitch is written back in one spelling, so G#5 becomes Ab5. Waits after the last note are
  dropped.
- After its rooms, the saved plan lists its own retired chimes, and then those just retired, in room
  order. A tune is listed once, but the same tune in another key is listed too.
- A comment is saved without the white space at its ends, directly above the setting, room or
  retired chime that followed it, or else at the end. One above a replaced room stays with the room.
  Blank lines aren't kept.
- A bell that's struck while it still rings always gets louder.
- On the chart, the longest chime of up to 14 steps sets the shared time scale. A longer one has 12
  steps to a line, and a gap that runs off one line carries on in the next.
- A name on the chart shrinks if it might reach the urgency. A space, a digit or a letter from a to
  z other than m and w is allowed 0.65 times the font's size. Any other character gets 1.1, or twice
  that if it's an emoji or a wide East Asian one. A wider sign, such as ‱, or an unusually wide font
  can still overrun, and a name of several hundred letters may not show at all.

### The quiz and its marks

- A name that has a + or begins with a quote is put in quotes in a key or a sheet, with its own
  quotes doubled. The page's list of rooms does the same, with · in place of +.
- A quiz's code is on its page, in its key and in each sheet that the page saves. It comes from the
  answers, as they're spelled, and from when each bell is struck, so it differs if they do, barring
  rare chance.
- Each box on the page is for one room, which may be typed in quotes, and is saved as the plan
  spells it. The page won't save without a listener's name, if the quiz has no questions, or while a
  box holds anything but a room on its list. It points to the first such box, and keeps all the
  answers.
- Marking takes one `--key`, and can't go with `--out`, `--replace` or `--closed`. It ignores
  `--seed`, and needs only the names from the plan. If any file is wrong, there are no marks.
- A `quiz:` line may stand anywhere, in capitals or not, with any code but an empty one. A key may
  have one, and a file of sheets may have several. Each has to match the key's, and is refused if
  the key has none. That's reported at the `quiz:` line, even if an earlier line is wrong too.
- A key's heading is optional, and its questions may have any numbers, in any order. Each needs a
  room.
- A file of sheets has to name a listener before its first answer. Each listener needs a name of
  their own, across all the files.
- Answers may be in any order, empty or absent, and a room that's named twice in one counts once. An
  answer is refused if it's given twice, isn't for a question in the key, names a room that isn't in
  the plan, or has more rooms than rang.
- "Taken for" counts only answers that miss exactly one room and name exactly one that didn't ring.
  The highest counts come first, ties go by the plan's order, and counts are printed without commas.
