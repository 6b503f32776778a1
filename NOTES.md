# Notes

## Open questions about the spec

None.

## Rules that must always hold

1. A chime that's already in use stays note for note as it was, unless I name its room with
   `--replace`.
2. No room's chime is the beginning of another's, even if one of them is closed.
3. Every new chime differs from all the rest by at least the minimum that I chose. It differs that
   much from each retired chime too, and neither is the beginning of the other, however many times
   the plan is saved and reused.
4. No two calls imitate a new chime, and no new chime supplies a missing note to an imitation of
   another room.
5. A tune is refused only if it would break one of those rules. It's refused for an overlap only if
   it's the one imitated, or one of its notes is needed for the imitation.
6. Every room gets a chime, or is named as left without one. It's left out only once every
   candidate has been refused.
7. A new chime uses only the bells that I have, and suits its room's urgency.
8. Each WAV plays the chime that it's meant to, and the answer key says what the quiz plays.
9. The saved plan gives each room its own chime, and keeps every retired one.
10. Every note of every chime is drawn on its own room's card, and no note covers another's name.
11. Every room has a name, and no two have the same one, compared as README.md says.
12. When a quiz is marked, each call is counted exactly once for each listener, as right or missed.
13. The quiz never plays or offers a closed room, and asks every open room that has a chime.
14. Closing a room never changes its chime, or drops it from the saved plan.
15. A sheet that names one quiz is never marked against another's key.
16. Any sheet that the page saves can be marked against its own key.
17. However often a plan is saved and reused, it keeps every comment.

## Other rules

- A chime is the beginning of another if the other starts with the same bells at the same times.
  That includes an identical chime, but not the same tune in another key.
- A chime in use may have pitches that aren't among the bells, and any length that fits in a WAV
  along with its partner in the quiz. It's one note at a time, and is played at the plan's step,
  which is from 20 to 2000 ms.
- When a plan is refused because one chime in use begins another, both rooms are named, and the
  message advises `--replace` for one of them.
- Chimes in use that can imitate each other stay, with a warning, as do those that are too alike.
- An imitation needs the same bells, so one in another key doesn't count. What rings before its first
  note or after its last is ignored.
- If a chime in use is heard inside another, its warning says so, in place of how two calls could
  imitate it. It names the first such room in the plan.
- A bell that's struck while it still rings always gets louder.
- A pitch is written back in one spelling, so G#5 becomes Ab5. Waits after the last note are dropped.
- If every listed bell is a whole chime in use, the tallies count the tunes on all of them.
- A tab inside a room's name is refused, like any other control character.
- A room's name may have a colon, but not one that's followed by urgent, normal or calm. A comment
  needs a line of its own, and a line ends with LF or CR LF.
- A new chime's last note is struck within 14 steps of its first. Its urgency sets its pace:
  - Urgent: four to six notes, each 1 or 2 steps after the last, and 1 to 1.4 on average.
  - Normal: four to six notes, each 1 to 3 steps after the last, and 1.5 to 2.25 on average.
  - Calm: three to five notes, each 2 to 4 steps after the last, and 2.5 to 3.5 on average.
- Short, smooth tunes are preferred. If that leaves rooms out, a second attempt prefers longer ones,
  and is used if it leaves fewer out, counting the most urgent rooms first. If some are still left
  out, both attempts are made again in the order calm, urgent, normal. A tie goes to the earliest.
- Whichever rooms chose first, the report lists the most urgent of those left out first. Its tallies
  are those of the set that's used.
- A room is left out without trying other seeds, or uneven tunes outside its pace, since the pace is
  how staff hear the urgency.
- When two rooms ring together in the quiz, each has a note that the other doesn't strike with it.
- In the answer key, a name that has a + or begins with a quote is put in quotes. So is one with a ·
  in the quiz's list of rooms.
- The same plan and seed give the same chimes and the same quiz.
- The report's count of tunes tried includes those that other rooms took, and its reasons don't.
- When some rooms are left out, the others' files are still saved.
- If saving fails partway, the folder has no report.txt, and has to be emptied before it's used again.
- A tune is tallied under the first reason that applies, for a chime that rings or a retired one:
  sharing a beginning, then being too alike, then an overlap.
- A retired chime only rules tunes out. It doesn't affect which of the others is preferred.
- The saved plan lists the plan's own retired chimes, and then those just retired, in room order. A
  tune is listed once, but the same tune in another key is listed too.
- A comment is saved without the white space at its ends, and blank lines aren't kept. One above a
  replaced room stays with the room, and not with its old chime.
- A closed room's chime will ring again, so rules 3 and 4 count it like any other. Closing a room
  never changes which chimes are composed, which rooms are left out, or their tallies.
- Warnings are worked out among the open rooms alone. So there's none for an imitation that needs a
  closed room's call, and a chime is said to be heard inside the first open room that has it.
- The chart's scales and the quiz's pairs come from the open rooms alone.
- A run needs an open room, but that room may be left without a chime.
- A key's heading is optional, and its questions may have any numbers, in any order. A question in
  the key that names no room is refused.
- A quiz's code comes from its answers, as they're spelled, and from when each bell is struck. A
  `quiz:` line may give any code but an empty one, and a sheet's file may have several such lines.
- A sheet for another quiz is refused at its `quiz:` line, even if an earlier line is wrong too.
- Keys and sheets end their lines as a plan does, and a comment needs a line of its own there too.
- Listeners' names are compared as rooms' are, across all the files, and can't have a control
  character. Each file has to name a listener before its first answer.
- Marking needs only the names from the plan, so a room needn't have a chime there. It ignores
  `--seed`, and prints its counts without commas.
- Each box on the quiz's page is for one room, which may be typed in quotes. It's saved as the plan
  spells it. The page won't save without a listener's name, or if the quiz has no questions.
