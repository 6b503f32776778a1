# Reviews

## 2027-01-07, at ed49a92

**No bug was found.**

### What was tried

- 300 random plans with odd names, each saved and reused up to three times with `--closed` and
  `--replace`. The 777 accepted runs agreed with a separate model on the chimes' rules, the warnings,
  "Most like", the saved plan, which rooms have sounds and cards, the key and the marks. So did the
  refusals. Closing rooms never changed the saved plan or another room's WAV.
- 1,040 two-room questions on two to five bells, worked out from their samples. Each played the
  pair in the key, and no other pair could have made the same sound.
- The quiz's page and the chart in Chromium, with 31 awkward names and a closed room. What the page
  saved was marked in full, also after changing the answers and saving again.
- Links, pipes, odd folder names, three runs saving to one folder at once, files cut short, the same
  sheet twice, and the extremes of the seed, step, pitch and minimum.
- Six plans of 200 rooms, which took 19 to 89 s with four running at once.

### For the owner to decide

None of these breaks a stated rule, but each could hurt. `h` is the folder that
`examples/heron.txt --out h` saves.

1. **A sheet can be marked against another quiz's key, without warning.** A sheet doesn't say which
   quiz it's from. A perfect sheet for `h/plan.txt --closed Attic --closed Garden` gets 6 of 16, with
   exit 0, against the key for `--closed Snug --closed Kitchen`. A perfect sheet for `h` gets 18 of
   20 against the key saved by `--replace Snug`, and Dining room and Kitchen are wrongly shown as
   mixed up. Also, `--key A --mark Ann --key B --mark Dee` is accepted, and marks both against B.
   Should a sheet name its quiz, and a second `--key` be refused?
2. **Rooms can be left out though chimes exist, and "More bells" is then the wrong advice.** List the
   15 white-key bells from C4 to C6, give 12 normal rooms one bell each as their chime in use (C4 to
   G5), and add six urgent rooms. Three are left out. With `bells: A5 B5 C6`, all six get chimes.
   README.md says that the search is a sample. Should it skip bells that no new chime may use?
3. **One unknown answer stops everyone's marks.** A listener who types `?` or misspells a room can
   still save from the page. Marking then exits with 2 until that line is edited. Should the page
   warn them?
4. **Two open rooms can sound just like a closed one in the quiz.** With Door `G5 - E5`, Desk `C5`
   and Attic `G5 C5 E5` in use, `--closed Attic --seed 4` makes question 3 the same, byte for byte,
   as Attic's WAV. Its answer is Door and Desk. The warning about it shows only while Attic is open.
   Should the quiz avoid that timing?
5. **A closed room can leave an open one without a chime, and the report doesn't say so.** With
   `bells: C5`, a closed Desk whose chime is `C5`, and a Snug that needs one, Snug is left out for
   "sharing a beginning" with a chime that isn't in the table. Should the report point to it?
6. **Some names that read alike are two rooms.** `Captain's` and `Captain’s` each get a chime, as do
   the Turkish `Işık` and `IŞIK`. Should either pair count as a repeat?

## 2027-01-07, second review, at 35b6b7b

**No bug was found.**

### What was tried

- 439 characters in rooms' names, including every format and space character that a plan accepts,
  and the noncharacters. The chart stayed well-formed, and the saved plan read back. Chromium
  downloaded a sheet with each name picked from the page's list, and all 879 calls were marked right.
- The quiz's page at a phone's width and in its print style, with every sound played from its folder.
- 86 composed sets on two to five bells, with every pair at every timing that the quiz could choose.
  No two pairs gave the same notes. In 30 sets for the example, no pair played a third room's bells
  in a rhythm that the difference would count as the same.
- 70 plans of 12 or 40 rooms, with two to eight bells and minimums from 1 to 8, which took at most
  16 s. Also 11 crowded plans of 100 or 200 rooms, all 120 bells, up to 30 long tunes in use, and a
  tune of 500 notes.
- 90 runs that were sent SIGINT, SIGTERM or SIGKILL at different moments, 55 of them partway through
  saving. None left a damaged file under its final name, or a report in an incomplete folder. A full
  or closed output, and a limit on a file's size, each gave exit 3.
- Twelve rounds of replacing the same two rooms, and editing a saved plan by hand.
- Mistyped commands, files given in the wrong order, Latin-1 and UTF-16 plans, and sheets joined with
  a byte order mark or no line ending between them. Each was refused with exit 2.

Nobody listened to the sounds.

### For the owner to decide

The six questions above are still open, and these are new. `h` is as above.

7. **A deleted room's chime can go straight to another room.** In `h/plan.txt`, delete Snug's line
   and add `room Cellar: normal`. Cellar gets Snug's tune, `G5 D5 - G5 C6 - G5`, note for note, so
   staff would go to the wrong room. A `retired:` line prevents that, but README.md doesn't say how to
   remove a room. Should it?
8. **Four bells can take five minutes, where README.md says "about a minute".** `bells: C5 E5 G5 C6`
   with 200 normal rooms took 301 s, running alone and printing nothing until the end. Every room got
   a chime. Replacing the eighth room in its saved plan took another 76 s. With five bells, the same
   rooms took 54 s. Are inns that large expected, or should only the figure change?
9. **Calm rooms are crowded out at a minimum of 6, which README.md says suits most inns.** List the
   eight white-key bells from C5 to C6, and 40 rooms that go urgent, normal, normal, calm in turn.
   Seven of the ten calm rooms are left out, and five to seven with seeds 2 to 6. Compose the calm
   rooms alone, and add the rest to that saved plan, and only two rooms are left out. README.md says
   that a better set may be missed. Should the program try that order, or the report suggest it?
10. **Adding a room in the middle of a saved plan renumbers the later rooms' sounds.** With Cellar
    above Kitchen in `h/plan.txt`, `03-kitchen.wav` becomes `04-kitchen.wav`, and 03 is Cellar's.
    Deleting a room does the same. That matters if the sounds are installed by number. Should README.md
    say to add rooms at the end?
11. **The saved plan drops every comment.** That includes a room that was commented out for a while,
    along with its chime. README.md says to use the saved plan from then on. Should it keep them?
12. **Reloading the quiz's page clears its answers, without asking.** A quiz for 40 rooms has 60
    questions. Should the page keep them, or warn the listener?
