# Reviews

## 2027-01-07, at ed49a92

**No bug was found.**

### What was tried

- 300 random plans with odd names, each saved and reused up to three times with `--closed` and
  `--replace`. The 777 accepted runs agreed with a separate model on the chimes' rules, the warnings,
  "Most like", the saved plan, which rooms have sounds and cards, the key and the marks. So did the
  refusals. Closing rooms never changed the saved plan or another room's WAV.
- 1,040 two-room questions on two to five bells, worked out from their samples. Each played the
  pair in the key, and no other pair could have made the same sound.
- The quiz's page and the chart in Chromium, with 31 awkward names and a closed room. What the page
  saved was marked in full, also after changing the answers and saving again.
- Links, pipes, odd folder names, three runs saving to one folder at once, files cut short, the same
  sheet twice, and the extremes of the seed, step, pitch and minimum.
- Six plans of 200 rooms, which took 19 to 89 s with four running at once.

### For the owner to decide

None of these breaks a stated rule, but each could hurt. `h` is the folder that
`examples/heron.txt --out h` saves.

1. **A sheet can be marked against another quiz's key, without warning.** A sheet doesn't say which
   quiz it's from. A perfect sheet for `h/plan.txt --closed Attic --closed Garden` gets 6 of 16, with
   exit 0, against the key for `--closed Snug --closed Kitchen`. A perfect sheet for `h` gets 18 of
   20 against the key saved by `--replace Snug`, and Dining room and Kitchen are wrongly shown as
   mixed up. Also, `--key A --mark Ann --key B --mark Dee` is accepted, and marks both against B.
   Should a sheet name its quiz, and a second `--key` be refused?
2. **Rooms can be left out though chimes exist, and "More bells" is then the wrong advice.** List the
   15 white-key bells from C4 to C6, give 12 normal rooms one bell each as their chime in use (C4 to
   G5), and add six urgent rooms. Three are left out. With `bells: A5 B5 C6`, all six get chimes.
   README.md says that the search is a sample. Should it skip bells that no new chime may use?
3. **One unknown answer stops everyone's marks.** A listener who types `?` or misspells a room can
   still save from the page. Marking then exits with 2 until that line is edited. Should the page
   warn them?
4. **Two open rooms can sound just like a closed one in the quiz.** With Door `G5 - E5`, Desk `C5`
   and Attic `G5 C5 E5` in use, `--closed Attic --seed 4` makes question 3 the same, byte for byte,
   as Attic's WAV. Its answer is Door and Desk. The warning about it shows only while Attic is open.
   Should the quiz avoid that timing?
5. **A closed room can leave an open one without a chime, and the report doesn't say so.** With
   `bells: C5`, a closed Desk whose chime is `C5`, and a Snug that needs one, Snug is left out for
   "sharing a beginning" with a chime that isn't in the table. Should the report point to it?
6. **Some names that read alike are two rooms.** `Captain's` and `Captain’s` each get a chime, as do
   the Turkish `Işık` and `IŞIK`. Should either pair count as a repeat?
