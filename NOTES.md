# Notes

## Open questions about the spec

- **What if one chime in use is already the beginning of another?** They can't both stay as they
  were in a set where no chime begins another. The plan is refused, and both rooms are named.
- **What if chimes in use are too alike, or can imitate each other?** The spec asks this only of
  new chimes, so they stay, with a warning.
- **How close does an overlap have to come to count as an imitation?** Here, every note of the
  chime has to sound on its own bell at its own time, with at most one stray note for every three
  of them in between. What rings before and after is ignored. A room that rings twice counts as a
  pair. Nobody has tried this, or the measure of difference, on listeners.

## Rules that must always hold

1. A chime that's already in use stays note for note as it was.
2. No chime is the beginning of another.
3. Every new chime differs from all the rest by at least the minimum that I chose.
4. Two calls that ring together never imitate a third room, unless all of those chimes were
   already in use.
5. Every room gets a chime, or is named as left without one.
6. A new chime uses only the bells that I have.
7. Each WAV plays the chime that it's meant to, and the answer key says what the quiz plays.
