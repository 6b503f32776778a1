# Ann's answers to the quiz for heron.txt
listener: Ann
quiz: 2CCAC086
1. Sickroom
2. Blue room
3. Dining room
4. Blue room
5. Front door
6. Garden
7. Kitchen
8. Library
9. Snug
10. Attic
11. Garden + Front door
12. Snug
13. Library + Sickroom
14. Kitchen + Blue room
15. Attic + Blue room
