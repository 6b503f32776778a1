# The Heron, an inn with ten rooms
bells: C5 D5 E5 G5 A5 C6
minimum difference: 4
step: 180 ms

room Front door: normal, E5 - - C5
room Dining room: calm, E5 - G#5 - F#5 - B4
room Kitchen: urgent
room Sickroom: urgent
room Snug: normal
room Blue room: normal
room Rose room: normal
room Attic: normal
room Library: calm
room Garden: calm
