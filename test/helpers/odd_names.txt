# These names' capitals, accents and quotes are easily mistaken, and some differ in little else.
bells: C5
room Dining room: calm, C4
room Straße: calm, D4
room ΟΔΟΣ ᾀ: calm, E4
room Işık: calm, F4
room Işik: calm, G4
room İpek: calm, A4
room Café: calm, B4
room Cafe: calm, C5
room Snug: calm, D5
room "Snug": calm, E5
room Snug + Cafe: calm, F5
room Attic: calm, G5
