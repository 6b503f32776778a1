part of chart

// A later note is at least a step along the same line, or else it's on a lower one.
proof fn later_note_is_clear(scale: Scale, earlier: Note, later: Note) {
  require scale.has_room_for(earlier), scale.has_room_for(later), earlier.step < later.step
  claim is_clear_of(scale.place(earlier), scale.place(later)) by { cases scale.steps }
}
