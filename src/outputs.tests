fn name_for(room: Str) -> Text {
  wav_name(Room { number: 7, name: room, urgency: :calm, in_use: none })
}

test "any room's name makes a safe file name" {
  expect name_for("Front door") == "07-front-door.wav"
  expect name_for("../Café #2/..") == "07-café-2.wav"
  expect name_for("???") == "07.wav"
  expect name_for("桜".repeat(500)) == "07-{"桜".repeat(26)}.wav"
}
