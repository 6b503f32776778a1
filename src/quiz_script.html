<script>
  // Saves the listener's answers as a sheet that --mark reads.
  const listener = document.getElementById("listener");

  // Pasted text may hold line breaks or control characters, which a sheet can't. Nor can it hold the
  // code points that Stet keeps for bytes that aren't UTF-8.
  function typedIn(box) {
    const spaced = box.value.replace(/\p{White_Space}+/gu, " ");
    return spaced.replace(/[\p{Cc}\p{Bidi_Control}\u{10fe80}-\u{10feff}]/gu, "").trim();
  }

  // This repeats name_key in naming.stet. Going by way of capitals makes ß into ss, and ς into σ.
  // It would also make the dotless ı into i, but those are different letters.
  function nameKey(name) {
    const visible = name.replace(/[\u00ad\u200b-\u200d\u2060\ufeff]/g, "");
    const spaced = visible.replace(/\s+/g, " ").trim().normalize("NFD");
    return spaced.replace(/[^ı]/gu, c => c.toLowerCase().toUpperCase().toLowerCase()).normalize();
  }

  const options = document.getElementById("rooms").options;
  const rooms = new Map(Array.from(options, option => [nameKey(option.value), option.value]));

  // The box's room as the list spells it, "" if it's empty, or undefined if it holds anything else.
  // The listener may have put the name in quotes, as the list of rooms may. They're taken off as
  // split_names in naming.stet does.
  function roomIn(box) {
    const key = nameKey(typedIn(box));
    if (key === "") return "";
    if (rooms.has(key) || !/^"([^"]|"")+"$/.test(key)) return rooms.get(key);
    return rooms.get(nameKey(key.slice(1, -1).replace(/""/g, '"')));
  }

  // This repeats set_apart in naming.stet, for a list that has + between its names.
  function written(name) {
    return /^"|\+/.test(name) ? '"' + name.replace(/"/g, '""') + '"' : name;
  }

  function sheet() {
    const answers = Array.from(document.querySelectorAll("ol > li"), (question, index) => {
      const names = Array.from(question.querySelectorAll("input"), roomIn).filter(Boolean);
      return `${index + 1}. ${names.map(written).join(" + ")}`.trim() + "\n";
    });

    const code = document.getElementById("code").textContent;
    return `listener: ${typedIn(listener)}\nquiz: ${code}\n${answers.join("")}`;
  }

  document.addEventListener("input", event => event.target.setCustomValidity(""));
  document.getElementById("save").addEventListener("click", () => {
    listener.setCustomValidity(nameKey(typedIn(listener)) ? "" : "Please give your name.");
    if (!listener.reportValidity()) return;

    for (const box of document.querySelectorAll("li input")) {
      const isWrong = roomIn(box) === undefined;
      box.setCustomValidity(isWrong ? "Please pick a room from the list, or leave it empty." : "");
      if (!box.reportValidity()) return;
    }

    const link = document.createElement("a");
    link.href = URL.createObjectURL(new Blob([sheet()], { type: "text/plain;charset=utf-8" }));
    link.download = `answers-${typedIn(listener)}.txt`;
    link.click();
  });
</script>
