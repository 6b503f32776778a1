<script>
  // Saves the listener's answers as a sheet that --mark reads.
  const listener = document.getElementById("listener");

  // Pasted text may hold line breaks or control characters, which a sheet can't.
  function typedIn(box) {
    const spaced = box.value.replace(/\p{White_Space}+/gu, " ");
    return spaced.replace(/[\p{Cc}\p{Bidi_Control}]/gu, "").trim();
  }

  function nameKey(name) {
    const visible = name.replace(/[\u00ad\u200b-\u200d\u2060\ufeff]/g, "");
    return visible.replace(/\s+/g, " ").trim().toLowerCase().normalize();
  }

  const rooms = new Set(Array.from(document.getElementById("rooms").options, o => nameKey(o.value)));

  // A name is quoted as in the key, unless the listener has quoted it, as the list of rooms may.
  function written(name) {
    const isQuoted = /^"([^"]|"")+"$/.test(name) && !rooms.has(nameKey(name));
    return isQuoted || !/^"|\+/.test(name) ? name : '"' + name.replace(/"/g, '""') + '"';
  }

  function sheet() {
    const answers = Array.from(document.querySelectorAll("ol > li"), (question, index) => {
      const names = Array.from(question.querySelectorAll("input"), typedIn).filter(nameKey);
      return `${index + 1}. ${names.map(written).join(" + ")}`.trim() + "\n";
    });

    const code = document.getElementById("code").textContent;
    return `listener: ${typedIn(listener)}\nquiz: ${code}\n${answers.join("")}`;
  }

  listener.addEventListener("input", () => listener.setCustomValidity(""));
  document.getElementById("save").addEventListener("click", () => {
    listener.setCustomValidity(nameKey(typedIn(listener)) ? "" : "Please give your name.");
    if (!listener.reportValidity()) return;

    const link = document.createElement("a");
    link.href = URL.createObjectURL(new Blob([sheet()], { type: "text/plain;charset=utf-8" }));
    link.download = `answers-${typedIn(listener)}.txt`;
    link.click();
  });
</script>
