// Runs in the quiz's page, for `play` in browser.sh. It gives a trial what it needs to act as a
// listener, and keeps each sheet that the page would have downloaded.
const boxes = Array.from(document.querySelectorAll("li input"));
let saved = "";
HTMLAnchorElement.prototype.click = function () {
  const request = new XMLHttpRequest();
  request.open("GET", this.href, false);
  request.send();
  saved += request.responseText;
};

// Returns true if a sheet was saved.
function answer(name, typed) {
  const before = saved.length;
  document.querySelector("label input").value = name;
  boxes.forEach((box, index) => box.value = typed[index] ?? "");
  document.querySelector("button").click();
  return saved.length > before;
}

function expectRefused(typed, wrong) {
  const isRefused = !answer("Cy", typed)
    && document.activeElement === boxes[wrong]
    && /pick a room.*leave.*empty/i.test(boxes[wrong].validationMessage)
    && boxes.every((box, index) => box.value === (typed[index] ?? ""));
  if (!isRefused) throw "box " + wrong + " should be refused in " + JSON.stringify(typed);
}

// The page ends up as one line of base64, which survives being printed as HTML.
function runTrial(trial) {
  try { trial(); } catch (error) { saved += error + "\n"; }
  document.documentElement.textContent = "\n" + btoa(unescape(encodeURIComponent(saved))) + "\n";
}
