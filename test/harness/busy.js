// Sets the busiest table that the rules allow. It can run on the real clock or on a fake one.
const passUntil = time => pass(Math.max(time - performance.now(), 0));

// At Brisk, each guest learns a bar of sixteenths, and the bell is rung until the cheese has come.
async function setBusyTable() {
  const step = 12_000 / 92, began = performance.now();
  await click("Brisk");
  for (let note = 0; note < 80; note++) {
    await passUntil(began + note * step);
    if (note % 16 === 0) sendKey("keydown", `Digit${note / 16 + 1}`);
    await hold(`Key${"ASDFGHJKL"[note * 4 % 9]}`, 0.7 * step);
  }

  await click("Play the glasses");
  for (const [course, next] of [["fish", "roast"], ["roast", "cheese"], ["cheese", "dessert"]]) {
    await click(`Ring for the ${course}`);
    while (!document.querySelector(".bell").textContent.includes(next)) await pass(50);
  }
}

// Strikes these glasses four times a second, and looks at the page after each second.
async function playGlasses(seconds, letters, look) {
  const began = performance.now(), looks = [];
  for (let quarter = 1; quarter <= 4 * seconds; quarter++) {
    for (const letter of letters) await hold(`Key${letter}`, 15);
    await passUntil(began + 250 * quarter);
    if (quarter % 4 === 0) looks.push(look());
  }

  return looks;
}

// Every note has one oscillator with a wave of its own.
const reeds = [];
const startOscillator = OscillatorNode.prototype.start;
OscillatorNode.prototype.start = function (at) {
  if (this.type === "custom") reeds.push({ node: this, at, wait: at - this.context.currentTime });
  startOscillator.call(this, at);
};
