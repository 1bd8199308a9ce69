// The page's side of long_evening.py. It leaves the clocks, the audio and the storage real.
// It stops the animation, whose work would depend on how busy the machine is.
window.requestAnimationFrame = () => 0;

const notesOf = head => document.querySelectorAll(`.banner[data-head=${head}] .note`).length;

// The most text that the page has put into a file at one time.
let longestText = 0;
for (const name of ["Blob", "File"]) {
  window[name] = new Proxy(window[name], {
    construct(kind, [parts, ...rest]) {
      for (const part of parts ?? []) longestText = Math.max(longestText, part.length ?? 0);
      return new kind(parts, ...rest);
    },
  });
}

// A stray key is struck just as the page begins to read what it kept.
let strayKeys = 0;
for (const name of ["text", "arrayBuffer"]) {
  const read = Blob.prototype[name];
  Blob.prototype[name] = async function () {
    await sleep(0);
    tap("KeyL");
    strayKeys++;
    return read.call(this);
  };
}

async function teachOsgood() {
  await untilReady();
  tap("KeyD", "KeyS", "KeyA", "KeyS", "Digit2");
  await sleep(0);  // The page draws.
  return notesOf("strongman");
}

async function playFor(seconds) {
  longestText = 0;
  for (let i = 0; i < 4 * seconds; i++) {
    tap("Digit2", "KeyH");
    await sleep(250);
  }

  return longestText;
}

async function makeMoves(count) {
  for (let i = 0; i < count; i++) tap("Digit3");
  tap("KeyF", "KeyG");
  await sleep(5000);
  return notesOf("seer");
}

async function comeBack() {
  await waitFor(() => document.body.textContent.includes("The table is paused."));
  return { after: performance.now(), strayKeys, notes: ["strongman", "juggler", "seer"].map(notesOf) };
}
