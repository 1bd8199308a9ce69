// Ways to play the page and to wait for it, which every script has. Times are in milliseconds.

// This goes by the real clock, even if the page is then given a fake one.
const realTimeout = window.setTimeout.bind(window);
const sleep = time => new Promise(done => realTimeout(done, time));

// Lets time go by for the page. A fake clock replaces this.
let pass = sleep;

// Lets the page finish whatever it has begun.
const settle = () => scheduler.postTask(() => {});

async function waitFor(find) {
  for (let tries = 0; tries < 3000; tries++) {
    const found = find();
    if (found) return found;
    await sleep(10);
  }

  throw new Error(`gave up on ${find}`);
}

// The page is ready to be played once it has begun to set up its audio.
let isReady = false;
const createBuffer = BaseAudioContext.prototype.createBuffer;
BaseAudioContext.prototype.createBuffer = function (...shape) {
  isReady = true;
  return createBuffer.apply(this, shape);
};

const untilReady = () => waitFor(() => isReady);

function sendKey(type, code) {
  document.querySelector("main").dispatchEvent(new KeyboardEvent(type, { code, key: code.at(-1), bubbles: true }));
}

function tap(...codes) {
  for (const code of codes) for (const type of ["keydown", "keyup"]) sendKey(type, code);
}

async function hold(code, time, meanwhile) {
  sendKey("keydown", code);
  meanwhile?.();
  await pass(time);
  sendKey("keyup", code);
}

async function click(label) {
  const button = await waitFor(() =>
    [...document.querySelectorAll("button:enabled")].find(each => each.textContent.trim() === label));
  button.click();
  await settle();
}
