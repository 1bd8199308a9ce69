// This runs in the page before its own script. It gives the page a clock that moves only in `pass`,
// and an audio context that renders to memory in step with it. Times here are in milliseconds.
const samplesPerMs = 32;
const quantum = 128 / samplesPerMs;  // The audio clock moves in jumps of this much.

let context, rendering, rendered = 0;
let now = 0, eveningBegan = 0, audioLag = 0, timerDelays = [0], isSoundAllowed = true;
let deviceSpeed = 1;  // The seconds of sound that the device makes in a second.
const timers = new Map();
let timerCount = 0;

performance.now = () => now + 12345;  // The two clocks of a real page don't start together either.
window.clearTimeout = id => timers.delete(id);
window.setTimeout = (run, delay = 0) => {
  const lateness = timerDelays[Math.floor((now - eveningBegan) / 100) % timerDelays.length];
  timers.set(++timerCount, { run, due: now + delay + lateness });
  return timerCount;
};

window.AudioContext = class extends OfflineAudioContext {
  constructor() { super(2, recordedSeconds * 1000 * samplesPerMs, 1000 * samplesPerMs); context = this; }
  get state() { return isSoundAllowed ? "running" : "suspended"; }
};

Object.defineProperty(navigator.userActivation, "isActive", { get: () => isSoundAllowed });

async function moveClocksTo(time) {
  audioLag += Math.max(time - now, 0) * (isSoundAllowed ? 1 - deviceSpeed : 1);
  now = Math.max(now, time);
  const audioTime = Math.floor((now - audioLag) / quantum) * quantum;
  if (audioTime <= rendered) return;

  rendered = audioTime;
  const stopped = context.suspend((audioTime - quantum / 2) / 1000);  // This rounds up to a jump.
  if (rendering) context.resume(); else rendering = context.startRendering();
  await stopped;
}

pass = async time => {
  const end = now + time;
  for (;;) {
    await settle();
    const [id, timer] = [...timers].sort(([, a], [, b]) => a.due - b.due)[0] ?? [];
    if (!timer || timer.due > end) return moveClocksTo(end);

    timers.delete(id);
    await moveClocksTo(timer.due);
    timer.run();
  }
};

// Returns the left and right channels.
async function record(perform) {
  await waitFor(() => context);
  await perform();
  context.resume();
  const buffer = await rendering;
  return [buffer.getChannelData(0), buffer.getChannelData(1)];
}

// The audio clock stands still until the first key, as it does in a browser.
async function begin(audioTime) {
  await pass(audioTime + audioLag - now);
  audioLag += 2000;
  eveningBegan = now = audioTime + audioLag;
}

// Plays an evening twice, first with rests in place of its keys, and takes one from the other. That
// cancels the band, and leaves the voices.
async function recordVoices(perform) {
  const leadIn = 1000;  // The limiter takes a moment to settle.
  const half = (recordedSeconds * 1000 - leadIn) / 2;
  const [left, right] = await record(async () => {
    await begin(leadIn);
    await perform((_, time) => pass(time));
    await click("New evening");
    await begin(leadIn + half);
    await perform(hold);
    await click("New evening");
    await click("Clear it");
  });

  const [first, second] = [leadIn, leadIn + half].map(time => time * samplesPerMs);
  return new Float32Array(half * samplesPerMs).map((_, i) =>
    Math.hypot(left[second + i] - left[first + i], right[second + i] - right[first + i]));
}

function loudness(samples, from, length) {
  const part = samples.subarray(from * samplesPerMs, (from + length) * samplesPerMs);
  return Math.sqrt(part.reduce((sum, x) => sum + x * x, 0) / part.length);
}

// When each sound begins, and for how long it's at more than half its strength. Sounds have to have
// silence between them.
function notes(samples) {
  const onsets = [];
  let lastHeard = -Infinity;
  samples.forEach((x, i) => {
    if (x < 0.002) return;
    if (i - lastHeard > 300 * samplesPerMs) onsets.push(i / samplesPerMs);
    lastHeard = i;
  });

  return onsets.map(at => {
    const levels = Array.from({ length: 200 }, (_, i) => loudness(samples, at + 10 * i, 10));
    return { at, length: 10 * levels.findLastIndex(level => level > Math.max(...levels) / 2) };
  });
}

const bar = tempo => 4 * 60000 / tempo;

// Pim learns a note of one beat, and sings it back for four bars, on a page whose timers are late.
// Before the last two, the audio device loses half a second.
async function singBack() {
  timerDelays = [0, 55, 10, 35, 70];
  return notes(await recordVoices(async play => {
    sendKey("keydown", "Digit2");
    await play("KeyJ", 652);
    await pass(6348);
    audioLag += 500;
    await pass(5600);
  }));
}

// Pim learns a note, and after one second the page is stuck for two.
async function stall() {
  return notes(await recordVoices(async play => {
    sendKey("keydown", "Digit2");
    await play("KeyJ", 200);
    await pass(800);
    await moveClocksTo(now + 2000);
    await pass(3000);
  }));
}

// A key is held for 400 ms, from just before a step. That's saved, and replayed at 4 s with late timers.
async function replay() {
  return notes(await recordVoices(async play => {
    sendKey("keydown", "Digit2");
    await pass(1060);
    await play("KeyJ", 400);
    await pass(940);
    await click("Save this evening");
    await click("Pause");
    await pass(1600);
    await click("Saved evenings");
    timerDelays = [40];
    await click("Replay");
    await pass(4000);
    timerDelays = [0];
    await click("Back to my table");
  }));
}

// A key that's down is struck again, through its button, and is let go at 400 ms.
async function strikeTwice() {
  const voices = await recordVoices(async play => {
    sendKey("keydown", "Digit2");
    await play("KeyJ", 400, () => document.querySelector("[aria-label='Key J, la']").click());
    await pass(2000);
  });

  return { held: loudness(voices, 300, 100), released: loudness(voices, 2200, 100) };
}

const courses = [["fish", 92], ["roast", 104], ["cheese", 116], ["dessert", 132], ["road home", 80]];
const coursesLength = courses.reduce((time, [, tempo]) => time + bar(tempo), 0);

// This begins on a bar line, and gives each course one bar.
async function ringUntilFarewell() {
  for (const [next, tempo] of courses) {
    await click(`Ring for the ${next}`);
    await pass(bar(tempo));
  }
}

// Hélas learns a note on each beat. He leaves last, so he sings alone for two bars on the road.
async function walkAway() {
  const voices = await recordVoices(async play => {
    sendKey("keydown", "Digit4");
    for (let beat = 0; beat < 4; beat++) {
      await play("KeyJ", bar(92) / 16);
      await pass(bar(92) * 3 / 16);
    }

    await ringUntilFarewell();
    await pass(16 * bar(76));
  });

  const setsOff = bar(92) + coursesLength + 14 * bar(76);
  return Array.from({ length: 9 }, (_, beat) => loudness(voices, setsOff + beat * bar(76) / 4, 130));
}

// A guest learns one note that's held for a bar, from this many beats into it, and is the `turn`th to
// leave. Gives the level at each step of the road and a bar beyond, as a share of that at the table.
async function holdOnTheRoad(digit, turn, beats) {
  const voices = await recordVoices(async play => {
    sendKey("keydown", `Digit${digit}`);
    await pass(beats * bar(92) / 4);
    await play("KeyJ", bar(92));
    await pass((4 - beats) * bar(92) / 4);
    await ringUntilFarewell();
    await pass((8 + 2 * turn) * bar(76));
  });

  const setsOff = 2 * bar(92) + coursesLength + (4 + 2 * turn) * bar(76);
  const level = step => loudness(voices, setsOff + step * bar(76) / 16 + 40, 150);
  return Array.from({ length: 48 }, (_, step) => level(step) / level(step % 16 - 16));
}

const choosePace = share => click({ 0.75: "Slow", 1: "Steady", 1.25: "Brisk" }[share]);

// Pim's half note is sung across a bar line, with one share of the tempo before it and another after.
async function holdAcrossPaces(first, second) {
  const beat = bar(92) / 4;
  return notes(await recordVoices(async play => {
    await choosePace(first);
    sendKey("keydown", "Digit2");
    await pass(3 * beat / first);
    await play("KeyJ", 2.1 * beat / first);
    await pass(3.9 * beat / first);
    await choosePace(second);
    await pass(3 * beat / first + 1.8 * beat / second);
  }));
}

// Hélas's whole note begins on the last beat of each bar, and he's the last to leave. His two bars of
// road go at these shares of the tempo. Gives his level at each step, as holdOnTheRoad does.
async function changePaceOnTheRoad(first, second) {
  const step = bar(76) / 16;
  const voices = await recordVoices(async play => {
    await choosePace(1);
    sendKey("keydown", "Digit4");
    await pass(3 * bar(92) / 4);
    await play("KeyJ", bar(92));
    await pass(bar(92) / 4);
    await ringUntilFarewell();
    await pass(13.5 * bar(76));
    await choosePace(first);
    await pass(8 * step + 8 * step / first);
    await choosePace(second);
    await pass(8 * step / first + 32 * step / second);
  });

  const setsOff = 2 * bar(92) + coursesLength + 14 * bar(76);
  const time = steps => setsOff + step * (Math.min(steps, 16) / first + Math.max(steps - 16, 0) / second);
  const atTable = loudness(voices, setsOff - 9 * step, 3 * step);
  return Array.from({ length: 48 }, (_, steps) => loudness(voices, time(steps) + 30, 120) / atTable);
}

// Vesper's whole note begins the third bar. She's hushed in its first beat, and woken in its second.
async function hushWholeNote() {
  const beat = bar(92) / 4;
  const voices = await recordVoices(async play => {
    sendKey("keydown", "Digit3");
    await play("KeyG", bar(92));
    await pass(4.5 * beat);
    await hold("KeyE", beat);
    await hold("KeyE", 3.5 * beat);
  });

  const level = (beats, from) => loudness(voices, beats * beat + from, 100);
  return { before: level(9, -110), soon: level(9, 150), later: level(11, 300), next: level(12, 300) };
}

// Pim's whole note begins on the fourth beat, and is sung into the fish. All five places are hushed in
// the fish's third beat, so its fourth is where the note ends and where the hush lands.
async function hushInTheFish() {
  const [soupBeat, fishBeat] = [bar(92) / 4, bar(104) / 4];
  const voices = await recordVoices(async play => {
    sendKey("keydown", "Digit2");
    await pass(3 * soupBeat);
    await play("KeyJ", 4 * soupBeat);
    await pass(5.5 * soupBeat);
    await click("Ring for the fish");
    await pass(3.5 * soupBeat + 2.5 * fishBeat);
    for (const letter of "QWERT") await hold(`Key${letter}`, 0);
    await pass(3 * fishBeat);
  });

  const level = from => loudness(voices, 16 * soupBeat + 3 * fishBeat + from, 100);
  return { before: level(-150), soon: level(80), later: level(1000) };
}

// The band is hushed in the middle of dessert's long chord, with a string ringing.
async function hushBand() {
  const beat = bar(80) / 4;
  let hushed;
  const [left] = await record(async () => {
    await begin(1000);
    for (const [next, tempo] of courses.slice(0, 4)) {
      await click(`Ring for the ${next}`);
      await pass(bar(tempo));
    }

    await pass(5.5 * beat);
    hushed = now - audioLag + beat / 2;
    await hold("KeyY", 3 * beat);
  });

  // These fall between the spoon's beats.
  const level = from => loudness(left, hushed + from, 200);
  return { before: level(-250), soon: level(200), later: level(beat + 400) };
}

// The table is paused with a key down and the bell ringing, and then carries on.
async function pause() {
  const [left] = await record(async () => {
    sendKey("keydown", "KeyJ");
    await pass(900);
    await click("Ring for the fish");
    await pass(100);
    await click("Pause");
    await pass(2000);
    await click("Carry on");
    await pass(1000);
  });

  return { before: loudness(left, 0, 1000), during: loudness(left, 2300, 200), after: loudness(left, 3000, 1000) };
}

// A browser allows no sound until the first touch ends. This one ends on L, just after a beat, so the
// band has nothing new to play.
async function firstTouch(beats, before = () => {}) {
  isSoundAllowed = false;
  const [left] = await record(async () => {
    await before();
    sendKey("keydown", "Digit1");
    sendKey("keydown", "KeyL");
    await pass(beats * bar(92) / 4 + 80 - now);
    isSoundAllowed = true;
    sendKey("keyup", "KeyL");
    await pass(400);
  });

  return loudness(left, 0, 400);
}

const firstTouchTapping = () => firstTouch(0);
const firstTouchOnOneKey = () => firstTouch(6);

const firstTouchSliding = () => firstTouch(6, async () => {
  for (const letter of "ASDFGHJK") await hold(`Key${letter}`, 300);
});

const firstTouchWhilePimSings = () => firstTouch(20, async () => {
  sendKey("keydown", "Digit2");
  await hold("KeyD", 300);
});

// The device takes a beat to start, and the spoon has been played again before it makes a sound.
async function firstKeyOnASleepyDevice() {
  const [left] = await record(async () => {
    deviceSpeed = 0;
    await hold("KeyL", 80);
    await pass(600);
    deviceSpeed = 1;
    await pass(600);
  });

  return loudness(left, 40, 50);
}

async function lastNight() {
  const channels = await record(async () => {
    await click("Hear last night’s dinner");
    await pass((recordedSeconds - 1) * 1000);
    await waitFor(() => document.body.textContent.includes("That’s the end of the replay."));
  });

  return Math.max(...channels.map(samples => samples.reduce((peak, x) => Math.max(peak, Math.abs(x)), 0)));
}
