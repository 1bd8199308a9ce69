// Gives the page a clock that moves only in `pass`, and an audio context that renders to memory in
// step with it, for up to `recordedSeconds`. Times here are in milliseconds.
const samplesPerMs = 32;
const quantum = 128 / samplesPerMs;  // The audio clock moves in jumps of this much.

let context, rendering, rendered = 0;
let now = 0, eveningBegan = 0, audioLag = 0, timerDelays = [0], isSoundAllowed = true;
let deviceSpeed = 1;  // The seconds of sound that the device makes in a second.
const timers = new Map();
let timerCount = 0;

performance.now = () => now + 12345;  // The two clocks of a real page don't start together either.
window.clearTimeout = id => timers.delete(id);
window.setTimeout = (run, delay = 0) => {
  const lateness = timerDelays[Math.floor((now - eveningBegan) / 100) % timerDelays.length];
  timers.set(++timerCount, { run, due: now + delay + lateness });
  return timerCount;
};

window.AudioContext = class extends OfflineAudioContext {
  constructor() { super(2, recordedSeconds * 1000 * samplesPerMs, 1000 * samplesPerMs); context = this; }
  get state() { return isSoundAllowed ? "running" : "suspended"; }
};

Object.defineProperty(navigator.userActivation, "isActive", { get: () => isSoundAllowed });

async function moveClocksTo(time) {
  audioLag += Math.max(time - now, 0) * (isSoundAllowed ? 1 - deviceSpeed : 1);
  now = Math.max(now, time);
  const audioTime = Math.floor((now - audioLag) / quantum) * quantum;
  if (audioTime <= rendered) return;

  rendered = audioTime;
  const stopped = context.suspend((audioTime - quantum / 2) / 1000);  // This rounds up to a jump.
  if (rendering) context.resume(); else rendering = context.startRendering();
  await stopped;
}

pass = async time => {
  const end = now + time;
  for (;;) {
    await settle();
    const [id, timer] = [...timers].sort(([, a], [, b]) => a.due - b.due)[0] ?? [];
    if (!timer || timer.due > end) return moveClocksTo(end);

    timers.delete(id);
    await moveClocksTo(timer.due);
    timer.run();
  }
};
