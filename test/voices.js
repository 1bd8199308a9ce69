// The page's side of voices.py. It gives the page an audio context that renders to memory.
const rate = 48000;
let context, clock = 0;

window.AudioContext = class extends OfflineAudioContext {
  constructor() { super(2, 18 * rate, rate); context = this; }
  get currentTime() { return clock; }
  get state() { return "running"; }
};

const loudness = samples => Math.sqrt(samples.reduce((sum, x) => sum + x * x, 0) / samples.length);

// The period is the first lag at which the wave is nearly as like itself as it gets.
function hertz(samples) {
  const likeness = Array.from({ length: 500 }, (_, lag) =>
    lag < 20 ? 0 : samples.subarray(500).reduce((sum, x, i) => sum + x * samples[i + 500 - lag], 0));
  const best = Math.max(...likeness);
  return rate / likeness.findIndex((value, lag) => value > 0.9 * best && value >= likeness[lag + 1]);
}

// Holds the J key for a second, for each guest in turn.
async function measure() {
  await untilReady();
  const guests = [1, 2, 3, 4, 5];
  for (const guest of guests) {
    sendKey("keydown", `Digit${guest}`);
    clock = 3 * guest;
    sendKey("keydown", "KeyJ");
    clock += 1;
    sendKey("keyup", "KeyJ");
  }

  clock = 100;  // Whatever the band plays from now on is past the end.
  const samples = (await context.startRendering()).getChannelData(0);
  return guests.map(guest => {
    const part = (from, to) => samples.subarray((3 * guest + from) * rate, (3 * guest + to) * rate);
    return {
      hertz: hertz(part(0.5, 1)),
      after25ms: loudness(part(0.02, 0.03)),
      held: loudness(part(0.5, 1)),
      released: loudness(part(2.8, 3)),
      peak: part(0, 3).reduce((peak, x) => Math.max(peak, Math.abs(x)), 0),
    };
  });
}
