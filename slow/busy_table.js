// The page's side of busy_table.py. It leaves the clocks and the audio device real.
let context, ear;

window.AudioContext = class extends AudioContext {
  constructor(options) { super({ ...options, sampleRate }); context = this; }
};

const connect = AudioNode.prototype.connect;
AudioNode.prototype.connect = function (target) {
  if (target === this.context.destination) connect.call(this, ear = new AnalyserNode(this.context));
  return connect.call(this, target);
};

async function getReady() {
  await waitFor(() => ear);
  await context.resume();
  await setBusyTable();
  return true;
}

// Gives how far behind the audio clock is after each second, in milliseconds, and how many notes began.
async function keepBusy(letters) {
  const lag = () => performance.now() - 1000 * context.currentTime;
  const [atFirst, earlier] = [lag(), reeds.length];
  const lags = await playGlasses(30, letters, () => Math.round(lag() - atFirst));
  return { lags, notes: reeds.length - earlier };
}

// Gives the milliseconds until a key is heard, two seconds after a pause.
async function playAfterPause() {
  const samples = new Float32Array(ear.fftSize);
  const isHeard = () => (ear.getFloatTimeDomainData(samples), samples.some(x => x > 0.03));
  await click("Pause");
  await pass(2000);
  if (isHeard()) throw new Error("the pause isn't silent");

  const struck = performance.now();
  sendKey("keydown", "KeyG");
  while (!isHeard()) await pass(1);
  return performance.now() - struck;
}
