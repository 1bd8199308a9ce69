// The page's side of unlock.py. It leaves the audio context real, so the browser decides
// when sound may begin, and taps what goes to the speakers.
let ear;

const connect = AudioNode.prototype.connect;
AudioNode.prototype.connect = function (target) {
  if (target === this.context.destination) connect.call(this, ear = new AnalyserNode(this.context, { fftSize: 32768 }));
  return connect.call(this, target);
};

// Returns the middle of the G key, and the state of the audio before anything has been pressed.
async function getReady() {
  await waitFor(() => ear);
  const { x, y, width, height } = document.querySelector(".keys").getBoundingClientRect();
  return [{ x: x + width / 2, y: y + height / 2 }, ear.context.state];
}

function hearsSomething() {
  const samples = new Float32Array(ear.fftSize);
  return waitFor(() => {
    ear.getFloatTimeDomainData(samples);
    return samples.some(x => x > 0.03);
  }).catch(() => false);
}
