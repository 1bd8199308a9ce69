// The page's side of slow_device.py. It keeps track of the notes that the device has to work on.
const { connect, disconnect } = AudioNode.prototype;
AudioNode.prototype.connect = function (target) {
  (this.targets ??= []).push(target);
  return connect.call(this, target);
};

AudioNode.prototype.disconnect = function () {
  this.targets = [];
  disconnect.call(this);
};

const stopOscillator = OscillatorNode.prototype.stop;
OscillatorNode.prototype.stop = function (at) { stopOscillator.call(this, this.stopsAt = at); };

const isPluggedIn = node => node === context.destination || (node.targets ?? []).some(isPluggedIn);
const isUnfinished = ({ node }) => !(node.stopsAt <= context.currentTime);

// Plays along on a device that goes at this speed, and then pauses. A note is `worked` on from
// when it's started until it's finished or unplugged, and is `cut` if it's unplugged first.
async function busyAt(speed) {
  const look = () => {
    const unfinished = reeds.filter(isUnfinished);
    const worked = unfinished.filter(({ node }) => isPluggedIn(node)).length;
    return { worked, cut: unfinished.length - worked };
  };

  deviceSpeed = speed;
  const earlier = reeds.length;
  const looks = await playGlasses(8, "G", look);
  const notes = reeds.length - earlier;
  await click("Pause");
  await pass(500);
  const paused = look().worked;
  sendKey("keydown", "KeyG");
  const key = reeds.at(-1);
  await pass(100);
  sendKey("keyup", "KeyG");
  return {
    worked: Math.max(...looks.map(each => each.worked)),
    cut: Math.max(...looks.map(each => each.cut)),
    notes,
    paused,
    keyWait: isPluggedIn(key.node) ? key.wait : null,
  };
}

async function busyAtEach(speeds) {
  await waitFor(() => context);
  await setBusyTable();
  const counts = [];
  for (const speed of speeds) counts.push(await busyAt(speed));
  return counts;
}
