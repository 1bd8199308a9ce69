// The scenes that first_sound.py listens to.

// A browser allows no sound until the first touch ends. This one ends on L, just after a beat, so the
// band has nothing new to play.
async function firstTouch(beats, before = () => {}) {
  isSoundAllowed = false;
  const [left] = await record(async () => {
    await before();
    sendKey("keydown", "Digit1");
    sendKey("keydown", "KeyL");
    await pass(beats * bar(92) / 4 + 80 - now);
    isSoundAllowed = true;
    sendKey("keyup", "KeyL");
    await pass(400);
  });

  return loudness(left, 0, 400);
}

const firstTouchTapping = () => firstTouch(0);
const firstTouchOnOneKey = () => firstTouch(6);

const firstTouchSliding = () => firstTouch(6, async () => {
  for (const letter of "ASDFGHJK") await hold(`Key${letter}`, 300);
});

const firstTouchWhilePimSings = () => firstTouch(20, async () => {
  sendKey("keydown", "Digit2");
  await hold("KeyD", 300);
});

// The device takes a beat to start, and the spoon has been played again before it makes a sound.
async function firstKeyOnASleepyDevice() {
  const [left] = await record(async () => {
    deviceSpeed = 0;
    await hold("KeyL", 80);
    await pass(600);
    deviceSpeed = 1;
    await pass(600);
  });

  return loudness(left, 40, 50);
}
