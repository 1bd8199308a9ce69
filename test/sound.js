// The scenes that sound.py listens to.

// Pim learns a note of one beat, and sings it back for four bars, on a page whose timers are late.
// Before the last two, the audio device loses half a second.
async function singBack() {
  timerDelays = [0, 55, 10, 35, 70];
  return notes(await recordVoices(async play => {
    sendKey("keydown", "Digit2");
    await play("KeyJ", 652);
    await pass(6348);
    audioLag += 500;
    await pass(5600);
  }));
}

// Pim learns a note, and after one second the page is stuck for two.
async function stall() {
  return notes(await recordVoices(async play => {
    sendKey("keydown", "Digit2");
    await play("KeyJ", 200);
    await pass(800);
    await moveClocksTo(now + 2000);
    await pass(3000);
  }));
}

// A key is held for 400 ms, from just before a step. That's saved, and replayed at 4 s with late timers.
async function replay() {
  return notes(await recordVoices(async play => {
    sendKey("keydown", "Digit2");
    await pass(1060);
    await play("KeyJ", 400);
    await pass(940);
    await click("Save this evening");
    await click("Pause");
    await pass(1600);
    await click("Saved evenings");
    timerDelays = [40];
    await click("Replay");
    await pass(4000);
    timerDelays = [0];
    await click("Back to my table");
  }));
}

// A key that's down is struck again, through its button, and is let go at 400 ms.
async function strikeTwice() {
  const voices = await recordVoices(async play => {
    sendKey("keydown", "Digit2");
    await play("KeyJ", 400, () => document.querySelector("[aria-label='Key J, la']").click());
    await pass(2000);
  });

  return { held: loudness(voices, 300, 100), released: loudness(voices, 2200, 100) };
}

// Hélas learns a note on each beat. He leaves last, so he sings alone for two bars on the road.
async function walkAway() {
  const voices = await recordVoices(async play => {
    sendKey("keydown", "Digit4");
    for (let beat = 0; beat < 4; beat++) {
      await play("KeyJ", bar(92) / 16);
      await pass(bar(92) * 3 / 16);
    }

    await ringUntilFarewell();
    await pass(16 * bar(76));
  });

  const setsOff = bar(92) + coursesLength + 14 * bar(76);
  return Array.from({ length: 9 }, (_, beat) => loudness(voices, setsOff + beat * bar(76) / 4, 130));
}

// The table is paused with a key down and the bell ringing, and then carries on.
async function pause() {
  const [left] = await record(async () => {
    sendKey("keydown", "KeyJ");
    await pass(900);
    await click("Ring for the fish");
    await pass(100);
    await click("Pause");
    await pass(2000);
    await click("Carry on");
    await pass(1000);
  });

  return { before: loudness(left, 0, 1000), during: loudness(left, 2300, 200), after: loudness(left, 3000, 1000) };
}

async function lastNight() {
  const channels = await record(async () => {
    await click("Hear last night’s dinner");
    await pass((recordedSeconds - 1) * 1000);
    await waitFor(() => document.body.textContent.includes("That’s the end of the replay."));
  });

  return Math.max(...channels.map(samples => samples.reduce((peak, x) => Math.max(peak, Math.abs(x)), 0)));
}
