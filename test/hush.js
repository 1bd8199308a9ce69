// The scenes that hush.py listens to.

// Vesper's whole note begins the third bar. She's hushed in its first beat, and woken in its second.
async function hushWholeNote() {
  const beat = bar(92) / 4;
  const voices = await recordVoices(async play => {
    sendKey("keydown", "Digit3");
    await play("KeyG", bar(92));
    await pass(4.5 * beat);
    await hold("KeyE", beat);
    await hold("KeyE", 3.5 * beat);
  });

  const level = (beats, from) => loudness(voices, beats * beat + from, 100);
  return { before: level(9, -110), soon: level(9, 150), later: level(11, 300), next: level(12, 300) };
}

// Pim's whole note begins on the fourth beat, and is sung into the fish. All five places are hushed in
// the fish's third beat, so its fourth is where the note ends and where the hush lands.
async function hushInTheFish() {
  const [soupBeat, fishBeat] = [bar(92) / 4, bar(104) / 4];
  const voices = await recordVoices(async play => {
    sendKey("keydown", "Digit2");
    await pass(3 * soupBeat);
    await play("KeyJ", 4 * soupBeat);
    await pass(5.5 * soupBeat);
    await click("Ring for the fish");
    await pass(3.5 * soupBeat + 2.5 * fishBeat);
    for (const letter of "QWERT") await hold(`Key${letter}`, 0);
    await pass(3 * fishBeat);
  });

  const level = from => loudness(voices, 16 * soupBeat + 3 * fishBeat + from, 100);
  return { before: level(-150), soon: level(80), later: level(1000) };
}

// The band is hushed in the middle of dessert's long chord, with a string ringing.
async function hushBand() {
  const beat = bar(80) / 4;
  let hushed;
  const [left] = await record(async () => {
    await begin(1000);
    for (const [next, tempo] of courses.slice(0, 4)) {
      await click(`Ring for the ${next}`);
      await pass(bar(tempo));
    }

    await pass(5.5 * beat);
    hushed = now - audioLag + beat / 2;
    await hold("KeyY", 3 * beat);
  });

  // These fall between the spoon's beats.
  const level = from => loudness(left, hushed + from, 200);
  return { before: level(-250), soon: level(200), later: level(beat + 400) };
}
