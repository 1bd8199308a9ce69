// The scenes that held_note.py listens to.

// A guest learns one note that's held for a bar, from this many beats into it, and is the `turn`th to
// leave. Gives the level at each step of the road and a bar beyond, as a share of that at the table.
async function holdOnTheRoad(digit, turn, beats) {
  const voices = await recordVoices(async play => {
    sendKey("keydown", `Digit${digit}`);
    await pass(beats * bar(92) / 4);
    await play("KeyJ", bar(92));
    await pass((4 - beats) * bar(92) / 4);
    await ringUntilFarewell();
    await pass((8 + 2 * turn) * bar(76));
  });

  const setsOff = 2 * bar(92) + coursesLength + (4 + 2 * turn) * bar(76);
  const level = step => loudness(voices, setsOff + step * bar(76) / 16 + 40, 150);
  return Array.from({ length: 48 }, (_, step) => level(step) / level(step % 16 - 16));
}
