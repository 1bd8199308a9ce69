// The scenes that pace.py listens to.

const choosePace = share => click({ 0.75: "Slow", 1: "Steady", 1.25: "Brisk" }[share]);

// Pim's half note is sung across a bar line, with one share of the tempo before it and another after.
async function holdAcrossPaces(first, second) {
  const beat = bar(92) / 4;
  return notes(await recordVoices(async play => {
    await choosePace(first);
    sendKey("keydown", "Digit2");
    await pass(3 * beat / first);
    await play("KeyJ", 2.1 * beat / first);
    await pass(3.9 * beat / first);
    await choosePace(second);
    await pass(3 * beat / first + 1.8 * beat / second);
  }));
}

// Hélas's whole note begins on the last beat of each bar, and he's the last to leave. His two bars of
// road go at these shares of the tempo. Gives his level at each step of the road and a bar beyond, as a
// share of that at the table.
async function changePaceOnTheRoad(first, second) {
  const step = bar(76) / 16;
  const voices = await recordVoices(async play => {
    await choosePace(1);
    sendKey("keydown", "Digit4");
    await pass(3 * bar(92) / 4);
    await play("KeyJ", bar(92));
    await pass(bar(92) / 4);
    await ringUntilFarewell();
    await pass(13.5 * bar(76));
    await choosePace(first);
    await pass(8 * step + 8 * step / first);
    await choosePace(second);
    await pass(8 * step / first + 32 * step / second);
  });

  const setsOff = 2 * bar(92) + coursesLength + 14 * bar(76);
  const time = steps => setsOff + step * (Math.min(steps, 16) / first + Math.max(steps - 16, 0) / second);
  const atTable = loudness(voices, setsOff - 9 * step, 3 * step);
  return Array.from({ length: 48 }, (_, steps) => loudness(voices, time(steps) + 30, 120) / atTable);
}
