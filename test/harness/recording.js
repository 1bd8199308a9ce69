// Records what's played on fake_clock.js's clock, and measures the samples.

// Returns the left and right channels.
async function record(perform) {
  await waitFor(() => context);
  await perform();
  context.resume();
  const buffer = await rendering;
  return [buffer.getChannelData(0), buffer.getChannelData(1)];
}

// The audio clock stands still until the first key, as it does in a browser.
async function begin(audioTime) {
  await pass(audioTime + audioLag - now);
  audioLag += 2000;
  eveningBegan = now = audioTime + audioLag;
}

// Plays an evening twice, first with rests in place of its keys, and takes one from the other. That
// cancels the band, and leaves the voices.
async function recordVoices(perform) {
  const leadIn = 1000;  // The limiter takes a moment to settle.
  const half = (recordedSeconds * 1000 - leadIn) / 2;
  const [left, right] = await record(async () => {
    await begin(leadIn);
    await perform((_, time) => pass(time));
    await click("New evening");
    await begin(leadIn + half);
    await perform(hold);
    await click("New evening");
    await click("Clear it");
  });

  const [first, second] = [leadIn, leadIn + half].map(time => time * samplesPerMs);
  return new Float32Array(half * samplesPerMs).map((_, i) =>
    Math.hypot(left[second + i] - left[first + i], right[second + i] - right[first + i]));
}

function loudness(samples, from, length) {
  const part = samples.subarray(from * samplesPerMs, (from + length) * samplesPerMs);
  return Math.sqrt(part.reduce((sum, x) => sum + x * x, 0) / part.length);
}

// When each sound begins, and for how long it's at more than half its strength. Sounds have to have
// silence between them.
function notes(samples) {
  const onsets = [];
  let lastHeard = -Infinity;
  samples.forEach((x, i) => {
    if (x < 0.002) return;
    if (i - lastHeard > 300 * samplesPerMs) onsets.push(i / samplesPerMs);
    lastHeard = i;
  });

  return onsets.map(at => {
    const levels = Array.from({ length: 200 }, (_, i) => loudness(samples, at + 10 * i, 10));
    return { at, length: 10 * levels.findLastIndex(level => level > Math.max(...levels) / 2) };
  });
}
