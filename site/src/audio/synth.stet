// Builds each sound out of Web Audio's nodes. Times here are seconds on the audio clock.
import browser
import math { tau }
import random
import ./patches { Patch }
import ../rules/cast { Guest }
import ../rules/score { Instrument, Sound }

// The quickest tap on a key is still held for long enough to be heard.
const shortest_note = 0.09

// After this many of its time constants, a sound that's dying away has a fiftieth of its strength.
// It's then hurried to its end in half of another, since tails are most of a busy table's work.
const tail_length = 4.0

// The time constant of a change in a held note's loudness, which would click if it were sudden.
const glide = 0.01

// The time constant of a sound that's stopped before its end.
const damping_time = 0.03

// The length of the echo and of a breath, which then goes round again from the end of its puff.
const noise_time = 1.5
const puff_time = 0.5

pub type Synth {
  pub readonly context: AudioContext,
  room: AudioNode,
  bus: GainNode,
  waves: Map<Text, PeriodicWave> = Map(),
  breaths: Map<Text, AudioBuffer> = Map(),
}

// How near a singer is, from this time on.
data Footfall { time: F64, nearness: F64 }

// A sound that has been started.
pub type Tone {
  patch: Patch,
  began: F64,
  frequency: F64,
  volume: GainNode,
  distance: GainNode,
  side: StereoPannerNode,
  mouth: BiquadFilterNode,
  sources: List<AudioScheduledSourceNode>,
  footfalls: List<Footfall> = [],
}

pub fn Synth.new() -> Synth {
  context = AudioContext(latency_hint: :interactive)
  room = open_air(context)
  bus = GainNode(context)
  bus.connect(room)

  // A breath takes a moment to work out, which the first key shouldn't have to wait for.
  var synth = Synth { context, room, bus }
  for instrument in Guest.all.map(guest => Instrument.voice(guest, guest)) + [:jug, :spoon] {
    _ = synth.breath_of(patches.patch_for(Sound { instrument, pitch: 60 }))
  }

  synth
}

pub fn Synth.start(edit self, sound: Sound, at: F64) -> Tone {
  patch = patches.patch_for(sound)
  frequency = patches.hertz(sound.pitch)
  nearness = F64(sound.loudness) / 100.0

  volume = GainNode(@context, gain: 0)
  volume.gain.set_target_at_time(patch.level, at, patch.attack)
  distance = GainNode(@context, gain: nearness)
  side = StereoPannerNode(@context, pan: patch.pan * nearness)
  volume.connect(distance).connect(side).connect(@bus)

  // This is the mouth opening.
  mouth = BiquadFilterNode(@context, type: :lowpass, frequency: frequency * 1.5)
  move_by_blocks(mouth.frequency)
  mouth.frequency.set_target_at_time(brightness(frequency, nearness), at, patch.opening * 3.0)
  mouth.connect(volume)

  reed = OscillatorNode(@context, frequency: frequency, periodic_wave: @wave(patch.harmonics))
  move_by_blocks(reed.detune)
  reed.detune.set_value_at_time(patch.scoop, at).set_target_at_time(0, at, patch.opening)
  reed.connect(mouth)
  reed.start(at)

  var tone = Tone { patch, began: at, frequency, volume, distance, side, mouth, sources: [reed] }
  if patch.vibrato_depth > 0.0 { tone.sources.push(@vibrato(patch, reed, at)) }
  if patch.breath > 0.0 { tone.sources.push(@breath(patch, mouth, at)) }
  if patch.decay is some(decay) { tone.fade(at + 4.0 * patch.attack, decay) }
  tone
}

// Retuning a filter or an oscillator for every sample costs more than all the rest of a note. This
// does it for every 128, which is under 3 ms.
fn move_by_blocks(setting: AudioParam) { setting.automation_rate = :k_rate }

// Distance keeps a sound dull, as well as quiet.
fn brightness(frequency: F64, nearness: F64) -> F64 {
  frequency * 1.5 + 6000.0 * nearness * nearness
}

// A held note follows its guest down the road.
pub fn Tone.follow_fade(edit self, sound: Sound, step_time: F64) {
  for step in 1..sound.fade.size {
    nearness = F64(sound.loudness_after(step)) / 100.0
    @walk_to(Footfall { time: @began + F64(step) * step_time, nearness })
  }
}

// Spaces out the part of the fade that's still to come, or closes it up.
pub fn Tone.stretch_fade(edit self, at: F64, stretch: F64) {
  to_come = replace(edit @footfalls, []).filter(footfall => footfall.time >= at)
  if to_come.is_empty() { return }

  for setting in [@distance.gain, @side.pan, @mouth.frequency] {
    setting.cancel_scheduled_values(at)
  }

  for footfall in to_come {
    @walk_to(Footfall { ..footfall, time: at + (footfall.time - at) * stretch })
  }
}

fn Tone.walk_to(edit self, footfall: Footfall) {
  Footfall { time, nearness } = footfall
  @distance.gain.set_target_at_time(nearness, time, glide)
  @side.pan.set_target_at_time(@patch.pan * nearness, time, glide)
  @mouth.frequency.set_target_at_time(brightness(@frequency, nearness), time, @patch.opening * 3.0)
  @footfalls.push(footfall)
}

pub fn Tone.release(self, at: F64) {
  if @patch.decay is none { @fade(max(at, @began + shortest_note), @patch.release) }
}

pub fn Tone.cut_short(self, at: F64) {
  @volume.gain.set_target_at_time(0, max(at, @began + shortest_note), damping_time)
}

pub fn Tone.cancel(self) {
  for source in @sources { source.stop(@began) }
}

pub fn Tone.wait_until_over(self) { _ = await @sources[0].next_ended() }

// A browser goes on working through a tone's nodes, even silent ones, until they're unplugged.
pub fn Tone.unplug(self) { @side.disconnect() }

// Silences everything that has been started, by giving later sounds a new way to the room.
pub fn Synth.stop_all(edit self) {
  @bus.gain.set_target_at_time(0, @context.current_time, damping_time)
  @bus = GainNode(@context)
  @bus.connect(@room)
}

fn Tone.fade(self, at: F64, time_constant: F64) {
  @volume.gain.set_target_at_time(0, at, time_constant)
  faint = at + tail_length * time_constant
  @volume.gain.set_target_at_time(0, faint, time_constant / 8.0)
  for source in @sources { source.stop(faint + time_constant / 2.0) }
}

// A wave is slow to make, so each one is kept.
fn Synth.wave(edit self, harmonics: List<F64>) -> PeriodicWave {
  name = harmonics.map(strength => strength.to_fixed(3)).join(" ")
  if @waves.get(name) is some(known) { return known }

  wave = PeriodicWave(@context, imag: [0.0] + harmonics, disable_normalization: true)
  @waves[name] = wave
  wave
}

// A singer's vibrato comes in only as the note is held.
fn Synth.vibrato(self, patch: Patch, reed: OscillatorNode, at: F64) -> OscillatorNode {
  wobble = OscillatorNode(@context, frequency: patch.vibrato_rate)
  depth = GainNode(@context, gain: 0)
  depth.gain.set_target_at_time(patch.vibrato_depth, at + 0.08, 0.15)
  wobble.connect(depth)
  depth.connect(reed.detune)
  wobble.start(at)
  wobble
}

fn Synth.breath(edit self, patch: Patch, mouth: AudioNode, at: F64) -> AudioBufferSourceNode {
  air = AudioBufferSourceNode(
    @context,
    buffer: @breath_of(patch),
    loop_value: true,
    loop_start: puff_time,
    loop_end: noise_time,
  )
  air.connect(mouth)
  air.start(at)
  air
}

// Each kind of breath is worked out once, which saves every note a filter and a gain.
fn Synth.breath_of(edit self, patch: Patch) -> AudioBuffer {
  name = "{patch.breath} {patch.breath_hertz}"
  if not @breaths.has(name) { @breaths[name] = breath_buffer(@context, patch) }
  @breaths[name]
}

// A note begins with a puff of air, which settles to a steady breath. It's noise that has been
// through the usual two-pole band-pass filter, with a Q of 1.3.
fn breath_buffer(context: AudioContext, patch: Patch) -> AudioBuffer {
  angle = tau * patch.breath_hertz / context.sample_rate
  (width, turn) = (angle.sin() / (2.0 * 1.3), 2.0 * angle.cos())
  var last = 0.0, before_last = 0.0
  noise_buffer(context, 1, (noise, time) => {
    next = (noise + turn * last - (1.0 - width) * before_last) / (1.0 + width)
    band = width * (next - before_last)
    before_last = replace(edit last, next)
    band * patch.breath * (0.55 + 0.85 * (min(0.03 - time, 0.0) / 0.06).exp())
  })
}

// A little reverberation, and a limiter for when everyone sings at once.
fn open_air(context: AudioContext) -> AudioNode {
  limiter = DynamicsCompressorNode(context, threshold: -9, knee: 6, ratio: 12, attack: 0.002)
  limiter.connect(GainNode(context, gain: 0.9)).connect(context.destination)

  dying_away = noise_buffer(context, 2, (noise, time) => noise * (-6.5 * time / noise_time).exp())
  echo = ConvolverNode(context, buffer: dying_away)
  damping = BiquadFilterNode(context, type: :lowpass, frequency: 3200)
  room = GainNode(context)
  room.connect(limiter)
  room.connect(damping).connect(echo).connect(GainNode(context, gain: 0.55)).connect(limiter)
  room
}

// Noise, with each sample shaped by its time. It has a fixed seed, so that a replay has the same
// breath.
fn noise_buffer(context: AudioContext, channels: Int, shape: fn(F64, F64) -> F64) -> AudioBuffer {
  rate = context.sample_rate
  buffer = context.create_buffer(channels, (rate * noise_time).floor(), rate)
  var rng = random.new(1)
  for channel in 0..channels {
    samples = List.filled_by(buffer.length, i => F32(shape(rng.float() * 2.0 - 1.0, F64(i) / rate)))
    buffer.copy_to_channel(Float32Array(samples), channel)
  }

  buffer
}
