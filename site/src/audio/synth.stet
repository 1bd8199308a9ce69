// Builds each sound out of Web Audio's nodes. Times here are seconds on the audio clock.
import browser
import random
import ./patches { Patch }
import ../rules/score { Sound }

// The quickest tap on a key is still held for long enough to be heard.
const shortest_note = 0.09

// A sound that's dying away can't be heard after this many of its time constants.
const tail_length = 8.0

// The time constant of a change in a held note's loudness, which would click if it were sudden.
const glide = 0.01

// The time constant of a sound that's stopped before its end.
const damping_time = 0.03

pub type Synth {
  pub readonly context: AudioContext,
  room: AudioNode,
  bus: GainNode,
  noise: AudioBuffer,
  waves: Map<Text, PeriodicWave> = Map(),
}

// How near a singer is, from this time on.
data Footfall { time: F64, nearness: F64 }

// A sound that has been started.
pub type Tone {
  patch: Patch,
  began: F64,
  frequency: F64,
  volume: GainNode,
  distance: GainNode,
  side: StereoPannerNode,
  mouth: BiquadFilterNode,
  sources: List<AudioScheduledSourceNode>,
  footfalls: List<Footfall> = [],
}

pub fn Synth.new() -> Synth {
  context = AudioContext(latency_hint: :interactive)
  room = open_air(context)
  bus = GainNode(context)
  bus.connect(room)
  Synth { context, room, bus, noise: noise_buffer(context, 1, _ => 1.0) }
}

pub fn Synth.start(edit self, sound: Sound, at: F64) -> Tone {
  patch = patches.patch_for(sound)
  frequency = patches.hertz(sound.pitch)
  nearness = F64(sound.loudness) / 100.0

  volume = GainNode(@context, gain: 0)
  volume.gain.set_target_at_time(patch.level, at, patch.attack)
  distance = GainNode(@context, gain: nearness)
  side = StereoPannerNode(@context, pan: patch.pan * nearness)
  volume.connect(distance).connect(side).connect(@bus)

  // This is the mouth opening.
  mouth = BiquadFilterNode(@context, type: :lowpass, frequency: frequency * 1.5)
  mouth.frequency.set_target_at_time(brightness(frequency, nearness), at, patch.opening * 3.0)
  mouth.connect(volume)

  reed = OscillatorNode(@context, frequency: frequency, periodic_wave: @wave(patch.harmonics))
  reed.detune.set_value_at_time(patch.scoop, at).set_target_at_time(0, at, patch.opening)
  reed.connect(mouth)
  reed.start(at)

  var tone = Tone { patch, began: at, frequency, volume, distance, side, mouth, sources: [reed] }
  if patch.vibrato_depth > 0.0 { tone.sources.push(@vibrato(patch, reed, at)) }
  if patch.breath > 0.0 { tone.sources.push(@breath(patch, mouth, at)) }
  if patch.decay is some(decay) { tone.fade(at + 4.0 * patch.attack, decay) }
  tone
}

// Distance keeps a sound dull, as well as quiet.
fn brightness(frequency: F64, nearness: F64) -> F64 {
  frequency * 1.5 + 6000.0 * nearness * nearness
}

// A held note follows its guest down the road.
pub fn Tone.follow_fade(edit self, sound: Sound, step_time: F64) {
  for step in 1..sound.fade.size {
    nearness = F64(sound.loudness_after(step)) / 100.0
    @walk_to(Footfall { time: @began + F64(step) * step_time, nearness })
  }
}

// Spaces out the part of the fade that's still to come, or closes it up.
pub fn Tone.stretch_fade(edit self, at: F64, stretch: F64) {
  to_come = replace(edit @footfalls, []).filter(footfall => footfall.time >= at)
  if to_come.is_empty() { return }

  for setting in [@distance.gain, @side.pan, @mouth.frequency] {
    setting.cancel_scheduled_values(at)
  }

  for footfall in to_come {
    @walk_to(Footfall { ..footfall, time: at + (footfall.time - at) * stretch })
  }
}

fn Tone.walk_to(edit self, footfall: Footfall) {
  Footfall { time, nearness } = footfall
  @distance.gain.set_target_at_time(nearness, time, glide)
  @side.pan.set_target_at_time(@patch.pan * nearness, time, glide)
  @mouth.frequency.set_target_at_time(brightness(@frequency, nearness), time, @patch.opening * 3.0)
  @footfalls.push(footfall)
}

pub fn Tone.release(self, at: F64) {
  if @patch.decay is none { @fade(max(at, @began + shortest_note), @patch.release) }
}

pub fn Tone.cut_short(self, at: F64) {
  @volume.gain.set_target_at_time(0, max(at, @began + shortest_note), damping_time)
}

pub fn Tone.cancel(self) {
  for source in @sources { source.stop(@began) }
}

// Silences everything that has been started, by giving later sounds a new way to the room.
pub fn Synth.hush(edit self) {
  @bus.gain.set_target_at_time(0, @context.current_time, damping_time)
  @bus = GainNode(@context)
  @bus.connect(@room)
}

fn Tone.fade(self, at: F64, time_constant: F64) {
  @volume.gain.set_target_at_time(0, at, time_constant)
  for source in @sources { source.stop(at + tail_length * time_constant) }
}

// A wave is slow to make, so each one is kept.
fn Synth.wave(edit self, harmonics: List<F64>) -> PeriodicWave {
  name = harmonics.map(strength => strength.to_fixed(3)).join(" ")
  if @waves.get(name) is some(known) { return known }

  wave = PeriodicWave(@context, imag: [0.0] + harmonics, disable_normalization: true)
  @waves[name] = wave
  wave
}

// A singer's vibrato comes in only as the note is held.
fn Synth.vibrato(self, patch: Patch, reed: OscillatorNode, at: F64) -> OscillatorNode {
  wobble = OscillatorNode(@context, frequency: patch.vibrato_rate)
  depth = GainNode(@context, gain: 0)
  depth.gain.set_target_at_time(patch.vibrato_depth, at + 0.08, 0.15)
  wobble.connect(depth)
  depth.connect(reed.detune)
  wobble.start(at)
  wobble
}

// A note begins with a puff of air, which settles to a steady breath.
fn Synth.breath(self, patch: Patch, mouth: AudioNode, at: F64) -> AudioBufferSourceNode {
  air = AudioBufferSourceNode(@context, buffer: @noise, loop_value: true)
  band = BiquadFilterNode(@context, type: :bandpass, frequency: patch.breath_hertz, q: 1.3)
  amount = GainNode(@context, gain: patch.breath * 1.4)
  amount.gain.set_target_at_time(patch.breath * 0.55, at + 0.03, 0.06)
  air.connect(band).connect(amount).connect(mouth)
  air.start(at)
  air
}

// A little reverberation, and a limiter for when everyone sings at once.
fn open_air(context: AudioContext) -> AudioNode {
  limiter = DynamicsCompressorNode(context, threshold: -9, knee: 6, ratio: 12, attack: 0.002)
  limiter.connect(GainNode(context, gain: 0.9)).connect(context.destination)

  echo = ConvolverNode(context, buffer: noise_buffer(context, 2, share => (-6.5 * share).exp()))
  damping = BiquadFilterNode(context, type: :lowpass, frequency: 3200)
  room = GainNode(context)
  room.connect(limiter)
  room.connect(damping).connect(echo).connect(GainNode(context, gain: 0.55)).connect(limiter)
  room
}

// A second and a half of noise. It has a fixed seed, so that a replay has the same breath.
fn noise_buffer(context: AudioContext, channels: Int, envelope: fn(F64) -> F64) -> AudioBuffer {
  buffer = context.create_buffer(channels, (context.sample_rate * 1.5).floor(), context.sample_rate)
  size = buffer.length
  var rng = random.new(1)
  for channel in 0..channels {
    samples =
      List.filled_by(size, i => F32((rng.float() * 2.0 - 1.0) * envelope(F64(i) / F64(size))))
    buffer.copy_to_channel(Float32Array(samples), channel)
  }

  buffer
}
