// The page makes all its sound through this port, so that a test can listen to it.
import browser
import ./synth { Synth, Tone }
import ../rules/notes { Key }
import ../rules/score { Sound }

// Times are milliseconds on the clock of `now_ms`. One that has already come means at once.
pub port Speakers {
  warm_up()
  play(sound: Sound, at: F64, length: F64)
  hold(key: Key, sound: Sound, at: F64)
  let_go(key: Key, at: F64)
  hush()
}

pub fn now_ms() -> F64 { F64(Clock.monotonic_micros()) / 1000.0 }

// The audio clock moves in jumps, so it's followed only once it's this many seconds out.
const allowed_drift = 0.03

pub data WebAudio { synth: Synth? = none, held: Map<Key, Tone> = Map(), clock_gap: F64 = 0.0 }

pub WebAudio is Speakers {
  fn warm_up(edit self) {
    if window.supports("AudioContext") { @synth = Synth() }
  }

  fn play(edit self, sound: Sound, at: F64, length: F64) {
    tone = @start(sound, at) else return
    tone.release(@audio_time(at + length))
  }

  fn hold(edit self, key: Key, sound: Sound, at: F64) {
    @release(key, at)
    if @start(sound, at) is some(tone) { @held[key] = tone }
  }

  fn let_go(edit self, key: Key, at: F64) { @release(key, at) }

  fn hush(edit self) {
    for key in @held.keys() { @release(key, 0.0) }
    if edit @synth is some(synth) { synth.hush() }
  }
}

fn WebAudio.start(edit self, sound: Sound, at: F64) -> Tone? {
  time = @audio_time(at)
  edit synth = try @synth

  // A browser keeps the sound off until there has been a click or a key press.
  if synth.context.state != :running { resume(synth.context) }
  synth.start(sound, time)
}

fn WebAudio.release(edit self, key: Key, at: F64) {
  if @held.swap_remove(key) is some(tone) { tone.release(@audio_time(at)) }
}

fn WebAudio.audio_time(edit self, at: F64) -> F64 {
  audio_now = @synth?.context.current_time else return 0.0
  now = now_ms()
  if at <= now { return audio_now }

  gap = audio_now - now / 1000.0
  if (gap - @clock_gap).abs() > allowed_drift { @clock_gap = gap }
  max(at / 1000.0 + @clock_gap, audio_now)
}

action resume(context: AudioContext) {
  overlap if running

  // If the browser refuses, the next sound asks again.
  await context.resume() catch _ {}
}
