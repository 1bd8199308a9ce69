// The real speakers.
import browser
import ./speakers { Speakers, now_ms }
import ./synth { Synth, Tone }
import ../rules/notes { Key }
import ../rules/score { Sound }

// The audio clock moves in jumps, so it's followed only once it's this many seconds out.
const allowed_drift = 0.03

// No sound can be heard this many milliseconds after its end.
const longest_tail = 3000.0

// A sound is late once the device has fallen this many seconds behind with it.
const longest_lag = 0.2

data Played {
  // A key's tone has none, since nothing cuts it short.
  sound: Sound?,
  tone: Tone,
  ends: F64,
  // The gap between the clocks when it was given its end, if the audio clock was going. This never
  // changes, so it shows how far the device has fallen behind with this sound since.
  first_gap: F64?,
}

var engine: Synth? = none
var played = List<Played>()
var held = Map<Key, Tone>()

// The gap that sounds are scheduled by. It ignores the audio clock's small jumps, which keeps notes
// evenly spaced. But it follows a device that falls behind, so it can't say which sounds are late.
var scheduling_gap = 0.0

pub data WebAudio {}

pub WebAudio is Speakers {
  fn warm_up(self) { start_engine() }

  fn play(self, sound: Sound, at: F64, length: F64, step_ms: F64) {
    if is_held_back() { return wake() }
    var tone = start(sound, at) else return
    tone.follow_fade(sound, step_ms / 1000.0)
    tone.release(audio_time(at + length))
    remember(sound, tone, at + length)
  }

  fn change_speed(self, at: F64, stretch: F64) { retime(at, stretch) }
  fn cut_short(self, sound: Sound, at: F64) { damp(sound, at) }
  fn hold(self, key: Key, sound: Sound, at: F64) { press(key, sound, at) }
  fn let_go(self, key: Key, at: F64) { release(key, at) }
  fn stop_all(self) { silence() }
}

fn start_engine() {
  if window.supports("AudioContext") { @engine = Synth() }
}

fn start(sound: Sound, at: F64) -> Tone? {
  wake()
  time = audio_time(at)
  tone = try (if edit @engine is some(engine) { engine.start(sound, time) } else { none })
  unplug_when_over(tone)
  tone
}

action unplug_when_over(tone: Tone) {
  overlap if running

  await tone.wait_until_over()
  tone.unplug()
}

// What's left of a late sound is skipped, once it should have ended. Otherwise a device that's
// behind would have more and more sounds to make at once, and would never catch up.
fn remember(take sound: Sound?, take tone: Tone, ends: F64) {
  now = now_ms()
  gap = gap_if_going(now)
  for earlier in replace(edit @played, []) {
    is_late = earlier.first_gap is some(was) and gap is some(it) and was - it > longest_lag
    if is_late and now > earlier.ends {
      earlier.tone.unplug()
    } else if now < earlier.ends + longest_tail {
      @played.push(earlier)
    }
  }

  @played.push(Played { sound, tone, ends, first_gap: gap })
}

// A device takes a moment to start, which mustn't cost the first key its sound.
fn gap_if_going(now: F64) -> F64? {
  context = try @engine?.context
  if context.state != :running or context.current_time == 0.0 { return none }
  gap_between_clocks(context.current_time, now)
}

// How many seconds the audio clock is ahead of the page's, which counts milliseconds.
fn gap_between_clocks(audio_now: F64, now: F64) -> F64 { audio_now - now / 1000.0 }

fn retime(at: F64, stretch: F64) {
  time = audio_time(at)
  for i in 0..@played.size {
    @played[i].tone.stretch_fade(time, stretch)
    ends = at + (@played[i].ends - at) * stretch
    if at < ends < @played[i].ends {
      @played[i].ends = ends
      @played[i].tone.release(audio_time(ends))
    }
  }
}

fn damp(sound: Sound, at: F64) {
  time = audio_time(at)
  for earlier in @played {
    if earlier.sound == sound { earlier.tone.cut_short(time) }
  }
}

fn press(key: Key, sound: Sound, at: F64) {
  release(key, at)
  if start(sound, at) is some(tone) { @held[key] = tone }
}

fn release(key: Key, at: F64) {
  wake()
  tone = @held.swap_remove(key) else return
  if is_held_back() { return tone.cancel() }

  tone.release(audio_time(at))
  remember(none, tone, at)
}

fn silence() {
  for key in @held.keys() { release(key, now_ms()) }
  if edit @engine is some(engine) { engine.stop_all() }
  unplug_once_silent(replace(edit @played, []).map(earlier => earlier.tone))
}

// This goes by the page's clock, so that a device that's behind is left with nothing to do.
action unplug_once_silent(tones: List<Tone>) {
  overlap if running

  await sleep(250ms)
  for tone in tones { tone.unplug() }
}

// The audio clock stands still while the browser allows no sound. So a sound that's over by the
// time that it does has to be dropped, or they would all be heard at once.
fn is_held_back() -> Bool {
  @engine?.context.state != :running
    and window.navigator.supports("userActivation")
    and not window.navigator.user_activation.is_active
}

fn audio_time(at: F64) -> F64 {
  audio_now = @engine?.context.current_time else return 0.0
  now = now_ms()
  if at <= now { return audio_now }

  gap = gap_between_clocks(audio_now, now)
  if (gap - @scheduling_gap).abs() > allowed_drift { @scheduling_gap = gap }
  max(at / 1000.0 + @scheduling_gap, audio_now)
}

// A browser keeps the sound off until there has been a click or a key press. A touch counts only
// as it ends, so letting go of a key asks too.
action wake() {
  overlap if running

  context = @engine?.context else return
  if context.state == :running { return }

  // If the browser refuses, the next sound asks again.
  await context.resume() catch _ {}
}
