// The page makes all its sound through this port, so that a test can listen to it.
import ../rules/notes { Key }
import ../rules/score { Sound }

// Times are milliseconds on the clock of `now_ms`. One that has already come means at once.
pub port Speakers {
  warm_up()
  play(sound: Sound, at: F64, length: F64, step_ms: F64)

  // A new pace or a new course makes a step `stretch` times as long from then on. The fades of the
  // sounds that were played earlier follow it. They may end sooner for it, but never later.
  change_speed(at: F64, stretch: F64)

  // Stops a sound that was played earlier, and leaves its echo.
  cut_short(sound: Sound, at: F64)
  hold(key: Key, sound: Sound, at: F64)
  let_go(key: Key, at: F64)

  // Stops every sound and lets go of every key, for a pause.
  stop_all()
}

pub fn now_ms() -> F64 { F64(Clock.monotonic_micros()) / 1000.0 }
