import ./replay { Replay }
import ./score

// This is a fingerprint, and wasn't worked out by hand. If a change to the rules alters it, then
// people's saved evenings have changed too. See Edition, in saved.stet.
test "an evening of the first edition sounds as it always has" {
  var replay = Replay(evening()), fingerprint = 0
  while not replay.is_finished() {
    replay.advance()
    dinner = replay.so_far.dinner
    for sound in score.at_step(dinner) {
      for number in [dinner.step, dinner.course.tempo, sound.pitch, sound.steps, sound.loudness] {
        fingerprint = (fingerprint * 31 + number) % 1_000_000_007
      }
    }
  }

  expect fingerprint == 439_575_847
}
