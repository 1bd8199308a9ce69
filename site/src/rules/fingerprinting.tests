// Boils an evening's sounds down to a number, for tests that pin how it sounds.
import ./score { Instrument, Sound }

pub data Fingerprint { value: Int = 0 }

pub fn Fingerprint.add(edit self, numbers: [Int]) {
  for number in numbers { @value = (@value * 31 + number) % 1_000_000_007 }
}

pub fn Fingerprint.add_sound(edit self, sound: Sound) {
  Sound { instrument, pitch, steps, loudness, fade, .. } = sound
  @add([number_of(instrument), pitch, steps, loudness])
  @add(fade)
}

fn number_of(instrument: Instrument) -> Int {
  match instrument {
    :glass => 1
    :jug => 2
    :harp => 3
    :accordion => 4
    :spoon => 5
    :cork => 6
    :bell => 7
    :voice(singer, body) => 100 + 10 * Int(singer) + Int(body)
  }
}
