// The recipe for each sound. These are plain numbers, which synth.stet turns into audio nodes.
import ../rules/cast { Guest }
import ../rules/score { Sound }

// Times are in seconds, and changes of pitch are in cents.
pub data Patch {
  harmonics: List<F64>,
  level: F64,
  attack: F64 = 0.003,
  // A struck sound dies away by itself. Any other lasts until it's released.
  decay: F64? = none,
  release: F64 = 0.05,
  // The note slides into tune from this far away, and brightens, over the time `opening`.
  scoop: F64 = 0.0,
  opening: F64 = 0.001,
  vibrato_rate: F64 = 5.0,
  vibrato_depth: F64 = 0.0,
  // Breath is noise in a band around this frequency.
  breath: F64 = 0.0,
  breath_hertz: F64 = 2000.0,
  pan: F64 = 0.0,
}

// A vowel is two resonances, in hertz. The greater the `softness`, the weaker the high harmonics.
data Throat { vowel: (F64, F64), softness: F64, breath: F64, vibrato: (F64, F64), level: F64 }

// Osgood has a chesty "oh", Pim a whistle through his teeth, Vesper a smoky "oo", Hélas a reedy
// "eh" with a sob in it, and Ottoline a clear "ah".
table throat(singer: Guest) -> Throat {
  :strongman   => Throat { vowel: (480.0, 840.0), softness: 0.8, breath: 1.1, vibrato: (4.2, 12.0), level: 0.2 }
  :juggler     => Throat { vowel: (330.0, 2700.0), softness: 2.6, breath: 0.55, vibrato: (7.5, 8.0), level: 0.13 }
  :seer        => Throat { vowel: (320.0, 900.0), softness: 1.7, breath: 1.5, vibrato: (3.6, 24.0), level: 0.17 }
  :clown       => Throat { vowel: (620.0, 1750.0), softness: 0.9, breath: 0.7, vibrato: (6.2, 30.0), level: 0.12 }
  :wire_walker => Throat { vowel: (900.0, 1350.0), softness: 1.5, breath: 0.9, vibrato: (5.4, 22.0), level: 0.12 }
}

data Lungs { attack: F64, release: F64, scoop: F64, opening: F64 }

// The strongman heaves up to a note, the juggler tosses it off, and the clown droops onto it. Even
// the slowest attack is short, since a key has to sound at once.
table lungs(body: Guest) -> Lungs {
  :strongman   => Lungs { attack: 0.03, release: 0.13, scoop: -170.0, opening: 0.06 }
  :juggler     => Lungs { attack: 0.005, release: 0.035, scoop: -60.0, opening: 0.012 }
  :seer        => Lungs { attack: 0.025, release: 0.17, scoop: -40.0, opening: 0.09 }
  :clown       => Lungs { attack: 0.014, release: 0.07, scoop: 90.0, opening: 0.05 }
  :wire_walker => Lungs { attack: 0.018, release: 0.1, scoop: -20.0, opening: 0.03 }
}

pub fn hertz(pitch: Int) -> F64 { 440.0 * 2.0.pow(F64(pitch - 69) / 12.0) }

pub fn patch_for(sound: Sound) -> Patch {
  match sound.instrument {
    :voice(singer, body) => voice(singer, body, hertz(sound.pitch))
    :glass => Patch { harmonics: [1.0, 0.04, 0.12, 0.0, 0.04], level: 0.18, decay: 0.5 }
    :jug => Patch {
      harmonics: [1.0, 0.55, 0.3, 0.12],
      level: 0.13,
      attack: 0.008,
      decay: 0.17,
      breath: 0.8,
      breath_hertz: 420.0,
    }
    :harp => Patch { harmonics: [1.0, 0.45, 0.2, 0.1, 0.04], level: 0.065, decay: 0.28, pan: 0.2 }
    :accordion => Patch {
      harmonics: [1.0, 0.3, 0.45, 0.12, 0.16, 0.05],
      level: 0.024,
      attack: 0.02,
      vibrato_depth: 5.0,
      pan: -0.2,
    }
    :spoon => Patch {
      harmonics: [0.6, 0.0, 0.2],
      level: 0.04,
      attack: 0.001,
      decay: 0.014,
      breath: 2.0,
      breath_hertz: 4200.0,
    }
    :cork => Patch {
      harmonics: [1.0, 0.2],
      level: 0.3,
      attack: 0.001,
      decay: 0.035,
      scoop: -1500.0,
      opening: 0.015,
      breath: 1.0,
    }
    :bell => Patch {
      harmonics: [1.0, 0.1, 0.45, 0.0, 0.2],
      level: 0.11,
      attack: 0.001,
      decay: 0.45,
      vibrato_rate: 11.0,
      vibrato_depth: 9.0,
    }
  }
}

fn voice(singer: Guest, body: Guest, frequency: F64) -> Patch {
  Throat { vowel, softness, breath, vibrato, level } = throat(singer)
  Lungs { attack, release, scoop, opening } = lungs(body)
  Patch {
    harmonics: vowel_harmonics(vowel, softness, frequency),
    level,
    attack,
    release,
    scoop,
    opening,
    vibrato_rate: vibrato.0,
    vibrato_depth: vibrato.1,
    breath,
    breath_hertz: vowel.1 * 1.3,
    pan: F64(Int(body) - 2) * 0.3,
  }
}

// The harmonics are scaled to the same power for every note. Otherwise a note that fell on a
// resonance would leap out of the tune.
fn vowel_harmonics(vowel: (F64, F64), softness: F64, frequency: F64) -> List<F64> {
  strengths = List.filled_by(20, i => {
    number = F64(i + 1)
    at = number * frequency
    (0.12 + resonance(at, vowel.0) + 0.7 * resonance(at, vowel.1)) / number.pow(softness)
  })

  size = strengths.sum(strength => strength * strength).sqrt()
  strengths.map(strength => strength / size)
}

fn resonance(frequency: F64, center: F64) -> F64 {
  distance = (frequency - center) / (70.0 + 0.1 * center)
  1.0 / (1.0 + distance * distance)
}
