// Everything that can be heard. It all follows from the Dinner, so a replay sounds the same.
import ./cast { Guest }
import ./courses { Course }
import ./dinner { Dinner, are_alike }
import ./farewell { walk_steps }
import ./notes { Key, Note }
import ./pulse { steps_per_bar }
import ./singing { Sung }

// A voice is that of a note's first singer, and the body decides how it's breathed.
pub type Instrument =
  | voice(singer: Guest, body: Guest)
  | glass
  | jug
  | harp
  | accordion
  | spoon
  | cork
  | bell

// The pitch is a MIDI number, and the loudness is a percentage.
pub data Sound {
  instrument: Instrument,
  pitch: Int,
  steps: Int = 1,
  loudness: Int = 100,
  // A note that's sung on the road has its loudness at each step here, until its guest has gone.
  fade: List<Int> = [],
  // The head that sings it. A key that the player holds has none.
  head: Guest? = none,
}

// How loud a sound is this many steps after it began, if it lasts that long.
pub fn Sound.loudness_after(self, steps: Int) -> Int {
  if @fade.is_empty() { @loudness } else { @fade.get(steps) else 0 }
}

pub const bell = Sound { instrument: :bell, pitch: 91 }
pub const cork = Sound { instrument: :cork, pitch: 72 }

// Each course goes round four chords, one to a bar. A chord is its bass and three notes above.
table chords(course: Course) -> [[Int; 4]; 4] {
  :soup     => [[48, 55, 60, 64], [45, 55, 60, 64], [41, 57, 60, 65], [43, 55, 60, 62]]
  :fish     => [[41, 57, 60, 64], [41, 55, 62, 67], [38, 57, 60, 65], [46, 57, 62, 65]]
  :roast    => [[45, 57, 60, 64], [43, 57, 60, 64], [41, 57, 62, 65], [40, 57, 59, 64]]
  :cheese   => [[43, 58, 62, 67], [48, 60, 64, 67], [43, 58, 62, 67], [50, 57, 60, 65]]
  :dessert  => [[38, 57, 62, 65], [46, 57, 62, 65], [41, 57, 60, 64], [43, 55, 60, 62]]
  :farewell => [[48, 55, 60, 64], [45, 57, 60, 64], [41, 57, 60, 65], [43, 55, 60, 62]]
}

// A bar of accompaniment, with a letter for each step. B is the bass and b the fourth below it, C
// is a held chord and c a short one, and a digit plucks that note of the chord.
table figure(course: Course) -> Str {
  :soup     => "B...c...b...c..."
  :fish     => "B.1.2.3.b.3.2.1."
  :roast    => "B.....c.b...c..."
  :cheese   => "B.c.b.c.B.c.b.cc"
  :dessert  => "BC..1...2...3..."
  :farewell => "BC......3......."
}

pub fn at_step(dinner: Dinner) -> List<Sound> {
  // A note that's sung is heard if its head is toasted, or if nobody is and its place isn't hushed.
  // No other voice is.
  spec quiet = dinner.hushing.in_force
  claim every body: Guest {
    if singing.sung_by(dinner, body) is some(sung) {
      (any sound in result { carries(sound, sung) })
        == (quiet.toasted == sung.head or (quiet.toasted is none and not quiet.is_hushed(body)))
    }
  }

  // Notes are only ever left out. The band's are just when it's hushed, and the spoon's, the
  // corks' and the glasses' never are.
  claim every sound in result { in_full(dinner).has(sound) }
  claim every sound in in_full(dinner) {
    sound.instrument is :voice(_, _)
      or result.has(sound)
        != (quiet.is_band_hushed and sound.instrument is :jug | :harp | :accordion)
  }

  // Every note is heard at home, whoever was hushed before.
  claim if dinner.course == :farewell { result == in_full(dinner) }

  unsilenced(dinner, in_full(dinner))
}

fn unsilenced(dinner: Dinner, sounds: [Sound]) -> List<Sound> {
  sounds.filter(sound => not is_silenced(dinner, sound))
}

// This is asked of a sound as it begins, and at each step for as long as it's held.
pub fn is_silenced(dinner: Dinner, sound: Sound) -> Bool {
  // A toast silences every other head. Without one, a note can't go on at a hushed place, whether
  // it began there or its head has landed there since.
  spec quiet = dinner.hushing.in_force
  claim if sound.instrument is :voice(_, body) and sound.head is some(head) {
    result
      == if quiet.toasted is none {
        quiet.is_hushed(body) or quiet.is_hushed(dinner.seating.body_under(head))
      } else {
        quiet.toasted != head
      }
  }

  // No note is cut short at home.
  claim not result or dinner.course != :farewell

  match sound.instrument {
    :voice(_, body) => sound.head is some(head) and dinner.silences(head, body)
    :jug | :harp | :accordion => dinner.hushing.in_force.is_band_hushed
    :glass | :spoon | :cork | :bell => false
  }
}

// What would be heard at this step if nobody were hushed or toasted.
pub fn in_full(dinner: Dinner) -> List<Sound> {
  // It has every note that's sung, and no other voice.
  claim every body: Guest {
    if singing.sung_by(dinner, body) is some(sung) {
      any sound in result { carries(sound, sung) }
    }
  }

  claim every sound in result {
    if sound.instrument is :voice(_, body) {
      singing.sung_by(dinner, body) is some(sung) and carries(sound, sung)
    }
  }

  // A held note is scored for where its guest will be at each step.
  claim every sound in result {
    if sound.instrument is :voice(_, body) and dinner.follows(:held_notes_fade) {
      every steps in 0..sound.steps {
        sound.loudness_after(steps) == dinner.whereabouts_after(body, steps).loudness()
      }
    }
  }

  voices = chorus(dinner)
  sounds = voices_of(dinner, voices)

  // These steps keep the proof short.
  prove every body: Guest {
    if singing.sung_by(dinner, body) is some(sung) { voices.has(sung) }
  }

  prove every i, sung in voices { carries(sounds[i], sung) }
  sounds + accompaniment(dinner)
}

// A step sounds the same at any pace.
pub proof fn ignores_pace(a: Dinner, b: Dinner) {
  require are_alike(a, b) and identical(a.hushing, b.hushing)
  require at_step(a) returns _ and at_step(b) returns _
  claim at_step(a) == at_step(b)

  // These steps follow the score as it's put together.
  prove every sung: Sung { identical(fade_of(a, sung), fade_of(b, sung)) }
  prove identical(accompaniment(a), accompaniment(b))
  prove identical(voices_of(a, chorus(a)), voices_of(b, chorus(b)))
  prove identical(in_full(a), in_full(b))
  prove identical(unsilenced(a, in_full(a)), unsilenced(b, in_full(b)))
}

// A note keeps its first singer's voice and pitch on any neck, and is as loud as its guest is near.
pub spec fn carries(sound: Sound, sung: Sung) -> Bool {
  sound.instrument == :voice(sung.note.first_singer, sung.body)
    and sound.pitch == sung.note.pitch()
    and sound.steps == sung.stroke.length
    and sound.loudness == sung.loudness
    and sound.head == sung.head
}

// A key sounds in the voice of the head that's listening.
pub fn for_key(dinner: Dinner, key: Key) -> Sound {
  // So it has the voice and the pitch in which it will be sung back.
  claim if dinner.listener() is some(first_singer) {
    result.instrument is :voice(singer, lungs)
      and singer == first_singer
      and dinner.picked == lungs
      and result.pitch == Note { key, first_singer }.pitch()
  } else {
    result.instrument == :glass
  }

  claim result.loudness == 100 and not is_silenced(dinner, result)

  (some(head), some(body)) = (dinner.listener(), dinner.picked) else return glass(key)

  Sound { instrument: :voice(head, body), pitch: Note { key, first_singer: head }.pitch() }
}

pub fn glass(key: Key) -> Sound {
  Sound { instrument: :glass, pitch: notes.pitch_of(key) + 12 }
}

fn chorus(dinner: Dinner) -> List<Sung> {
  Guest.all.filter_map(body => singing.sung_by(dinner, body))
}

fn voices_of(dinner: Dinner, voices: [Sung]) -> List<Sound> {
  voices.map(sung => voice_of(sung, fade_of(dinner, sung)))
}

fn voice_of(sung: Sung, take fade: List<Int>) -> Sound {
  Sound {
    instrument: :voice(sung.note.first_singer, sung.body),
    pitch: sung.note.pitch(),
    steps: sung.stroke.length,
    loudness: sung.loudness,
    fade,
    head: sung.head,
  }
}

// This goes on past the note's end, since a voice takes a moment to die away.
fn fade_of(dinner: Dinner, sung: Sung) -> List<Int> {
  (guest, length) = (sung.body, sung.stroke.length)
  if not dinner.follows(:held_notes_fade) { return [] }
  if dinner.whereabouts_after(guest, length) == :seated { return [] }

  List.filled_by(
    length + walk_steps + 1,
    steps => dinner.whereabouts_after(guest, steps).loudness(),
  )
}

fn accompaniment(dinner: Dinner) -> List<Sound> {
  claim every sound in result { sound.instrument is not :voice(_, _) }

  elapsed = dinner.step - dinner.served_at
  chord = chords(dinner.course)[elapsed / steps_per_bar % 4]
  if dinner.is_over() {
    return chord.map(pitch => Sound { instrument: :glass, pitch: pitch + 12, loudness: 30 })
  }

  // The band thins out as the table empties.
  loudness = 25 + Guest.all.sum(guest => dinner.whereabouts(guest).loudness()) * 15 / 100
  letter = figure(dinner.course)[elapsed % steps_per_bar]
  var sounds: List<Sound> = match letter {
    'B' => [Sound { instrument: :jug, pitch: chord[0], loudness }]
    'b' => [Sound { instrument: :jug, pitch: chord[0] - 5, loudness }]
    'C' => chord[1..].map(pitch => Sound { instrument: :accordion, pitch, steps: 14, loudness })
    'c' => chord[1..].map(pitch => Sound { instrument: :accordion, pitch, loudness })
    '1'..='3' => [Sound { instrument: :harp, pitch: chord[letter - '0'], loudness }]
    else => []
  }

  if elapsed == 0 and dinner.course != :soup { sounds.push(cork) }  // The heads have just landed.

  // A spoon marks the beat for as long as there's anyone to teach.
  if pulse.is_beat(elapsed) and dinner.course != :farewell {
    sounds.push(Sound {
      instrument: :spoon,
      pitch: if pulse.is_bar_line(elapsed) { 96 } else { 91 },
    })
  }

  sounds
}
