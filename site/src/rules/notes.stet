// The keys, and the notes that they make.
import ./cast { Guest }

pub const key_count = 9

pub type Key = Int where 0 <= it < key_count

// The scale is pentatonic, so that any five tunes agree with each other and with every course.
// These are MIDI numbers, from the G below middle C.
const pitches = [55, 57, 60, 62, 64, 67, 69, 72, 74]

// A note never changes. Its first singer gives it its color, its voice and its octave, whichever
// head is carrying it.
pub data Note { key: Key, first_singer: Guest }

pub fn pitch_of(key: Key) -> Int { pitches[key] }

pub fn Note.pitch(self) -> Int { pitch_of(@key) + 12 * @first_singer.octave }

expect Note { key: 2, first_singer: :strongman }.pitch() == 48
expect Note { key: 6, first_singer: :juggler }.pitch() == 81
