// An evening replays exactly only under the rules that it was played by. A change to those needs a
// new edition, so that an old evening keeps its rules, and an older page refuses a new evening.
// A new kind of act doesn't, since no old evening has one, and an older page can't read it.
//
// In the first edition, guests begin to leave after six bars, even if a verse is unfinished.
// In the first two, a held note keeps the loudness that it began with, even on the road.
// In the first three, a note that's still down as its lesson ends is learned as a bar long. And
// the step before a new course goes by that course's tempo, for keys and for notes that are held.
pub const latest_edition = 4

// Since this edition, a table is kept on the device. One that's carried on in a later page adopts
// that page's edition with its next move, and so replays each part under its own rules.
pub const first_kept_edition = 3

pub type Edition = Int where 1 <= it <= latest_edition
