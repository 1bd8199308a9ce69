// An evening replays exactly only under the rules that it was played by. A change to those needs a
// new edition, so that an old evening keeps its rules, and an older page refuses a new evening.
// A new kind of act doesn't, since no old evening has one, and an older page can't read it.
pub const latest_edition = 4

// Since this edition, a table is kept on the device. One that's carried on in a later page adopts
// that page's edition with its next move, and so replays each part under its own rules.
pub const first_kept_edition = 3

pub type Edition = Int where 1 <= it <= latest_edition

// The rules that the first edition didn't have. Each comment says what happens without its rule.
pub table Rule               | first_edition: Edition {
  // Guests begin to leave after six bars, even if a verse is unfinished.
  verses_finish_at_home      | 2
  // A held note keeps the loudness that it began with, even on the road.
  held_notes_fade            | 3
  // A note that's still down as its lesson ends is learned as a bar long.
  open_notes_end_with_lesson | 4
  // The step before a new course goes by that course's tempo, for keys and for notes that are held.
  last_step_keeps_its_course | 4
}

pub fn Rule.is_in(self, edition: Edition) -> Bool {
  // The dinner's claims ask this as well as its code, so they couldn't catch a slip in the table.
  claim if edition == latest_edition { result }
  claim if edition == 3 {
    result == (self is :verses_finish_at_home | :held_notes_fade)
  }

  claim if edition == 2 { result == (self == :verses_finish_at_home) }
  claim if edition == 1 { not result }

  edition >= @first_edition
}
