// The troupe, in the order that they sit at the table, from left to right.
import json { Json }

pub const guest_count = 5

pub table Guest | title: Str | billing: Str      | color: Literal | octave: Int {
  strongman     | "Osgood"   | "The Strongman"   | "#c4503a"      | -1
  juggler       | "Pim"      | "The Juggler"     | "#d9982b"      | 1
  seer          | "Vesper"   | "The Seer"        | "#8a5482"      | 0
  clown         | "Hélas"    | "The Clown"       | "#4677a3"      | 0
  wire_walker   | "Ottoline" | "The Wire Walker" | "#3f8f77"      | 1
}

pub Guest is Json
