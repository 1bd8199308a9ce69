// The troupe, in the order that they sit at the table, from left to right.
import json { Json }

pub const guest_count = 5

pub table Guest | title: Str | billing: Str      | color: Literal | octave: Int | possessive: Str {
  strongman     | "Osgood"   | "the Strongman"   | "#c4503a"      | -1          | "his"
  juggler       | "Pim"      | "the Juggler"     | "#d9982b"      | 1           | "his"
  seer          | "Vesper"   | "the Seer"        | "#8a5482"      | 0           | "her"
  clown         | "Hélas"    | "the Clown"       | "#4677a3"      | 0           | "his"
  wire_walker   | "Ottoline" | "the Wire Walker" | "#3f8f77"      | 1           | "her"
}

pub Guest is Json
